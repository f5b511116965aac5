// The first screen: everyone's holds over two weeks.
import icons { Icon }
import text_search
import ../clock
import ../dialogs { HoldDraft }
import ../rules/challenges { open_challenges }
import ../rules/crew
import ../rules/timeline { Stretch }
import ../store
import ../words
import ./challenge_cards { ChallengeCards }
import ./chart { Chart, Legend }
import ./first_steps { FirstSteps }
import ./layout { Layout }

const days_shown = 14

view Board(edit search: Text = "") at "/" in Layout {
  var weeks_ahead = 0
  live window = Stretch { first: clock.today + 7 * @weeks_ahead, length: days_shown }
  live people = store.book.people.values()
    .filter(it => text_search.contains("{it.name} {it.role}", @search.trim()))
  live overdue =
    open_challenges(store.book.diary, clock.today).count(it => it.is_overdue(clock.now))
  live alarm = if @overdue > 0 { "({@overdue} overdue) " } else { "" }

  <title>"{@alarm}Crew Holds Book"</title>
  <FirstSteps on.add_hold={add_hold()}/>
  <ChallengeCards/>
  <header class="heading">
    <h1>{words.full_dates(@window.days(), clock.today)}</h1>
    <div class="row pager">
      <button class="icon ghost" aria-label="Previous week" on.click={@weeks_ahead -= 1}>
        <Icon name={icons.chevron_left}/>
      </button>
      <button class="ghost" disabled={@weeks_ahead == 0} on.click={@weeks_ahead = 0}>
        "Today"
      </button>
      <button class="icon ghost" aria-label="Next week" on.click={@weeks_ahead += 1}>
        <Icon name={icons.chevron_right}/>
      </button>
    </div>
    <input
      class="end search"
      type="search"
      aria-label="Find crew"
      placeholder="Name or role"
      value={edit @search}
    />
    <button class="primary" disabled={store.book.people.size == 0} on.click={add_hold()}>
      <Icon name={icons.plus}/>"Add hold"
    </button>
  </header>
  <Chart window={@window} people={@people}/>
  if @people.is_empty() and not @search.is_blank() {
    <p class="muted">"Nobody has that name or role."</p>
  }
  <Legend/>
}

fn add_hold() {
  dialogs.open(:new_hold(HoldDraft { job: crew.coming_jobs(store.book, clock.today).first()?.id }))
}

// One job's hold on one person: the whole line on each day, and what the job can do there.
import ../clock
import ../dialogs
import ../holds { HeldDays }
import ../rules/diary { Spot }
import ../rules/records { Job, Person }
import ../store
import ../words
import ./marks { LineOfHolds }
import ./modal { Modal }
import ./steady_button { SteadyButton }

pub view HoldDialog(job: Job, person: Person) {
  // Days that are over start unticked, so that work that's been done isn't canceled by accident.
  var unticked = job.days.filter(day => day < clock.today)
  live held = HeldDays { job: job.id, person: person.id, days: job.days }.only(it => it.has(job.id))
  live ticked = HeldDays { ..@held, days: @held.days.filter(day => not @unticked.has(day)) }

  task close_once_released {
    run while @held.days.is_empty()

    dialogs.close()
  }

  <Modal title="{person.name} for {job.name()}" subtitle={words.about_person(store.book, person)}>
    <ul class="day-lines">
      for day in @held.days {
        <li>
          <label>
            <input
              type="checkbox"
              checked={@ticked.days.has(day)}
              on.change={
                if checked { @unticked.retain(it => it != day) } else { @unticked.push(day) }
              }
            />
            {words.weekday_and_date(day)}
          </label>
          <LineOfHolds line={store.book.line(person.id, day)}/>
        </li>
      }
    </ul>
    if @ticked.days.is_empty() {
      <p class="muted">"Tick the days to change."</p>
    } else {
      <Choices held={@ticked}/>
    }
  </Modal>
}

// Each choice says which of the ticked days it applies to. One that doesn't apply stays in its
// place, disabled, so that a double click can't land on a different button.
view Choices(held: HeldDays) {
  live bookable = held.only(line => line.can_book(held.job))
  live yielding = held.only(line => line.can_give_way(held.job))

  <div class="choices" tabindex="-1">
    <button class="primary" disabled={@bookable.days.is_empty()} on.click={holds.book(@bookable)}>
      "Book"
    </button>
    if @bookable.days.is_empty() {
      <p>"There's no first hold to confirm."</p>
    } else {
      <p>"Confirm the first hold on {words.dates(@bookable.days)}."</p>
    }
    <ChallengeChoice held={held}/>
    <SteadyButton disabled={@yielding.days.is_empty()} on.choose={holds.give_way(@yielding)}>
      "Give way"
    </SteadyButton>
    if @yielding.days.is_empty() {
      <p>"For a tentative hold with another behind it."</p>
    } else {
      <p>"Let the next hold go ahead on {words.dates(@yielding.days)}."</p>
    }
    <button on.click={holds.release(held)}>"Release"</button>
    <p>"Let go of {words.dates(held.days)}. {words.cost(store.book, held.fee())}"</p>
  </div>
}

view ChallengeChoice(held: HeldDays) {
  // The custom is 24 hours, and the field shows whole minutes.
  var deadline = Moment.checked_from_ms((clock.now + 24h).ms() / 60_000 * 60_000)
  live open = held.only(line => line.can_challenge(held.job)).from(clock.today)
  live under_way = held.only(line => line.is_challenged_by(held.job))
  live is_ahead = @deadline is some(at) and at > clock.now
  live is_late = @deadline is some(at) and @open.days.any(day => clock.day_of(at) >= day)

  <button
    disabled={@open.days.is_empty() or not @is_ahead}
    on.click={holds.challenge(@open, @deadline else return)}
  >
    "Challenge"
  </button>
  <div>
    if not @open.days.is_empty() {
      <label>
        "The first hold must book or release {words.dates(@open.days)} by"
        <input type="datetime-local" aria-label="Deadline" value={edit @deadline}/>
      </label>
      if not @is_ahead {
        <small class="danger">"Choose a time that's still to come."</small>
      } else if @is_late {
        <small class="warning">"The answer may come too late for the shoot."</small>
      }
    } else if @under_way.days.is_empty() {
      <p>"For a second hold, while the first hasn't booked."</p>
    }
    if not @under_way.days.is_empty() {
      <p>
        "It's challenging for {words.dates(@under_way.days)}. "
        <button class="link" on.click={holds.withdraw(@under_way)}>"Withdraw the challenge"</button>
      </p>
    }
  </div>
}

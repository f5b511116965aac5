// Tries the move on each of three weeks of start dates, so that a good one can be seen at a glance.
import time { Date }
import ../clock
import ../rules/basics { Day }
import ../rules/fees
import ../rules/forecast
import ../rules/records { Job }
import ../rules/security { Security }
import ../rules/timeline { Stretch }
import ../store
import ../words

// Above this much work for each date, trying them all at once would hold up the page.
const max_work_at_once = 5000

data Prospects { security: Security, fee: Int }

pub view Outlook(job: Job, edit days: List<Day>) {
  live start = @days.filter(day => day >= clock.today).min()

  // The stretch follows the job and not the pick, so that it holds still while dates are compared.
  live first: Day = max(clock.today, (job.days_from(clock.today).first() else clock.today) - 7)
  live slides = (Stretch { first: @first, length: 21 }).days()
    .map(day => (day, forecast.starting_on(@days, day, clock.today)))
  var found = Map<Day, Prospects>()

  task try_each_date {
    restart on @slides, store.book, clock.today

    @found.clear()
    if @start is none { return }
    for (day, slid) in copy @slides {
      if forecast.work(store.book, job, slid) > max_work_at_once { await sleep(10ms) }
      outcome = forecast.of_move(store.book, job.id, slid, clock.today)
      @found[day] = Prospects { security: outcome.security, fee: fees.total(outcome.effects.fees) }
    }
  }

  if @start is none { return }
  <section class="outlook" aria-label="Start dates">
    <small class="muted">
      <span class="eyebrow">"Pick a start date"</span>
      if not job.is_outside {
        " Each block is a role, and green is secure. A dot marks a fee."
      }
    </small>
    <div class="starts" aria-busy={@found.size < @slides.size}>
      for (day, slid) in @slides key day {
        <Start
          job={job}
          start={day}
          prospects={@found.get(day)}
          aria-pressed={@start == day}
          on.click={@days = slid}
        />
      }
    </div>
  </section>
}

// Until it has its prospects, it can be picked but shows no figures.
view Start(job: Job, start: Day, prospects: Prospects?, ...button) {
  live standings = (prospects?.security.standings else []).sorted_by(it => Int(it))
  live figures: Text = match prospects {
    some(it) if not job.is_outside => ": {it.security.secure_count()} of {@standings.size} secure, {words.money(store.book, it.fee)} in fees"
    else => ""
  }
  live label = "Start {words.date(start)}{@figures}"

  <button class="plain" aria-label={@label} data-tip={@label} ...>
    if prospects is none and not job.roles.is_empty() {
      <span class="tower pending"></span>
    } else if not @standings.is_empty() {
      <span class="tower">
        for i, standing in @standings key i { <i data-standing={standing}></i> }
      </span>
    }
    <small class="muted">{words.weekday(start)}</small>
    <b class.costs={prospects is some(it) and it.fee > 0}>"{Date.from_day_number(start).day}"</b>
  </button>
}

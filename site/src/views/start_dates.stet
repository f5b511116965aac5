// Forecasts the move for three weeks of start dates, so that a good one can be seen at a glance.
import time { Date }
import ../clock
import ../rules/basics { Day }
import ../rules/fees
import ../rules/forecast { Forecast }
import ../rules/records { Job }
import ../rules/security { Security }
import ../rules/timeline { Stretch }
import ../store
import ../words

// Up to this much `forecast.work` for each date, they're all tried before the page is drawn. It's a
// round figure at which the 21 take about a tenth of a second in Chromium, so the click still feels
// quick. Harbor Lights in the sample has about 200, and 80 people on 100 days have 648,000.
const max_work_at_once = 5000

// Above that, the task waits before each date, which lets the browser draw and take a click. The
// length hardly matters, and this adds 0.2 s in all.
const pause_for_the_browser = 10ms

// As much of a forecast as a start date shows.
data ForecastSummary { security: Security, fee: Int }

fn summary_of(whole: Forecast) -> ForecastSummary {
  ForecastSummary { security: whole.security, fee: fees.total(whole.effects.fees) }
}

pub view StartDates(job: Job, edit days: List<Day>) {
  live start = @days.filter(day => day >= clock.today).min()

  // The stretch follows the job and not the pick, so that it holds still while dates are compared.
  live first: Day = max(clock.today, (job.days_from(clock.today).first() else clock.today) - 7)
  live slides = (Stretch { first: @first, length: 21 }).days()
    .map(day => (day, forecast.starting_on(@days, day, clock.today)))
  var found = Map<Day, ForecastSummary>()

  task try_each_date {
    restart on @slides, store.book, clock.today

    @found.clear()
    if @start is none { return }
    for (day, slid) in copy @slides {
      if forecast.work(store.book, job, slid) > max_work_at_once {
        await sleep(pause_for_the_browser)
      }

      @found[day] = summary_of(forecast.of_move(store.book, job.id, slid, clock.today))
    }
  }

  if @start is none { return }
  <section class="start-dates" aria-label="Start dates">
    <small class="muted">
      <span class="eyebrow">"Pick a start date"</span>
      if not job.is_outside {
        " Each block is a role, and green is secure. A dot marks a fee."
      }
    </small>
    <div class="starts" aria-busy={@found.size < @slides.size}>
      for (day, slid) in @slides key day {
        <Start
          job={job}
          start={day}
          summary={@found.get(day)}
          aria-pressed={@start == day}
          on.click={@days = slid}
        />
      }
    </div>
  </section>
}

// Until it has its forecast, it can be picked but shows no figures.
view Start(job: Job, start: Day, summary: ForecastSummary?, ...button) {
  live standings = (summary?.security.standings else []).sorted_by(it => Int(it))
  live figures: Text = match summary {
    some(it) if not job.is_outside => ": {it.security.secure_count()} of {@standings.size} secure, {words.money(store.book, it.fee)} in fees"
    else => ""
  }
  live label = "Start {words.date(start)}{@figures}"

  <button class="plain" aria-label={@label} data-tip={@label} ...>
    if summary is none and not job.roles.is_empty() {
      <span class="tower pending"></span>
    } else if not @standings.is_empty() {
      <span class="tower">
        for i, standing in @standings key i { <i data-standing={standing}></i> }
      </span>
    }
    <small class="muted">{words.weekday(start)}</small>
    <b class.costs={summary is some(it) and it.fee > 0}>"{Date.from_day_number(start).day}"</b>
  </button>
}

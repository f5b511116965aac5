// Tries the move on each of three weeks of start dates, so that a good one can be seen at a glance.
import time { Date }
import ../clock
import ../rules/basics { Day }
import ../rules/fees
import ../rules/forecast
import ../rules/records { Job }
import ../rules/timeline { Stretch }
import ../store
import ../words

pub view Outlook(job: Job, edit days: List<Day>) {
  live start = @days.filter(day => day >= clock.today).min()

  // The stretch follows the job and not the pick, so that it holds still while dates are compared.
  live first: Day = max(clock.today, (job.days_from(clock.today).first() else clock.today) - 7)

  if @start is none { return }
  <section class="outlook" aria-label="Start dates">
    <small class="muted">
      <span class="eyebrow">"Pick a start date"</span>
      if not job.is_outside {
        " Each block is a role, and green is secure. A dot marks a fee."
      }
    </small>
    <div class="starts">
      for day in (Stretch { first: @first, length: 21 }).days() {
        slid = forecast.starting_on(@days, day, clock.today)
        <Start
          job={job}
          start={day}
          days={slid}
          aria-pressed={@start == day}
          on.click={@days = slid}
        />
      }
    </div>
  </section>
}

view Start(job: Job, start: Day, days: [Day], ...button) {
  live outcome = forecast.of_move(store.book, job.id, days, clock.today)
  live standings = @outcome.security.standings.sorted_by(it => Int(it))
  live fee = fees.total(@outcome.effects.fees)
  live prospects = ": {@outcome.security.secure_count()} of {@standings.size} secure, {words.money(store.book, @fee)} in fees"
  live label = "Start {words.date(start)}{if job.is_outside { "" } else { @prospects }}"

  <button class="plain" aria-label={@label} data-tip={@label} ...>
    if not @standings.is_empty() {
      <span class="tower">
        for i, standing in @standings key i { <i data-standing={standing}></i> }
      </span>
    }
    <small class="muted">{words.weekday(start)}</small>
    <b class.costs={@fee > 0}>"{Date.from_day_number(start).day}"</b>
  </button>
}

// A month's calendar, on which any days can be picked, since shoots often skip a day or a weekend.
import icons { Icon }
import locale
import time { Date }
import ../clock
import ../rules/basics { Day }
import ../words

// `current` are the days that a job has now. They're outlined, and are the only days gone by that
// can be picked.
pub view DayPicker(edit picked: List<Day>, current: [Day] = []) {
  var month = Date.from_day_number(@picked.min() else clock.today).with_day(1)
  var picked_by_hand = List<Day>()
  live blanks = (@month.weekday() - locale.first_weekday()).floor_mod(7)
  live first = @month.day_number()

  // When the whole shoot is slid into another month, the calendar goes with it.
  task follow_picked_days {
    restart on @picked

    if @picked == @picked_by_hand { return }
    start = @picked.filter(day => day >= clock.today).min() else return
    @month = Date.from_day_number(start).with_day(1)
  }

  fn turn(months: Int) { @month = @month.plus_months(months) else return }

  fn toggle(day: Day) {
    if @picked.has(day) { @picked.retain(other => other != day) } else { @picked.push(day) }
    @picked_by_hand = @picked
  }

  <div class="picker" role="group" aria-label="Days">
    <div class="month">
      <button type="button" class="icon ghost" aria-label="Previous month" on.click={turn(-1)}>
        <Icon name={icons.chevron_left}/>
      </button>
      <b>{locale.date(@month, :month_and_year)}</b>
      <button type="button" class="icon ghost" aria-label="Next month" on.click={turn(1)}>
        <Icon name={icons.chevron_right}/>
      </button>
    </div>
    <div class="grid">
      for column in 0..7 {
        <small class="muted">{words.weekday(@first - @blanks + column)}</small>
      }
      for _blank in 0..@blanks { <span></span> }
      for number in 1..=time.days_in_month(@month.year, @month.month) {
        day: Day = @first + number - 1
        <button
          type="button"
          class="plain"
          class.current={current.has(day)}
          aria-label={words.date(day)}
          aria-pressed={@picked.has(day)}
          disabled={day < clock.today and not current.has(day) and not @picked.has(day)}
          on.click={toggle(day)}
        >
          "{number}"
        </button>
      }
    </div>
    <small class="picked">
      if @picked.is_empty() { "No days picked" } else { {words.dates(@picked)} }
    </small>
  </div>
}

// The time, as the page last looked at it.
import locale
import time
import ./rules/basics { Day }

pub var now = Clock.now()
pub live today = day_of(@now)

// The day is the one on the coordinator's own calendar, and not in UTC.
pub fn day_of(at: Moment) -> Day { (locale.local_date(at) else time.date(at)).day_number() }

pub fn tick() { @now = Clock.now() }

task keep_time {
  loop {
    await sleep(10s)
    tick()
  }
}

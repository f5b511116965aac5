// The time, as the page last looked at it.
import locale
import time
import ./rules/basics { Day }

pub var now = Clock.now()
pub live today: Day = (locale.local_date(@now) else time.date(@now)).day_number()

pub fn tick() { @now = Clock.now() }

task keep_time {
  loop {
    await sleep(10s)
    tick()
  }
}

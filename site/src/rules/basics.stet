// The small types that all the rules share.
import time

pub type PersonId = distinct Int
pub type JobId = distinct Int

// A calendar day, counted from 1970. It has no time zone, so it's the same day on every device.
pub type Day = time.DayNumber

pub const max_cents = 1_000_000_000

// A day's pay, or a fee for one day.
pub type Cents = Int where 0 <= it <= max_cents

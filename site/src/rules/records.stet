// The people and jobs that the book knows.
import ./basics { Cents, Day, JobId, PersonId }

pub data Person { key id: PersonId, name: Text, role: Text, rate: Cents, contact: Text = "" }

// One of our shoots, or another company's job that has holds on the same people. `company` is the
// client of one of ours, and the maker of an outside one. A job that's called off has no days.
pub data Job {
  key id: JobId,
  title: Text,
  company: Text = "",
  is_outside: Bool = false,
  days: Days = [],
  roles: List<Role> = [],
}

// A position that a shoot has to fill, on all of its days but `days_off`.
pub data Role { key name: Text, days_off: List<Day> = [] }

pub fn Role.needed_on(self, days: [Day]) -> List<Day> {
  claim every day: Day {
    result.has(day) == (days.has(day) and not @days_off.has(day))
  }

  days.filter(day => not @days_off.has(day))
}

// Whether it's needed on one of these days that isn't over.
pub fn Role.is_still_needed(self, days: [Day], today: Day) -> Bool {
  claim result == any day in days { day >= today and not @days_off.has(day) }

  days.any(day => day >= today and not @days_off.has(day))
}

pub type Days = List<Day> where is_in_order(it), "must be in order, with no day twice"

fn is_in_order(days: [Day]) -> Bool {
  for i in 1..days.size {
    if days[i - 1] >= days[i] { return false }
  }

  true
}

pub fn in_order(days: [Day]) -> Days {
  claim every day: Day { result.has(day) == days.has(day) }

  var distinct_days = List<Day>()
  for day in days {
    if not distinct_days.has(day) { distinct_days.push(day) }
  }

  distinct_days.sorted()
}

// People know an outside job by who's making it, and often aren't told its title.
pub fn Job.name(self) -> Str {
  if @is_outside { @company } else { @title }
}

pub fn Job.role(self, name: Str) -> Role? { @roles.first_where(role => role.name == name) }

pub fn Job.days_from(self, today: Day) -> List<Day> {
  claim every day: Day { result.has(day) == (@days.has(day) and day >= today) }

  @days.filter(day => day >= today)
}

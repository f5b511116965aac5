// How sure a shoot can be of its crew.
import ./basics { Day, JobId, PersonId }
import ./book { Book }
import ./diary { Spot }
import ./line { Line }
import ./records { Job, Role }

// These go from worst to best. A blocked hold is waiting behind a booking, so it can't challenge.
pub type Standing = unfilled | blocked | waiting | challenged | first | booked

// Whether the job could book now, with nobody pressing it.
pub fn Standing.is_secure(self) -> Bool { self is :first | :booked }

pub fn standing_in(line: Line, job: JobId) -> Standing {
  spec is_ahead = line.holds.first()?.job == job
  claim (result is :unfilled) == not line.has(job)
  claim (result is :booked) == (is_ahead and line.holds[0].is_booked())
  claim (result is :blocked) == (line.has(job) and not is_ahead and line.is_booked())
  claim (result is :challenged) == (is_ahead and line.deadline is not none)
  claim result.is_secure() == (is_ahead and line.deadline is none)

  place = line.place_of(job) else return :unfilled
  if line.is_booked() {
    return if place == 0 { :booked } else { :blocked }
  }

  if place > 0 { return :waiting }
  if line.deadline is none { :first } else { :challenged }
}

// A hold only counts toward the role that it's for.
fn standing_as(book: Book, job: JobId, role: Str, spot: Spot) -> Standing {
  spec is_in_role = book.diary.role_of(job, spot.person, spot.day) == role
  claim result == if is_in_role { standing_in(book.diary.at(spot), job) } else { :unfilled }

  line = book.diary.lines.get(spot) else return :unfilled
  if line.hold_of(job)?.role == role { standing_in(line, job) } else { :unfilled }
}

// On one day, a role is as safe as the best hold that it has on anyone.
pub fn on_day(book: Book, job: JobId, role: Str, day: Day) -> Standing {
  claim every person, _ in book.people {
    Int(result) >= Int(standing_as(book, job, role, Spot { person, day }))
  }

  claim (result is :unfilled)
    == every person: PersonId { book.diary.role_of(job, person, day) != role }
  claim result is :unfilled
    or any person: PersonId { result == standing_as(book, job, role, Spot { person, day }) }

  var best = Standing.unfilled
  for person, _ in book.people {
    standing = standing_as(book, job, role, Spot { person, day })
    if Int(standing) > Int(best) { best = standing }
  }

  best
}

// Over several days, a role is as safe as its worst day.
pub fn over_days(book: Book, job: JobId, role: Str, days: [Day]) -> Standing {
  claim every day in days { Int(result) <= Int(on_day(book, job, role, day)) }
  claim if days.is_empty() {
    result is :unfilled
  } else {
    any day in days { result == on_day(book, job, role, day) }
  }

  days.map(day => on_day(book, job, role, day)).min_by(standing => Int(standing)) else :unfilled
}

// Days that have been shot don't count, unless they all have, and nor do a role's days off.
spec fn counts(day: Day, job: Job, role: Role, today: Day) -> Bool {
  has_wrapped = every other in job.days { other < today }
  (day >= today or has_wrapped) and not role.days_off.has(day)
}

// It's none if no day counts.
pub fn of_role(book: Book, job: Job, role: Role, today: Day) -> Standing? {
  claim every day in job.days {
    if counts(day, job, role, today) {
      result is some(worst) and Int(worst) <= Int(on_day(book, job.id, role.name, day))
    }
  }

  claim result is none or any day in job.days {
    counts(day, job, role, today) and result == on_day(book, job.id, role.name, day)
  }

  coming = job.days_from(today)
  days: List<Day> = if coming.is_empty() { job.days } else { coming }
  needed = role.needed_on(days)
  if needed.is_empty() { none } else { over_days(book, job.id, role.name, needed) }
}

// The days to come on which a role is needed and has nobody held, not even at the back of a line.
pub data Gap { key role: Text, days: List<Day> }

spec fn is_gap(book: Book, job: Job, role: Role, day: Day, today: Day) -> Bool {
  job.days.has(day)
    and day >= today
    and not role.days_off.has(day)
    and every person: PersonId { book.diary.role_of(job.id, person, day) != role.name }
}

fn unfilled_days(book: Book, job: Job, role: Role, today: Day) -> List<Day> {
  claim every day: Day { result.has(day) == is_gap(book, job, role, day, today) }

  role.needed_on(job.days_from(today))
    .filter(day => on_day(book, job.id, role.name, day) is :unfilled)
}

pub fn gaps(book: Book, job: Job, today: Day) -> List<Gap> {
  claim every role in job.roles {
    every day in job.days {
      if is_gap(book, job, role, day, today) {
        any gap in result { gap.role == role.name and gap.days.has(day) }
      }
    }
  }

  claim every gap in result {
    not gap.days.is_empty() and any role in job.roles {
      role.name == gap.role and every day in gap.days { is_gap(book, job, role, day, today) }
    }
  }

  job.roles
    .map(role => Gap { role: role.name, days: unfilled_days(book, job, role, today) })
    .filter(gap => not gap.days.is_empty())
}

// A standing for each role that a shoot needs, in their order.
pub data Security { standings: List<Standing> }

pub fn security(book: Book, job: Job, today: Day) -> Security {
  claim result.standings == job.roles.filter_map(role => of_role(book, job, role, today))

  // A shoot only looks secure if, on each day that counts, every role has someone whom it has
  // booked or could book unchallenged.
  claim if result.verdict() is :held | :locked {
    every role in job.roles {
      every day in job.days {
        if counts(day, job, role, today) {
          any person: PersonId {
            line = book.line(person, day)
            line.holds.first() is some(hold)
              and hold.job == job.id
              and hold.role == role.name
              and line.deadline is none
          }
        }
      }
    }
  }

  Security { standings: job.roles.filter_map(role => of_role(book, job, role, today)) }
}

pub fn Security.secure_count(self) -> Int { @standings.count(standing => standing.is_secure()) }

pub type Verdict = no_roles | short | at_risk | held | locked

pub fn Security.verdict(self) -> Verdict {
  claim (result is :no_roles) == @standings.is_empty()
  claim (result is :short) == any standing in @standings { standing is :unfilled | :blocked }
  claim (result is :no_roles | :held | :locked)
    == every standing in @standings { standing is :first | :booked }
  claim (result is :no_roles | :locked) == every standing in @standings { standing is :booked }

  worst = @standings.min_by(standing => Int(standing)) else return :no_roles
  match worst {
    :unfilled | :blocked => :short
    :waiting | :challenged => :at_risk
    :first => :held
    :booked => :locked
  }
}

// Who a job is holding, and what they cost.
import ./basics { Day, JobId, PersonId }
import ./book { Book }
import ./fees
import ./records { Job, Person }

// The jobs that have days to come: ours and then the outside ones, each with the soonest first.
pub fn coming_jobs(book: Book, today: Day) -> List<Job> {
  coming = book.jobs.values().filter(job => not job.days_from(today).is_empty())
  coming.sorted_by(job => (job.is_outside, job.days))
}

// Everyone whom the job holds in this role, or in any role if it's none.
pub fn held_by(book: Book, job: JobId, role: Str?) -> List<Person> {
  claim every person in result { book.people.get(person.id) == person }
  claim every id, person in book.people {
    result.has(person) == any day: Day {
      book.diary.role_of(job, id, day) is some(held_as) and (role is none or role == held_as)
    }
  }

  spots = book.diary.spots_of(job)
    .filter(spot => role is none or book.diary.at(spot).hold_of(job)?.role == role)
  book.people.values().filter(person => spots.any(spot => spot.person == person.id))
}

pub fn booked_pay(book: Book, job: JobId) -> Int {
  book.diary.spots_of(job).sum(spot => book.diary.at(spot).hold_of(job)?.booked_rate else 0)
}

// Days that are over have been worked, so calling a job off leaves them alone.
pub fn cost_to_call_off(book: Book, job: JobId, today: Day) -> Int {
  coming = book.diary.spots_of(job).filter(spot => spot.day >= today)
  fees.total(book.fees_for(job, Set.of(coming), today))
}

pub fn fees_so_far(book: Book, job: JobId) -> Int {
  fees.total(book.fees.filter(fee => fee.job == job))
}

// How many days someone is booked for from today on, and how many others have a hold.
pub fn days_booked_and_held(book: Book, person: PersonId, today: Day) -> (Int, Int) {
  var booked = 0, held = 0
  for spot, line in book.diary.lines {
    if spot.person != person or spot.day < today { continue }
    if line.is_booked() { booked += 1 } else { held += 1 }
  }

  (booked, held)
}

// The job's hold on this person is first, for a role that's needed on a day that isn't over, and
// nobody is booked for that role on that day yet.
spec fn is_safe_to_book(book: Book, job: Job, person: PersonId, day: Day, today: Day) -> Bool {
  day >= today and book.line(person, day).can_book(job.id) and any role in job.roles {
    book.diary.role_of(job.id, person, day) == role.name
      and not role.days_off.has(day)
      and every other: PersonId { not is_booked_as(book, job.id, role.name, other, day) }
  }
}

spec fn is_booked_as(book: Book, job: JobId, role: Str, person: PersonId, day: Day) -> Bool {
  book.line(person, day).is_booked_by(job) and book.diary.role_of(job, person, day) == role
}

spec fn is_first_as(book: Book, job: JobId, role: Str, person: PersonId, day: Day) -> Bool {
  book.line(person, day).holds.first() is some(hold) and hold.job == job and hold.role == role
}

// Those whom a shoot can book outright, each with their days.
pub fn ready_to_book(book: Book, job: Job, today: Day) -> List<(Person, List<Day>)> {
  claim every ready in result {
    every day in ready.1 { is_safe_to_book(book, job, ready.0.id, day, today) }
  }

  job.roles.filter_map(role => {
    days = role.needed_on(job.days_from(today))
    person = try clear_choice(book, job.id, role.name, days)
    unbooked = days.filter(day => book.line(person.id, day).can_book(job.id))
    if unbooked.is_empty() { none } else { (person, unbooked) }
  })
}

// The one person with whom the job is first, in this role, on all of these days. If there are two,
// or someone else is booked for it, the choice is the coordinator's.
fn clear_choice(book: Book, job: JobId, role: Str, days: [Day]) -> Person? {
  claim if result is some(chosen) {
    every day in days { is_first_as(book, job, role, chosen.id, day) }
  }

  claim if result is some(chosen) {
    every other: PersonId {
      every day in days {
        other == chosen.id or not is_booked_as(book, job, role, other, day)
      }
    }
  }

  var choice: Person? = none
  people = held_by(book, job, role)
  for at, person in people {
    invariant every other in people[..at] {
      choice == other or every day in days { not is_booked_as(book, job, role, other.id, day) }
    }

    firsts = days.filter_map(day => book.line(person.id, day).holds.first())
    ours = firsts.filter(hold => hold.job == job and hold.role == role)
    if ours.size == days.size {
      if choice is not none { return none }
      choice = person
    } else if ours.any(hold => hold.is_booked()) {
      return none
    }
  }

  choice
}

// Who a job is holding, and what they cost.
import ./basics { Day, JobId, PersonId }
import ./book { Book }
import ./fees
import ./records { Job, Person }

// The jobs that have days to come: ours and then the outside ones, each with the soonest first.
pub fn coming_jobs(book: Book, today: Day) -> List<Job> {
  coming = book.jobs.values().filter(job => not job.days_from(today).is_empty())
  coming.sorted_by(job => (job.is_outside, job.days))
}

// Everyone whom the job holds in this role, or in any role if it's none.
pub fn held_by(book: Book, job: JobId, role: Str?) -> List<Person> {
  spots = book.diary.spots_of(job)
    .filter(spot => role is none or book.diary.at(spot).hold_of(job)?.role == role)
  book.people.values().filter(person => spots.any(spot => spot.person == person.id))
}

pub fn booked_pay(book: Book, job: JobId) -> Int {
  book.diary.spots_of(job).sum(spot => book.diary.at(spot).hold_of(job)?.booked_rate else 0)
}

// Days that are over have been worked, so calling a job off leaves them alone.
pub fn cost_to_call_off(book: Book, job: JobId, today: Day) -> Int {
  coming = book.diary.spots_of(job).filter(spot => spot.day >= today)
  fees.total(book.fees_for(job, Set.of(coming), today))
}

pub fn fees_so_far(book: Book, job: JobId) -> Int {
  fees.total(book.fees.filter(fee => fee.job == job))
}

// How many days someone is booked for from today on, and how many others have a hold.
pub fn days_booked_and_held(book: Book, person: PersonId, today: Day) -> (Int, Int) {
  var booked = 0, held = 0
  for spot, line in book.diary.lines {
    if spot.person != person or spot.day < today { continue }
    if line.is_booked() { booked += 1 } else { held += 1 }
  }

  (booked, held)
}

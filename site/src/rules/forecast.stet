// What would come of moving a job, found by moving it in a copy of the book.
import ./basics { Day, JobId }
import ./book { Book }
import ./effects { Effects }
import ./records { Job }
import ./security { Gap, Security, gaps, security }

pub data Forecast { effects: Effects, security: Security }

fn after_move(book: Book, job: JobId, days: [Day], today: Day) -> (Book, Job) {
  var moved = copy book
  moved.move_job(job, days, today)
  after = copy (moved.jobs.get(job) else panic("only a job in the book can be moved"))
  (moved, after)
}

pub fn of_move(book: Book, job: JobId, days: [Day], today: Day) -> Forecast {
  (moved, after) = after_move(book, job, days, today)
  Forecast { effects: effects.between(book, moved), security: security(moved, after, today) }
}

// About how many lines a forecast looks at. It copies them all, and rates each role on each day by
// looking at everyone.
pub fn work(book: Book, job: Job, days: [Day]) -> Int {
  book.diary.lines.size + job.roles.size * days.size * book.people.size
}

// These aren't part of a Forecast, since one of those is made for every start date.
pub fn gaps_after_move(book: Book, job: JobId, days: [Day], today: Day) -> List<Gap> {
  (moved, after) = after_move(book, job, days, today)
  gaps(moved, after, today)
}

// The same pattern of days, with the first that's still to come on `start`. Days that are over
// stay.
pub fn starting_on(days: [Day], start: Day, today: Day) -> List<Day> {
  first = days.filter(day => day >= today).min() else return days
  days.map(day => if day < today { day } else { day - first + start })
}

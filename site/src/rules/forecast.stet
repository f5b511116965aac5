// What would come of moving a job, found by moving it in a copy of the book.
import ./basics { Day, JobId }
import ./book { Book }
import ./effects { Effects }
import ./security { Security, security }

pub data Forecast { effects: Effects, security: Security }

pub fn of_move(book: Book, job: JobId, days: [Day], today: Day) -> Forecast {
  var moved = copy book
  moved.move_job(job, days, today)
  after = moved.jobs.get(job) else panic("only a job in the book can be moved")
  Forecast { effects: effects.between(book, moved), security: security(moved, after, today) }
}

// The same pattern of days, with the first that's still to come on `start`. Days that are over
// stay.
pub fn starting_on(days: [Day], start: Day, today: Day) -> List<Day> {
  first = days.filter(day => day >= today).min() else return days
  days.map(day => if day < today { day } else { day - first + start })
}

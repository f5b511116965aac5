// A small book for the rules' tests.
import ./basics { Day, JobId, PersonId }
import ./book { Book }
import ./diary { Spot }

// Monday, March 1, 2027.
pub const monday: Day = 20_878
pub const tuesday: Day = monday + 1
pub const wednesday: Day = monday + 2
pub const thursday: Day = monday + 3
pub const long_before: Day = monday - 30

pub fn march(day: Int) -> Day { monday + day - 1 }

pub const ana = PersonId(1)
pub const ben = PersonId(2)
pub const harbor = JobId(1)
pub const acme = JobId(2)

// Our shoot, Harbor, is on Monday and Tuesday. Acme's outside job runs from Monday to Thursday.
pub fn small_book() -> Book {
  var book = Book()
  _ = book.add_person("Ana", "Gaffer", 600_00)
  _ = book.add_person("Ben", "Gaffer", 450_00)
  _ = book.add_job("Harbor", "Tern Line", [monday, tuesday])
  _ = book.add_job("", "Acme", [monday, tuesday, wednesday, thursday], is_outside: true)
  book
}

pub fn hold(edit book: Book, job: JobId, person: PersonId, days: [Day], role: Str = "Gaffer") {
  book.act(job, person, days, :hold(role), long_before)
}

pub fn confirm(edit book: Book, job: JobId, person: PersonId, days: [Day]) {
  book.act(job, person, days, :book(book.people[person].rate), long_before)
}

pub fn book_for(edit book: Book, job: JobId, person: PersonId, day: Day) {
  hold(edit book, job, person, [day])
  confirm(edit book, job, person, [day])
}

// The job books them for this day, and cancels on Monday.
pub fn owe(edit book: Book, job: JobId, person: PersonId, day: Day) {
  book_for(edit book, job, person, day)
  book.act(job, person, [day], :release, monday)
}

pub fn jobs_in_line(book: Book, person: PersonId, day: Day) -> List<JobId> {
  book.diary.at(Spot { person, day }).holds.map(it => it.job)
}

pub const season = JobId(1)
pub const april_5: Day = monday + 35

// One shoot, on weekdays from Monday, April 5. Each role has one person held on every day.
pub fn season_book(roles: Size, day_count: Size) -> Book {
  var book = Book()
  days: List<Day> = List.filled_by(day_count, i => april_5 + i / 5 * 7 + i % 5)
  _ = book.add_job("Season", "Tern Line", days)
  for i in 1..=roles {
    person = book.add_person("Person {i}", "Role {i}", 500_00)
    hold(edit book, season, person, days, role: "Role {i}")
    book.mark_told(person)
  }

  book
}

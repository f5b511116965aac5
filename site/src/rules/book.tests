import ./fixtures {
  acme, ana, ben, confirm, harbor, hold, jobs_in_line, long_before, monday, small_book, tuesday,
  wednesday,
}

fn with_ana_booked(job: JobId) -> Book {
  var book = small_book()
  hold(edit book, job, ana, [monday, tuesday])
  confirm(edit book, job, ana, [monday, tuesday])
  book
}

fn amounts(book: Book) -> List<Int> { book.fees.map(fee => Int(fee.amount)) }

test "a job can only hold people on its own days, and learns their roles" {
  var book = small_book()
  hold(edit book, harbor, ana, [tuesday, wednesday])
  hold(edit book, harbor, PersonId(99), [tuesday], role: "Ghost")
  expect book.diary.spots_of(harbor) == [Spot { person: ana, day: tuesday }]
  expect book.jobs[harbor].roles == [Role { name: "Gaffer" }]
}

test "a release is charged once, by each day's notice, at the rate that was booked" {
  var book = with_ana_booked(harbor)
  book.update_person(Person { ..book.people[ana], rate: 900_00 })
  for _ in 0..2 {
    book.act(harbor, ana, [monday, tuesday, tuesday], :release, monday - 1)
  }

  expect amounts(book) == [600_00, 300_00]
}

test "a move is charged only for the booked days that it drops" {
  var book = with_ana_booked(harbor)
  hold(edit book, acme, ana, [monday, wednesday])
  book.move_job(harbor, [wednesday, tuesday, wednesday], monday - 2)
  expect amounts(book) == [300_00]
  expect book.jobs[harbor].days == [tuesday, wednesday]
  expect jobs_in_line(book, ana, monday) == [acme]
  expect jobs_in_line(book, ana, wednesday) == [acme, harbor]
}

test "a credit stands when the new booking is canceled for free" {
  var book = with_ana_booked(harbor)
  book.act(harbor, ana, [monday, tuesday], :release, monday)
  hold(edit book, harbor, ana, [monday])
  book.act(harbor, ana, [monday], :book(100_00), monday)
  book.act(harbor, ana, [monday], :release, long_before)
  expect amounts(book) == [600_00, 600_00]
  expect book.fees.map(fee => fee.is_credited) == [true, false]
}

test "a booking that's refused credits nothing" {
  var book = with_ana_booked(harbor)
  hold(edit book, acme, ana, [monday])
  book.act(harbor, ana, [monday], :release, monday)
  hold(edit book, harbor, ana, [monday])
  for job in [harbor, acme, harbor] { confirm(edit book, job, ana, [monday]) }
  expect fees.total(book.fees) == 600_00
}

test "we owe nothing when another company cancels, or when we cancel early" {
  var theirs = with_ana_booked(acme), ours = with_ana_booked(harbor)
  theirs.move_job(acme, [], monday)
  ours.move_job(harbor, [], long_before)
  expect theirs.fees.is_empty() and ours.fees.is_empty()
}

test "someone who's owed a fee can't be removed, and nor can the job that owes it" {
  var book = with_ana_booked(harbor)
  book.move_job(harbor, [], monday)
  expect book.diary == Diary() and amounts(book) == [600_00, 600_00]
  book.mark_told(ana)
  for person in [ana, ben] { book.remove_person(person, monday) }
  for job in [harbor, acme] { book.remove_job(job, monday) }
  expect book.people.keys() == [ana] and book.jobs.keys() == [harbor]
}

test "a release keeps its person and its shoot in the book until it's told, or its day is over" {
  var book = small_book()
  hold(edit book, harbor, ana, [monday])
  book.mark_told(ana)
  book.act(harbor, ana, [monday], :release, monday)
  (is_told, today) = (each(false, true), each(monday, tuesday))
  if is_told { book.mark_told(ana) }
  var without_her = copy book
  without_her.remove_person(ana, today)
  book.remove_job(harbor, today)
  is_kept = not is_told and today == monday
  expect without_her.people.has(ana) == is_kept and book.jobs.has(harbor) == is_kept
  for it in [book, without_her] { expect json.try_decode<Book>(json.encode(it)) == it }
}

test "a backup can't have a stray fee, an unlisted role, an empty line or a repeated day" {
  var book = with_ana_booked(harbor)
  book.move_job(harbor, [tuesday], monday)
  text = json.encode(book)
  expect json.try_decode<Book>(text) == book
  (part, edited) = each(
    (`"spot":{"person":1`, `"spot":{"person":7`),
    (`"fees":[{"job":1`, `"fees":[{"job":7`),
    (`{"name":"Gaffer"`, `{"name":"Grip"`),
    (`[{"job":1,"role":"Gaffer","booked_rate":60000}]`, "[]"),
    (`"days":[20879]`, `"days":[20879,20879]`),
  )

  expect json.try_decode<Book>(text.replace(part, edited)) is none
}

test "a book reads back from JSON, unless it's been edited to break a rule" {
  var book = with_ana_booked(harbor)
  hold(edit book, acme, ana, [monday])
  text = json.encode(book)
  expect json.try_decode<Book>(text) == book
  expect json.try_decode<Book>(text.replace(`"job":2`, `"job":2,"booked_rate":5`)) is none
  expect json.try_decode<Book>(text.replace(`"job":2`, `"job":1`)) is none
  expect json.try_decode<Book>(text.replace(`"job":2`, `"job":7`)) is none
}

import ./fixtures { acme, ana, ben, confirm, harbor, hold, monday, small_book, thursday, tuesday }

fn gaffer(book: Book, today: Day = monday) -> (Standing, Verdict) {
  found = security(book, book.jobs[harbor], today)
  (found.standings[0], found.verdict())
}

test "a role is as safe as its worst day" {
  var book = small_book()
  expect security(book, book.jobs[harbor], monday).verdict() == :no_roles
  hold(edit book, acme, ana, [tuesday])
  hold(edit book, harbor, ana, [monday])
  expect gaffer(book) == (:unfilled, :short)
  hold(edit book, harbor, ana, [tuesday])
  expect gaffer(book) == (:waiting, :at_risk)
  confirm(edit book, acme, ana, [tuesday])
  expect gaffer(book) == (:blocked, :short)
  book.act(acme, ana, [tuesday], :release, monday)
  expect gaffer(book) == (:first, :held)
  confirm(edit book, harbor, ana, [monday, tuesday])
  expect gaffer(book) == (:booked, :locked)
}

test "a first hold that's being challenged isn't secure" {
  var book = small_book()
  for job in [harbor, acme] { hold(edit book, job, ana, [monday, tuesday]) }
  book.act(acme, ana, [monday], :challenge(Clock.now()), monday)
  expect gaffer(book) == (:challenged, :at_risk)
  expect security(book, book.jobs[harbor], monday).secure_count() == 0
}

test "two people can share a role, but someone in another role doesn't help" {
  role = each("Gaffer", "Grip")
  var book = small_book()
  hold(edit book, harbor, ana, [monday])
  hold(edit book, harbor, ben, [tuesday], role: role)
  expect gaffer(book).0 == if role == "Gaffer" { Standing.first } else { Standing.unfilled }
}

test "a gap on a day that's over stops counting, until the shoot has wrapped" {
  var book = small_book()
  hold(edit book, harbor, ana, [tuesday])
  expect gaffer(book, today: tuesday).0 == :first
  expect gaffer(book, today: thursday).0 == :unfilled
}

test "a role isn't short on a day when it's not needed, even after a move" {
  var book = small_book()
  hold(edit book, harbor, ana, [tuesday])
  book.set_needed(harbor, "Gaffer", monday, false)
  expect gaffer(book) == (:first, :held)
  book.move_job(harbor, [monday + 7, tuesday + 7], monday)
  expect gaffer(book) == (:first, :held)
  book.set_needed(harbor, "Gaffer", monday + 7, true)
  expect gaffer(book) == (:unfilled, :short)
}

test "a role can't be given a day off on a day that the shoot has left" {
  var book = small_book()
  hold(edit book, harbor, ana, [monday])
  book.move_job(harbor, [], monday)
  book.set_needed(harbor, "Gaffer", monday, false)
  book.move_job(harbor, [monday], monday)
  expect gaffer(book) == (:unfilled, :short)
}

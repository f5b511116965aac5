import ./fixtures { ana, ben, confirm, harbor, hold, monday, small_book, tuesday }

fn ready(book: Book, today: Day = monday) -> List<(PersonId, List<Day>)> {
  ready_to_book(book, book.jobs[harbor], today).map(((person, days)) => (person.id, days))
}

test "booking a whole crew never takes two people for one role" {
  var book = small_book()
  hold(edit book, harbor, ana, [monday, tuesday])
  hold(edit book, harbor, ben, [monday])
  expect ready(book) == [(ana, [monday, tuesday])]
  hold(edit book, harbor, ben, [tuesday])
  expect ready(book).is_empty()
  book.act(harbor, ben, [tuesday], :release, monday)
  confirm(edit book, harbor, ben, [monday])
  expect ready(book).is_empty()
}

test "a shoot that's under way books only the days to come, whoever had the others" {
  var book = small_book()
  hold(edit book, harbor, ana, [monday, tuesday])
  expect ready(book, today: tuesday) == [(ana, [tuesday])]
  hold(edit book, harbor, ben, [monday])
  confirm(edit book, harbor, ben, [monday])
  book.act(harbor, ana, [monday], :release, monday)
  expect ready(book, today: tuesday) == [(ana, [tuesday])]
  expect ready(book, today: tuesday + 1).is_empty()
}

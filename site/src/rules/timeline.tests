import ./fixtures { acme, ana, harbor, hold, monday, small_book, thursday, tuesday, wednesday }

const week = Stretch { first: monday, length: 7 }

test "a bar breaks where its rank changes, at a gap, and at the window's edge" {
  var book = small_book()
  hold(edit book, harbor, ana, [monday])
  hold(edit book, acme, ana, [monday, tuesday, wednesday, thursday])
  expect bars(book, ana, week).map(bar => (bar.job, bar.rank, bar.over.days()))
    == [(harbor, 1, [monday]), (acme, 2, [monday]), (acme, 1, [tuesday, wednesday, thursday])]

  book.act(acme, ana, [wednesday], :release, monday)
  later = Stretch { first: tuesday, length: 7 }
  expect bars(book, ana, later).map(bar => bar.over.days()) == [[tuesday], [thursday]]
}

test "shoots that overlap take separate lanes, and a free lane is used again" {
  var book = small_book()
  second = book.add_job("Second", "", [tuesday, wednesday])
  third = book.add_job("Third", "", [wednesday])
  expect strips(book, week).map(strip => (strip.job, strip.lane, strip.over.length))
    == [(harbor, 1, 2), (second, 2, 2), (third, 1, 1)]
}

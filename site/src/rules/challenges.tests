import ./fixtures { acme, ana, ben, harbor, hold, monday, small_book, tuesday }

test "challenges are gathered over their days, and the most urgent comes first" {
  var book = small_book()
  now = Clock.now()
  for job in [harbor, acme] { hold(edit book, job, ana, [tuesday, monday]) }
  for job in [acme, harbor] { hold(edit book, job, ben, [monday]) }
  book.act(acme, ana, [monday, tuesday], :challenge(now + 24h), monday)
  book.act(harbor, ben, [monday], :challenge(now + 4h), monday)

  [sooner, later] = open_challenges(book.diary, monday) else panic("there are two")
  expect (sooner.person, sooner.holder, sooner.challenger) == (ben, acme, harbor)
  expect (later.person, later.days) == (ana, [monday, tuesday])
  expect not sooner.is_overdue(now + 4h - 1s) and sooner.is_overdue(now + 4h)
  expect open_challenges(book.diary, tuesday) == [Challenge { ..later, days: [tuesday] }]
}

import json
import ./book { Book }
import ./fixtures {
  acme, ana, ben, book_for, confirm, harbor, hold, long_before, monday, owe, small_book, tuesday,
}
import ./histories { start }

const ben_into_ana = Merge { from: ben, into: ana }
const ana_into_ben = Merge { from: ana, into: ben }

fn clashes(book: Book, merge: Merge) -> List<(Clash, Day)> { merge.clashes(book.diary, book.fees) }

test "holds on one day only clash if one job has both entries" {
  var book = small_book()
  hold(edit book, harbor, ana, [monday, tuesday])
  hold(edit book, acme, ben, [monday, tuesday])
  expect clashes(book, ben_into_ana) == []
  hold(edit book, acme, ana, [tuesday])
  expect clashes(book, each(ben_into_ana, ana_into_ben)) == [(:same_job(acme), tuesday)]
}

test "a booking clashes with another job's booking, and not with its hold" {
  var book = small_book()
  book_for(edit book, harbor, ana, monday)
  hold(edit book, acme, ben, [monday])
  expect clashes(book, each(ben_into_ana, ana_into_ben)) == []
  confirm(edit book, acme, ben, [monday])
  expect clashes(book, ben_into_ana) == [(:two_bookings(harbor, acme), monday)]
}

test "a challenge clashes with the other entry's booking" {
  var book = small_book()
  moth = book.add_job("", "Moth", [monday], is_outside: true)
  book_for(edit book, harbor, ana, monday)
  for job in [acme, moth] { hold(edit book, job, ben, [monday]) }
  book.act(moth, ben, [monday], :challenge(start), monday)
  expect clashes(book, each(ben_into_ana, ana_into_ben)) == [(:challenge(moth), monday)]
}

test "a fee that's owed clashes with its own shoot's fee for the other entry, and no booking" {
  merge = each(ben_into_ana, ana_into_ben)
  var book = small_book()
  owe(edit book, harbor, ana, monday)
  book_for(edit book, acme, ben, monday)
  expect clashes(book, merge) == []
  book.act(acme, ben, [monday], :release, monday)
  book_for(edit book, harbor, ben, monday)
  expect clashes(book, merge) == []
  book.act(harbor, ben, [monday], :release, monday)
  expect clashes(book, merge) == [(:two_fees(harbor), monday)]
}

test "a merge credits a fee only if its own shoot has booked that person" {
  (job, person) = (each(harbor, acme), each(ben, PersonId(3)))
  var book = small_book()
  _ = book.add_person("Cy", "Grip", 300_00)
  owe(edit book, harbor, ana, monday)
  book_for(edit book, job, person, monday)
  book.merge_people(each(ben_into_ana, ana_into_ben))
  expect book.people.size == 2
  expect book.fees.map(it => it.is_credited) == [job == harbor and person == ben]
}

test "a fee is still owed after a reload, though the other entry has a later one that's credited" {
  var book = small_book()
  for person in [ana, ben] { owe(edit book, harbor, person, monday) }
  book_for(edit book, harbor, ben, monday)
  book.act(harbor, ben, [monday], :release, long_before)
  book.merge_people(each(ben_into_ana, ana_into_ben))
  expect book.people.size == 1
  expect book.fees.map(it => (Int(it.amount), it.is_credited)) == [(450_00, true), (600_00, false)]
  expect json.try_decode<Book>(json.encode(book)) == book
}

test "nobody is merged with themselves, or with someone who isn't in the book" {
  var book = small_book()
  hold(edit book, harbor, ana, [monday])
  before = copy book
  (from, into) = each((ana, ana), (ana, PersonId(9)), (PersonId(9), ana))
  book.merge_people(Merge { from, into })
  expect book == before
}

test "a release that's untold is still news, unless the other entry keeps the shoot's hold" {
  is_other_held = each(false, true)
  var book = small_book()
  hold(edit book, harbor, ben, [monday])
  if is_other_held { hold(edit book, harbor, ana, [monday]) }
  for person in [ana, ben] { book.mark_told(person) }
  book.act(harbor, ben, [monday], :release, monday)
  book.merge_people(each(ben_into_ana, ana_into_ben))
  expect book.people.size == 1
  expect book.untold(monday).map(it => (it.was.tie, it.now.tie))
    == if is_other_held { [] } else { [(:held(1, "Gaffer"), :neither)] }
}

test "someone who was told two things has a call, whichever of them the book comes to say" {
  var book = small_book()
  for job in [acme, harbor] { hold(edit book, job, ana, [monday]) }
  hold(edit book, harbor, ben, [monday])
  for person in [ana, ben] { book.mark_told(person) }
  book.act(harbor, ben, [monday], :release, monday)
  book.merge_people(ben_into_ana)
  expect book.untold(monday).map(it => it.now.tie) == [:held(2, "Gaffer")]
  book.act(acme, ana, [monday], :release, monday)
  book.drop_old_news(monday)
  expect book.untold(monday).map(it => it.now.tie) == [:held(1, "Gaffer")]
  expect book.untold(tuesday) == []
}

test "a hold of ours that drops back in a merge is news" {
  var book = small_book()
  hold(edit book, harbor, ana, [monday])
  book.mark_told(ana)
  book_for(edit book, acme, ben, monday)
  book.merge_people(ben_into_ana)
  expect book.untold(monday).map(it => (it.was.tie, it.now.tie))
    == [(:held(1, "Gaffer"), :held(2, "Gaffer"))]
}

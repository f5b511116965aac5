// Merges of entries that are wanted on the same day, and merges that another tab gets in the way
// of.
import test_tabs { BrowserTab, css, open_tab, wait }
import ./helpers/cast {
  ana, ana_option, blue_door, harbor, night_market, noor_option, redwing, tess, tess_option,
}
import ./helpers/doing { ask_to_merge, click_each, pick_to_merge }
import ./helpers/other_tab { in_another_tab, put_book }
import ./helpers/reading { holds_on, question, said_to, saved_book }
import ./rules/basics { JobId, PersonId }
import ./rules/book { Book }
import ./rules/fixtures { confirm, hold, monday }
import ./rules/histories { start }
import ./sample

with test_tabs

const double = PersonId(9)

// The sample, with a ninth entry called Double.
fn open_with(prepare: fn(edit Book)) -> BrowserTab {
  var book = sample.book(monday, start)
  _ = book.add_person("Double", "Gaffer", 600_00)
  prepare(edit book)
  tab = open_tab("/")
  put_book(tab, book)
  tab
}

fn book_for(edit book: Book, job: JobId, person: PersonId, day: Int) {
  hold(edit book, job, person, [monday + day - 1])
  confirm(edit book, job, person, [monday + day - 1])
}

fn owe(edit book: Book, person: PersonId, day: Int) {
  book_for(edit book, harbor, person, day)
  book.act(harbor, person, [monday + day - 1], :release, monday)
}

// Tries to merge Double, and returns why that's refused.
fn refusal(tab: BrowserTab, into: Str) -> Text {
  before = saved_book(tab)
  pick_to_merge(tab, "Double", into)
  tab.click("Merge")
  expect tab.count(css("dialog")) == 1 and saved_book(tab) == before
  tab.texts(css(".problem"))[0].strip_prefix("These two can't be merged. ") else panic("it says so")
}

test "a merge that would book someone twice is refused, even for a day that's over" {
  open_with(it => {
    job = it.add_job("", "Moth", [monday + 2, monday + 3], is_outside: true)
    for day in [3, 4] { book_for(edit it, job, double, day) }
  }).close()

  wait(each(0, 30) * 24h)
  expect refusal(open_tab("/"), ana_option)
    == "One is booked by Harbor Lights and the other by Moth for Mar 3–4, and nobody can be booked twice on one day."
}

test "a refusal gives all that's in the way, with the soonest first" {
  tab = open_with(it => {
    for person in [double, ana] { owe(edit it, person, 5) }
    hold(edit it, redwing, double, [monday + 1])
    for job in [blue_door, night_market] { hold(edit it, job, double, [monday + 7]) }
    it.act(night_market, double, [monday + 7], :challenge(start), monday)
    book_for(edit it, it.add_job("", "Moth", [monday + 7], is_outside: true), ana, 8)
  })

  expect refusal(tab, ana_option)
    == "Redwing has both entries for Mar 2, and no job can be in one person's line twice. "
      + "Harbor Lights owes each entry a fee for Mar 5, and can't owe one person two for a day. "
      + "Night Market's challenge for Mar 8 has to be settled first, since the other entry has a booking or a challenge then."
}

test "two fees for one day are refused, since neither may be dropped" {
  tab = open_with(it => {
    for person in [double, tess] { owe(edit it, person, 3) }
  })

  expect refusal(tab, tess_option)
    == "Harbor Lights owes each entry a fee for Mar 3, and can't owe one person two for a day."
}

test "the question and the log list the holds that drop back, and ours make a call" {
  tab = open_with(it => {
    book_for(edit it, blue_door, double, 8)
    hold(edit it, blue_door, double, [monday + 8])
  })

  drops: List<Text> = [
    "Night Market drops to 2nd hold on Tess Lindqvist, Mar 8.",
    "Blue Door drops to 2nd hold on Tess Lindqvist, Mar 9.",
  ]

  expect ask_to_merge(tab, "Double", tess_option).ends_with("go across. {drops.join(" ")}")
  tab.click("Merge them")
  expect saved_book(tab).log[0].details[1..] == drops
  tab.click("Board")
  expect holds_on(tab, "Tess Lindqvist").sorted() == [
    "Blue Door: 2nd hold, Mar 9", "Blue Door: booking, Mar 8", "Night Market: 1st hold, Mar 9",
    "Night Market: 2nd hold, Mar 8", "Parallax: 1st hold, Mar 10–12",
  ]

  expect said_to(tab, "Tess Lindqvist")
    == "Here's the latest on Night Market. We now have second hold on you as Gaffer for Mar 8."
}

test "a merge needs someone else to keep" {
  tab = open_tab("/crew")
  click_each(tab, ["Edit Ana Okafor", "Merge into…", "Merge"])
  expect tab.is_visible("Choose the entry to keep.")
  var book = Book()
  _ = book.add_person("Io Park", "Editor", 500_00)
  put_book(tab, book)
  click_each(tab, ["Cancel", "Edit Io Park"])
  expect tab.is_visible("Remove") and not tab.is_visible("Merge into…")
}

test "a merge says why if another tab has removed either entry, and changes nothing" {
  set_time_limit(120s)
  (is_kept_one, is_asking) = (each(false, true), each(false, true))
  tab = open_with(_ => {})
  if is_kept_one {
    pick_to_merge(tab, "Noor Haddad", "Double · Gaffer")
  } else {
    pick_to_merge(tab, "Double", noor_option)
  }

  if is_asking { tab.click("Merge") }
  theirs = in_another_tab(tab, it => it.remove_person(double, monday), is_heard: each(false, true))
  if not is_asking { tab.click("Merge") }
  if tab.is_visible("Merge them") { tab.click("Merge them") }
  which = if is_kept_one { "to keep" } else { "that you were editing" }
  expect tab.texts(css(".problem")) == ["The entry {which} is no longer in the book."]
  expect saved_book(tab) == theirs
}

test "two tabs that merge a pair in opposite directions keep one of them" {
  first = open_with(it => owe(edit it, double, 3))
  second = open_tab("/")
  _ = ask_to_merge(first, "Double", tess_option)
  _ = ask_to_merge(second, "Tess Lindqvist", "Double · Gaffer")
  first.click("Merge them")
  merged = saved_book(first)
  second.click("Merge them")
  expect saved_book(second) == merged and merged.book.people.size == 8
  expect second.has_text(css(".toasts"), "That wasn't done. The entry to keep is no longer")
}

test "a merge asks again if another tab has changed what would go across" {
  tab = open_with(_ => {})
  _ = ask_to_merge(tab, "Double", tess_option)
  theirs = in_another_tab(tab, it => owe(edit it, double, 3), is_heard: each(false, true))
  tab.click("Merge them")
  expect saved_book(tab) == theirs
  expect question(tab).contains("The book has changed") and question(tab).contains(" $300.00 in")
  wait(1s)
  tab.click("Merge them")
  expect saved_book(tab).book.fees.map(it => it.spot.person) == [tess]
}

test "a yes doesn't go ahead if another tab has made a clash" {
  tab = open_with(_ => {})
  _ = ask_to_merge(tab, "Double", noor_option)
  theirs = in_another_tab(
    tab,
    it => hold(edit it, harbor, double, [monday + 4]),
    is_heard: each(false, true),
  )
  tab.click("Merge them")
  expect saved_book(tab) == theirs
  expect tab.has_text(css(".problem"), "Harbor Lights has both entries for Mar 5")
}

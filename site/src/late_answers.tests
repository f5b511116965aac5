// A yes to a question about something that has gone since it was asked.
import json
import test_tabs { BrowserTab, css, open_tab }
import ./helpers/cast { harbor, priya }
import ./helpers/doing {
  add_person, ask_to_merge, click_each, move_harbor, on_job, release_rosa, tell,
}
import ./helpers/reading { callees, fees_listed, holds_on, question, saved_book }
import ./rules/basics { Day }
import ./rules/book { Book }
import ./rules/fixtures { confirm, hold, monday }
import ./rules/merge { Merge }

with test_tabs

const nothing_canceled = "Nothing was canceled, since that booking is no longer in the book."

fn ask_to_cancel_priya() -> BrowserTab {
  tab = open_tab("/")
  add_person(tab, "P. Raman", "First AD", "1200")
  on_job(tab, "Harbor Lights", ["Hold on Priya Raman", "Release"])
  tab
}

fn expect_nothing_canceled(tab: BrowserTab) {
  theirs = saved_book(tab)
  tab.click("Cancel booking")
  expect tab.has_text(css(".toasts"), nothing_canceled) and saved_book(tab) == theirs
}

test "canceling says that it did nothing if another tab has merged that person" {
  set_time_limit(120s)
  (first, second) = (ask_to_cancel_priya(), open_tab("/"))
  _ = ask_to_merge(second, "Priya Raman", "P. Raman · First AD")
  second.click("Merge them")
  expect_nothing_canceled(first)
  first.visit("/")
  expect holds_on(first, "P. Raman").has("Harbor Lights: booking, Mar 3–5")
  expect saved_book(first).book.fees == []
}

test "canceling says that it did nothing if another tab has moved the shoot" {
  set_time_limit(120s)
  (first, second) = (ask_to_cancel_priya(), open_tab("/"))
  move_harbor(second)
  expect_nothing_canceled(first)
  first.visit("/")
  first.click("Next week")
  expect holds_on(first, "Priya Raman").has("Harbor Lights: 1st hold, Mar 15–17")
  expect fees_listed(first).last() == "$3,450.00 in all"
}

const march_3: Day = monday + 2

// Another tab makes a change, which this one may miss. The yes has to leave that book as it is.
fn say_yes_after(tab: BrowserTab, yes: Str, is_heard: Bool, make_change: fn(edit Book)) {
  var theirs = saved_book(tab)
  make_change(edit theirs.book)
  tab.store(:local, "book", json.encode(theirs), is_heard: is_heard)
  tab.click(yes)
  expect saved_book(tab) == theirs and tab.count(css("dialog:not(.modal)")) == 0
}

type Loss = merged | moved | moved_and_back | canceled | held_again | other_day_booked | new_book

// Each of these does away with Harbor Lights' booking of Priya for March 3 and 4.
fn Loss.happen(self, edit book: Book) {
  days = copy book.jobs[harbor].days
  match self {
    :merged => book.merge_people(Merge { from: priya, into: book.add_person("P.", "Grip", 1) })
    :moved | :moved_and_back => book.move_job(harbor, [monday + 14], monday)
    :canceled | :held_again | :other_day_booked =>
      book.act(harbor, priya, days[..2], :release, monday)
    :new_book => book = Book()
  }

  if self is :moved_and_back { book.move_job(harbor, days, monday) }
  if self is :held_again { hold(edit book, harbor, priya, days) }
  if self is :other_day_booked { confirm(edit book, harbor, priya, days) }
}

test "however a booking has gone, a yes lets nothing else go in its place, and says so" {
  set_time_limit(120s)
  tab = open_tab("/")
  tab.click("Harbor Lights books")

  // She's only held on March 5.
  var saved = saved_book(tab)
  saved.book.act(harbor, priya, [march_3 + 2], :release, monday)
  hold(edit saved.book, harbor, priya, [march_3 + 2], role: "First AD")
  tab.store(:local, "book", json.encode(saved))
  on_job(tab, "Harbor Lights", ["Hold on Priya Raman", "Release"])
  expect tab.has_text(css("dialog:not(.modal)"), "It's for Mar 3–4.")
  loss = each(Loss.all)
  say_yes_after(tab, "Cancel booking", each(true, false), it => loss.happen(edit it))
  expect tab.has_text(css(".toasts"), nothing_canceled)
}

table Question | steps: List<Text>                               | yes: Str                      | answer: Str {
  cancel       | ["Shoots", "Harbor Lights", "Hold on Ana Okafor", "Release"] | "Cancel booking" | "Nothing was canceled"
  book         | ["Shoots", "Harbor Lights", "Book first holds"] | "Book them"                   | "has no first holds left to book"
  tell         | ["Told everyone"]                               | "Mark them told"              | "Nobody was marked told"
}

test "no yes is met with silence when there's nothing left for it to do" {
  set_time_limit(120s)
  (question, tab) = (each(Question.all), open_tab("/"))
  release_rosa(tab)
  _ = callees(tab)
  click_each(tab, question.steps)
  say_yes_after(tab, question.yes, each(true, false), it => it = Book())
  expect tab.has_text(css(".toasts"), question.answer)
}

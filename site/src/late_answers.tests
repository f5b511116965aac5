// A yes to a question about something that has gone since it was asked.
import test_tabs { BrowserTab, css, open_tab }
import ./helpers/cast { harbor, priya }
import ./helpers/doing {
  add_person, ask_to_merge, click_each, move_harbor, on_job, release_rosa, tell,
}
import ./helpers/other_tab { in_another_tab }
import ./helpers/reading { callees, fees_listed, holds_on, saved_book }
import ./rules/basics { Day }
import ./rules/book { Book }
import ./rules/fixtures { confirm, hold, monday }
import ./rules/merge { Merge }

with test_tabs

const nothing_canceled = "Nothing was canceled, since that booking is no longer in the book."

fn ask_to_cancel_priya() -> BrowserTab {
  tab = open_tab("/")
  add_person(tab, "P. Raman", "First AD", "1200")
  on_job(tab, "Harbor Lights", ["Hold on Priya Raman", "Release"])
  tab
}

// The yes has to close the question, say this, and leave the book as another tab saved it.
fn expect_yes_to_do_nothing(tab: BrowserTab, yes: Str, answer: Str) {
  theirs = saved_book(tab)
  tab.click(yes)
  expect saved_book(tab) == theirs and tab.count(css("dialog:not(.modal)")) == 0
  expect tab.has_text(css(".toasts"), answer)
}

test "canceling says that it did nothing if another tab has merged that person" {
  set_time_limit(120s)
  (first, second) = (ask_to_cancel_priya(), open_tab("/"))
  _ = ask_to_merge(second, "Priya Raman", "P. Raman · First AD")
  second.click("Merge them")
  expect_yes_to_do_nothing(first, "Cancel booking", nothing_canceled)
  first.visit("/")
  expect holds_on(first, "P. Raman").has("Harbor Lights: booking, Mar 3–5")
  expect saved_book(first).book.fees == []
}

test "canceling says that it did nothing if another tab has moved the shoot" {
  set_time_limit(120s)
  (first, second) = (ask_to_cancel_priya(), open_tab("/"))
  move_harbor(second)
  expect_yes_to_do_nothing(first, "Cancel booking", nothing_canceled)
  first.visit("/")
  first.click("Next week")
  expect holds_on(first, "Priya Raman").has("Harbor Lights: 1st hold, Mar 15–17")
  expect fees_listed(first).last() == "$3,450.00 in all"
}

const march_3: Day = monday + 2

type Loss = merged | moved | moved_and_back | canceled | held_again | other_day_booked | new_book

// Each of these does away with Harbor Lights' booking of Priya for March 3 and 4.
fn Loss.happen(self, edit book: Book) {
  days = copy book.jobs[harbor].days
  match self {
    :merged => book.merge_people(Merge { from: priya, into: book.add_person("P.", "Grip", 1) })
    :moved | :moved_and_back => book.move_job(harbor, [monday + 14], monday)
    :canceled | :held_again | :other_day_booked =>
      book.act(harbor, priya, days[..2], :release, monday)
    :new_book => book = Book()
  }

  if self is :moved_and_back { book.move_job(harbor, days, monday) }
  if self is :held_again { hold(edit book, harbor, priya, days) }
  if self is :other_day_booked { confirm(edit book, harbor, priya, days) }
}

test "however a booking has gone, a yes lets nothing else go in its place, and says so" {
  set_time_limit(120s)
  tab = open_tab("/")
  tab.click("Harbor Lights books")

  // She's only held on March 5.
  in_another_tab(tab, it => {
    it.act(harbor, priya, [march_3 + 2], :release, monday)
    hold(edit it, harbor, priya, [march_3 + 2], role: "First AD")
  })

  on_job(tab, "Harbor Lights", ["Hold on Priya Raman", "Release"])
  expect tab.has_text(css("dialog:not(.modal)"), "It's for Mar 3–4.")
  loss = each(Loss.all)
  in_another_tab(tab, it => loss.happen(edit it), is_heard: each(true, false))
  expect_yes_to_do_nothing(tab, "Cancel booking", nothing_canceled)
}

table Question | steps: List<Text>                               | yes: Str                      | answer: Str {
  cancel       | ["Shoots", "Harbor Lights", "Hold on Ana Okafor", "Release"] | "Cancel booking" | "Nothing was canceled"
  book         | ["Shoots", "Harbor Lights", "Book first holds"] | "Book them"                   | "has no first holds left to book"
  tell         | ["Told everyone"]                               | "Mark them told"              | "Nobody was marked told"
}

test "no yes is met with silence when there's nothing left for it to do" {
  set_time_limit(120s)
  (asked, tab) = (each(Question.all), open_tab("/"))
  release_rosa(tab)
  _ = callees(tab)
  click_each(tab, asked.steps)
  in_another_tab(tab, it => it = Book(), is_heard: each(true, false))
  expect_yes_to_do_nothing(tab, asked.yes, asked.answer)
}

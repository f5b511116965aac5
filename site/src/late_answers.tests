// A yes to a question about something that has gone since it was asked.
import test_tabs { BrowserTab, css, open_tab }
import ./calls { move_harbor, on_job }
import ./merging { add_entry, ask }
import ./reading { fees_listed, holds_on, saved_book }

with test_tabs

const nothing_canceled = "Nothing was canceled, since that booking is no longer in the book."

fn ask_to_cancel_priya() -> BrowserTab {
  tab = open_tab("/")
  add_entry(tab, "P. Raman", "First AD", "1200")
  on_job(tab, "Harbor Lights", ["Hold on Priya Raman", "Release"])
  tab
}

fn expect_nothing_canceled(tab: BrowserTab) {
  theirs = saved_book(tab)
  tab.click("Cancel booking")
  expect tab.has_text(css(".toasts"), nothing_canceled) and saved_book(tab) == theirs
}

test "canceling says that it did nothing if another tab has merged that person" {
  set_time_limit(120s)
  (first, second) = (ask_to_cancel_priya(), open_tab("/"))
  _ = ask(second, "Priya Raman", "P. Raman · First AD")
  second.click("Merge them")
  expect_nothing_canceled(first)
  first.visit("/")
  expect holds_on(first, "P. Raman").has("Harbor Lights: booking, Mar 3–5")
  expect saved_book(first).book.fees == []
}

test "canceling says that it did nothing if another tab has moved the shoot" {
  set_time_limit(120s)
  (first, second) = (ask_to_cancel_priya(), open_tab("/"))
  move_harbor(second)
  expect_nothing_canceled(first)
  first.visit("/")
  first.click("Next week")
  expect holds_on(first, "Priya Raman").has("Harbor Lights: 1st hold, Mar 15–17")
  expect fees_listed(first).last() == "$3,450.00 in all"
}

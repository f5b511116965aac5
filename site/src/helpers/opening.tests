// Ways for the page tests to open a tab at another time, or on another book. Their clock starts at
// 9:00 on Monday, March 1, 2027.
import test_tabs { BrowserTab, open_blank_tab, open_tab, wait }
import ../rules/book { Book }
import ../rules/fixtures { monday }
import ../rules/histories { start }
import ../sample
import ./other_tab { put_book }

// It's 11 at night there, while the date in UTC has 15 hours to go.
pub fn open_an_hour_before_midnight() -> BrowserTab {
  tab = open_blank_tab()
  tab.set_time_zone("Pacific/Kiritimati")
  tab.visit("/")
  tab
}

// Four seconds before midnight, the page looks at the clock. It won't again for another ten.
pub fn open_just_before_midnight(address: Str) -> BrowserTab {
  tab = open_an_hour_before_midnight()
  wait(60m - 4s)
  tab.visit(address)
  tab
}

// The sample is saved on March 1, and opened again at this address some days later.
pub fn open_days_later(days: Int, address: Str) -> BrowserTab {
  first = open_tab("/")
  first.click("Harbor Lights books")
  first.close()
  wait(days * 24h)
  open_tab(address)
}

// The sample, with a ninth entry called Double.
pub fn open_with_double(prepare: fn(edit Book)) -> BrowserTab {
  var book = sample.book(monday, start)
  _ = book.add_person("Double", "Gaffer", 600_00)
  prepare(edit book)
  tab = open_tab("/")
  put_book(tab, book)
  tab
}

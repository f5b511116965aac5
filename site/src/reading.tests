// Ways for the page tests to read the screen. Their clock starts at 9:00 on Monday, March 1, 2027.
import json
import test_tabs { BrowserTab, css, open_blank_tab, open_tab, wait }
import ./store { Saved }

// It's 11 at night there, while the date in UTC has 15 hours to go.
pub fn open_an_hour_before_midnight() -> BrowserTab {
  tab = open_blank_tab()
  tab.set_time_zone("Pacific/Kiritimati")
  tab.visit("/")
  tab
}

// The sample is saved on March 1, and opened again at this address some days later.
pub fn open_days_later(days: Int, address: Str) -> BrowserTab {
  first = open_tab("/")
  first.click("Harbor Lights books")
  first.close()
  wait(days * 24h)
  open_tab(address)
}

// What each bar in a person's row on the board says, without the person's name.
pub fn holds_on(tab: BrowserTab, name: Str) -> List<Text> {
  bars = `.chart-row[aria-label="` + name + `"] .hold`

  // The row's first child is its background.
  List.filled_by(tab.count(css(bars)), i => {
    label = tab.attribute(css("{bars}:nth-child({i + 2})"), "aria-label") else ""
    label.replace(" on {name}", "")
  })
}

// Goes to Fees, and reads each fee's day and amount, with the newest first, and then their sum.
pub fn fees_listed(tab: BrowserTab) -> List<Text> {
  tab.click("Fees")
  rows = tab.texts(css("tbody tr > *")).chunks(5).map(row => "{row[2]}: {row[4]}")
  rows + tab.texts(css(".figure"))
}

pub fn saved_book(tab: BrowserTab) -> Saved {
  text = tab.stored(:local, "book") else panic("the page has saved a change")
  json.try_decode<Saved>(text) else panic("the page can read what it saved")
}

// Four seconds before midnight, the page looks at the clock. It won't again for another ten.
pub fn open_just_before_midnight(address: Str) -> BrowserTab {
  tab = open_an_hour_before_midnight()
  wait(60m - 4s)
  tab.visit(address)
  tab
}

// On March 11, Parallax, Field Notes and Moth are in line for Ana, in that order.
pub fn open_with_three_in_line() -> BrowserTab {
  tab = open_tab("/")
  tab.click("Hold Ana Okafor on Mar 14")
  tab.type("Company", "Moth")
  for target in ["Mar 11", "Mar 14", "Place hold"] { tab.click(target) }
  tab
}

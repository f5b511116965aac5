// Ways for the page tests to read the screen, and what's saved.
import json
import test_tabs { BrowserTab, css }
import ../store { Saved }

// What each bar in a person's row on the board says, without the person's name.
pub fn holds_on(tab: BrowserTab, name: Str) -> List<Text> {
  bars = `.chart-row[aria-label="` + name + `"] .hold`

  // The row's first child is its background.
  List.filled_by(tab.count(css(bars)), i => {
    label = tab.attribute(css("{bars}:nth-child({i + 2})"), "aria-label") else ""
    label.replace(" on {name}", "")
  })
}

// Goes to Fees, and reads each fee's day and amount, with the newest first, and then their sum.
pub fn fees_listed(tab: BrowserTab) -> List<Text> {
  tab.click("Fees")
  rows = tab.texts(css("tbody tr > *")).chunks(5).map(row => "{row[2]}: {row[4]}")
  rows + tab.texts(css(".figure"))
}

// Goes to Fees, and reads whose each fee is and its amount.
pub fn fees_by_name(tab: BrowserTab) -> List<Text> {
  tab.click("Fees")
  tab.texts(css("tbody tr > *")).chunks(5).map(row => "{row[0]}: {row[4]}")
}

// Goes to Calls, and reads each one's first name in order.
pub fn callees(tab: BrowserTab) -> List<Text> {
  tab.click(css(`nav a[href="/calls"]`))
  names = tab.texts(css(".call h2")).map(name => Text(name.cut(' ').0))
  expect tab.texts(css("nav .badge")) == if names.is_empty() { [] } else { ["{names.size}"] }
  expect tab.is_visible("Everyone is up to date.") == names.is_empty()
  names
}

// The message for this person, after its greeting.
pub fn said_to(tab: BrowserTab, name: Str) -> Text {
  tab.click(css(`nav a[href="/calls"]`))
  shown = tab.texts(css(`.call[aria-label="` + name + `"] .message`)).join("")
  shown.replace("\u{202f}", " ").strip_prefix("Hi {name}, ") else panic("it greets them")
}

// What the question that's open says.
pub fn question(tab: BrowserTab) -> Text {
  tab.texts(css("dialog:not(.modal) :is(h2, p)")).join(" ")
}

// A person's role, contact, rate, and days booked and held.
pub fn in_register(tab: BrowserTab, name: Str) -> List<Text> {
  tab.click("Crew")
  row = tab.texts(css("tbody b")).find(name) else panic("they're in the register")
  tab.texts(css("tbody tr:nth-child({row + 1}) > *"))[1..6]
}

pub fn saved_book(tab: BrowserTab) -> Saved {
  text = tab.stored(:local, "book") else panic("the page has saved a change")
  json.try_decode<Saved>(text) else panic("the page can read what it saved")
}

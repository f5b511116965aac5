// A job's dates and the board's heading give the year, unless all their days are in this one.
import test_tabs { css, open_blank_tab, open_tab, wait }
import time { Date }
import ./helpers/doing { click_each }
import ./helpers/opening { open_days_later }
import ./helpers/other_tab { put_book }
import ./rules/basics { Day }
import ./rules/book { Book }

with test_tabs

test "last year's shoot doesn't look like next week's" {
  // It's February 28, 2028.
  tab = open_days_later(364, "/")
  expect tab.texts(css("h1")) == ["Feb 28 – Mar 12"]
  tab.click("Shoots")
  expect tab.is_visible("Tern Line Ferries · Mar 3–5, 2027")
  tab.click("Harbor Lights")
  expect tab.texts(css("hgroup > *")) == ["Harbor Lights", "Tern Line Ferries · Mar 3–5, 2027"]
}

fn day(text: Str) -> Day { (Date.parse(text) else panic("a valid date")).day_number() }

// It's March 1, 2027.
table When    | days: List<Text>                           | shown: Str {
  this_year   | ["2027-01-01", "2027-12-31"]               | "Jan 1, Dec 31"
  last_year   | ["2026-12-31"]                             | "Dec 31, 2026"
  next_year   | ["2028-01-01", "2028-01-02", "2028-03-03"] | "Jan 1–2, Mar 3, 2028"
  new_year    | ["2027-12-31", "2028-01-01"]               | "Dec 31, 2027 – Jan 1, 2028"
  a_year_each | ["2026-03-03", "2027-03-03", "2027-03-04"] | "Mar 3, 2026; Mar 3–4, 2027"
}

test "every list and heading gives a job's dates in the same way" {
  set_time_limit(120s)
  (when, is_outside) = (each(When.all), each(false, true))
  var book = Book()
  _ = book.add_person("Io Park", "Editor", 500_00)
  _ = book.add_job("Pilot", "Pilot", when.days.map(it => day(it)), is_outside: is_outside)
  tab = open_tab("/shoots")
  put_book(tab, book)
  about = "Pilot · {when.shown}"
  expect tab.is_visible(about)
  tab.click("Pilot")
  expect tab.texts(css("hgroup p")) == [about]
  tab.click("Move")
  expect tab.texts(css(".modal hgroup p")) == [about]
  if when is :last_year { return }
  click_each(tab, ["Cancel", "Call off"])
  expect tab.texts(css(".modal hgroup p")) == [about]
  click_each(tab, ["Keep it", "Board", "Add hold"])
  expect tab.texts(css("label:first-child option"))[0] == "Pilot, {when.shown}"
}

test "the board's heading gives both years across New Year, and the year beyond it" {
  // It's December 18, 2027.
  tab = open_days_later(292, "/")
  for heading in ["Dec 18–31", "Dec 25, 2027 – Jan 7, 2028", "Jan 1–14, 2028"] {
    expect tab.texts(css("h1")) == [heading]
    tab.click("Next week")
  }

  // Two weeks on, the same stretches are seen from the other side.
  tab.close()
  wait(14 * 24h)
  later = open_tab("/")
  for heading in ["Jan 1–14", "Dec 25, 2027 – Jan 7, 2028", "Dec 18–31, 2027"] {
    expect later.texts(css("h1")) == [heading]
    later.click("Previous week")
  }
}

test "where the day comes first, the year follows with no comma" {
  open_days_later(364, "/").close()
  tab = open_blank_tab()
  tab.set_language("en-GB")
  tab.visit("/shoots/1")
  expect tab.texts(css("hgroup p")) == ["Tern Line Ferries · 3–5 Mar 2027"]
}

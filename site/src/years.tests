// A job's dates and the board's heading give the year, unless all their days are in this one.
import test_tabs { css }
import ./reading { open_days_later }

with test_tabs

test "last year's shoot doesn't look like next week's" {
  // It's February 28, 2028.
  tab = open_days_later(364, "/")
  expect tab.texts(css("h1")) == ["Feb 28 – Mar 12"]
  tab.click("Shoots")
  expect tab.is_visible("Tern Line Ferries · Mar 3–5, 2027")
  tab.click("Harbor Lights")
  expect tab.texts(css("hgroup > *")) == ["Harbor Lights", "Tern Line Ferries · Mar 3–5, 2027"]
}

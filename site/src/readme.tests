// README.md's example, which has to run as shown on any date.
import test_tabs { css, open_tab, wait }
import ./helpers/cast { harbor_news }
import ./helpers/doing { click_each, tell }
import ./helpers/reading { callees, said_to }

with test_tabs

// It's March 1, 2027, or else the shoot crosses the end of a month, New Year or a leap day.
table Visit | days_later: Int | first_day: Str | new_day: Str {
  march     | 0               | "Mar 3"        | "Mar 6"
  month_end | 27              | "Mar 30"       | "Apr 2"
  new_year  | 303             | "Dec 31"       | "Jan 3, 2028"
  leap_day  | 362             | "Feb 28"       | "Mar 2"
}

test "the README's move shows the same places, fees and calls on any date" {
  set_time_limit(120s)
  visit = each(Visit.all)

  // A wait that comes before the first tab is counted twice.
  open_tab("/").close()
  wait(visit.days_later * 24h)
  tab = open_tab("/")
  click_each(tab, ["Shoots", "Harbor Lights"])
  expect tab.is_visible("4 of 6 roles secure")

  click_each(tab, ["Move", css(".starts > :nth-child(4)")])
  expect tab.texts(css(".preview tbody tr > :first-child")).map(it => Text(it.cut(' ').0))
    == ["Ana", "Priya", "Marco", "Kofi", "Rosa"]
  expect tab.texts(css(".joins")).map(it => Text(it.cut(' ').0))
    == ["1st", "1st", "2nd", "1st", "2nd"]
  promoted = tab.texts(css(".preview tr")).filter(it => it.contains("Redwing moves up to 1st hold"))
  expect promoted.map(it => Text(it.cut(' ').0)) == ["Ana", "Kofi"]
  expect tab.texts(css(".preview .meter small"))[1] == "3 of 6 roles secure"
  expect tab.texts(css(".fee")) == ["$700.00", "$450.00"]
  expect tab.texts(css(".preview .figure")) == ["$1,150.00"]

  tab.click("Move to these days")
  expect callees(tab) == ["Ana", "Kofi", "Marco", "Priya", "Rosa"]
  expect said_to(tab, "Ana Okafor")
    == "{harbor_news} We've canceled your booking for {visit.first_day}. "
      + "We now have first hold on you as Cinematographer for {visit.new_day}. "
      + "We owe you a cancellation fee of $700.00 for {visit.first_day}."
  tell(tab, "Ana Okafor")
  click_each(tab, ["Told everyone", "Mark them told"])
  expect callees(tab) == []
}

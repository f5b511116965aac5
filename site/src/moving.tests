import test_tabs { BrowserTab, css, open_tab, wait }
import ./helpers/doing { click_each }
import ./helpers/reading { holds_on }

with test_tabs

// Harbor Lights is on March 3 to 5, and this picks March 4 to 6.
fn slip_harbor_by_a_day() -> BrowserTab {
  tab = open_tab("/shoots/1")
  tab.click("Move")
  expect tab.is_disabled("Move to these days")
  tab.click("Mar 3")
  tab.click("Mar 6")
  tab
}

test "the preview lists the places lost and gained, and the fees" {
  tab = slip_harbor_by_a_day()

  // The rows are Ana, Priya, Marco, Kofi and Rosa. Noor's only day is kept.
  expect tab.texts(css(".loses"))
    == ["Booking", "Booking", "2nd hold", "1st hold", "1st hold"].map(it => "{it}, Mar 3")
  expect tab.texts(css(".joins"))
    == ["1st", "1st", "2nd", "1st", "2nd"].map(it => "{it} hold, Mar 6")
  expect tab.texts(css(".promoted"))
    == ["Redwing moves up to 1st hold", "Redwing moves up to 1st hold"]
  expect tab.texts(css(".taken")) == ["Booked elsewhere on Mar 6"]
  expect tab.texts(css(".fee")) == ["$700.00", "$450.00"]
  expect tab.texts(css(".preview .figure")) == ["$1,150.00"]
  expect tab.texts(css(".preview .meter small")) == ["4 of 6 roles secure", "3 of 6 roles secure"]
  expect tab.is_visible("Every place and booking on Mar 4–5 is kept.")

  // Rosa is behind a booking on March 6, but she's held.
  expect tab.count(css(".gaps")) == 0
  tab.click("Cancel")
  expect tab.is_disabled("Undo")
}

test "the move does what its preview said" {
  tab = slip_harbor_by_a_day()
  tab.click("Move to these days")
  expect tab.texts(css(".figure")) == ["$4,600.00", "$2,300.00", "$1,150.00"]
  expect tab.is_visible("3 of 6 roles secure")
  tab.click("Board")
  expect holds_on(tab, "Ana Okafor")[..4] == [
    "Redwing: 1st hold, Mar 2–3",
    "Harbor Lights: booking, Mar 4–5",
    "Redwing: 2nd hold, Mar 4",
    "Harbor Lights: 1st hold, Mar 6",
  ]
}

test "a shoot that's called off keeps its fees, and can be given new days" {
  tab = open_tab("/shoots/1")
  tab.click("Call off")
  expect tab.texts(css(".preview .figure")) == ["$3,450.00"]
  tab.click("Call off and release everyone")
  expect tab.is_visible("Tern Line Ferries · Called off")
  tab.click("Move")
  tab.click("Previous month")
  expect tab.is_disabled("Feb 28")
  for _ in 0..2 { tab.click("Next month") }
  tab.click("Apr 1")
  tab.click("Move to these days")
  expect tab.texts(css(".figure")) == ["$0.00", "$0.00", "$3,450.00"]
  expect tab.is_visible("0 of 6 roles secure")

  // Night Market has Jonas booked for 7 and 8 days from now, and has canceled nobody.
  tab.visit("/shoots/2")
  expect tab.texts(css(".figure")) == ["$2,500.00", "$625.00", "$0.00"]
}

test "calling off a shoot that's under way doesn't cancel the days that were worked" {
  tab = slip_harbor_by_a_day()
  tab.click("Move to these days")
  tab.close()
  wait(4 * 24h)
  later = open_tab("/shoots/1")
  later.click("Hold on Ana Okafor")
  expect not later.is_checked("Thu, Mar 4") and later.is_checked("Fri, Mar 5")
  later.click("Close")
  later.click("Call off")
  later.click("Call off and release everyone")
  expect later.texts(css(".figure")) == ["$2,300.00", "$0.00", "$3,450.00"]

  // Ana's only booking is over now, which leaves her holds on March 10 to 13.
  later.click("Crew")
  expect later.texts(css("tbody tr:first-child > *"))[4..6] == ["0", "4"]
}

test "each start date shows its forecast, and picking one slides the whole shoot" {
  tab = open_tab("/shoots/1")
  tab.click("Move")
  expect tab.is_visible("Start Mar 3: 4 of 6 secure, $0.00 in fees")
  expect tab.is_visible("Start Mar 4: 3 of 6 secure, $1,150.00 in fees")
  tab.click("Start Mar 15: 6 of 6 secure, $3,450.00 in fees")
  expect tab.count(css(".starts [aria-pressed=true] [data-standing=first]")) == 6
  tab.click("Move to these days")
  tab.click("Board")
  tab.click("Next week")
  expect holds_on(tab, "Noor Haddad") == ["Harbor Lights: 1st hold, Mar 17"]
}

test "the calendar follows a start date into its month" {
  tab = open_tab("/shoots/1")
  tab.click("Move")
  tab.click("Next month")
  tab.click("Start Mar 15: 6 of 6 secure, $3,450.00 in fees")
  expect tab.texts(css(".month b")) == ["March 2027"]

  // The week starts on Sunday, and March 1 is a Monday.
  expect tab.texts(css(".picker .grid > small"))[0] == "Sun"
  expect tab.attribute(css(".picker .grid > :nth-child(9)"), "aria-label") == "Mar 1"
}

// Harbor Lights needs its drone pilot, Noor, only on the last of its three days.
fn pick_for_harbor(days: [Text]) -> BrowserTab {
  tab = open_tab("/shoots/1")
  tab.click("Move")
  click_each(tab, days)
  tab
}

// The role's rating, and the days that are ticked in its menu, which is left open.
fn drone_pilot(tab: BrowserTab) -> List<Text> {
  rating = tab.texts(css(`[aria-label="Drone pilot"] .role-name small`))
  tab.click("Options for Drone pilot")
  rating + tab.texts(css(`[aria-label="Drone pilot"] [aria-checked=true]`))
}

test "a shorter shoot still needs the role whose only day it drops, on its last day" {
  tab = pick_for_harbor(["Mar 3", "Mar 4", "Mar 5", "Mar 15", "Mar 16"])
  expect tab.texts(css(".preview .meter small"))[1] == "5 of 6 roles secure"
  expect tab.texts(css(".preview .figure")) == ["$3,450.00"]
  expect tab.texts(css(".gaps p")) == ["Nobody is held as Drone pilot on Mar 16."]
  expect tab.is_visible("Start Mar 15: 5 of 6 secure, $3,450.00 in fees")
  tab.click("Move to these days")
  expect tab.texts(css(".verdict")) == ["Short of crew"]
  expect not tab.texts(css(".candidate .name")).any(it => it.contains("Noor"))
  expect drone_pilot(tab) == ["Nobody held", "Needed on Mar 16"]
  tab.click("Needed on Mar 16")
  expect tab.texts(css(".verdict")) == ["Ready to book"]
}

test "that last day may be one that the shoot keeps" {
  tab = pick_for_harbor(["Mar 5"])
  expect tab.texts(css(".gaps p")) == ["Nobody is held as Drone pilot on Mar 4."]
  tab.click("Move to these days")
  expect tab.texts(css(".figure"))[2] == "$1,150.00"
  expect drone_pilot(tab) == ["Nobody held", "Needed on Mar 4"]
}

test "an added day needs every role, though only those who were on every day follow to it" {
  tab = pick_for_harbor(["Mar 6"])
  expect tab.texts(css(".gaps p")) == ["Nobody is held as Drone pilot on Mar 6."]
  tab.click("Move to these days")
  expect tab.texts(css(`[aria-label="Hold on Noor Haddad"] .cell`))[..2]
    == ["Not needed", "Not needed"]
  expect drone_pilot(tab) == ["Nobody held", "Needed on Mar 5", "Needed on Mar 6"]
  tab.visit("/")
  expect holds_on(tab, "Noor Haddad") == ["Harbor Lights: 1st hold, Mar 5"]
}

test "a day that replaces a role's day off is a day off too" {
  tab = slip_harbor_by_a_day()
  tab.click("Move to these days")
  expect drone_pilot(tab) == ["First hold", "Needed on Mar 5"]
}

test "the preview names every role with nobody held, even on kept days, but not in calling off" {
  tab = open_tab("/shoots/1")
  tab.type("Role to fill", "Runner")
  click_each(tab, ["Add role", "Move", "Mar 6", "Mar 8"])
  expect tab.texts(css(".gaps p")) == [
    "Nobody is held as Drone pilot on Mar 6, Mar 8.",
    "Nobody is held as Runner on Mar 3–6, Mar 8.",
  ]
  click_each(tab, ["Cancel", "Call off"])
  expect tab.count(css(".preview")) == 1 and tab.count(css(".gaps")) == 0
}

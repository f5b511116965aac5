import test_tabs { css, open_tab, role, wait }
import ./helpers/reading { holds_on }

with test_tabs

test "a challenge counts down, and is flagged but not settled when its time is up" {
  tab = open_tab("/")
  expect tab.texts(role(:timer)) == ["3h 20m left", "9h 00m left"]
  expect tab.texts(css(".challenge small")).map(it => it.replace("\u{202f}", " "))
    == ["Due Mon, Mar 1, 12:20 PM", "Due Mon, Mar 1, 6:00 PM"]
  before = holds_on(tab, "Kofi Mensah")
  wait(205m + 15s)
  expect tab.texts(role(:timer)) == ["5m overdue", "5h 35m left"]
  expect tab.is_visible("Redwing wants Kofi Mensah on Mar 3–4. Harbor Lights is out of time.")
  expect tab.title() == "(1 overdue) Crew Holds Book"
  expect holds_on(tab, "Kofi Mensah") == before
  tab.click("Harbor Lights releases")
  expect holds_on(tab, "Kofi Mensah")[..2]
    == ["Redwing: 1st hold, Mar 2–4", "Harbor Lights: 1st hold, Mar 5"]
}

test "booking answers a challenge, and withdrawing leaves the line as it was" {
  tab = open_tab("/")
  tab.click("Harbor Lights books")
  expect holds_on(tab, "Kofi Mensah")[1..3]
    == ["Harbor Lights: booking, Mar 3–4", "Redwing: 2nd hold, Mar 3–4"]
  wait(1s)
  tab.click("Withdraw")
  expect holds_on(tab, "Marco Bellini")[..2]
    == ["Redwing: 1st hold, Mar 2–4", "Harbor Lights: 2nd hold, Mar 3–4"]
  expect tab.count(role(:timer)) == 0
}

test "a new challenge needs a deadline that's still to come" {
  tab = open_tab("/")
  tab.click("Field Notes: 2nd hold on Ana Okafor, Mar 11–12")
  expect tab.value("Deadline") == "2027-03-02T09:00"
  tab.type("Deadline", "2027-03-01T08:00")
  expect tab.is_disabled("Challenge")
  tab.type("Deadline", "2027-03-11T08:00")
  expect tab.is_visible("The answer may come too late for the shoot.")
  tab.type("Deadline", "2027-03-01T14:30")
  tab.click("Challenge")
  expect tab.is_disabled("Challenge")
  tab.reload()
  expect tab.texts(role(:timer)) == ["3h 20m left", "5h 30m left", "9h 00m left"]
}

test "a double click answers only one challenge" {
  tab = open_tab("/")
  under_pointer = tab.bounding_box("Harbor Lights books")
  tab.point_at("Harbor Lights books", 20.0, 10.0)
  for _ in 0..2 {
    tab.pointer_down()
    tab.pointer_up()
  }

  expect tab.bounding_box("Redwing books").overlaps(under_pointer)
  expect tab.texts(role(:timer)) == ["9h 00m left"]
}

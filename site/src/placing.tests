import test_tabs { css, open_tab }
import ./helpers/cast { harbor_option, noor }
import ./helpers/opening { open_days_later }
import ./helpers/reading { holds_on, saved_book }
import ./rules/fixtures { monday }

with test_tabs

test "a backup who's free makes a role secure" {
  tab = open_tab("/shoots/1")
  tab.click("Hold someone as Gaffer")
  expect tab.texts(css("label:nth-child(2) option"))[1..3]
    == ["Marco Bellini · Gaffer · on this job", "Tess Lindqvist · Gaffer · free"]
  tab.click("Place hold")
  expect tab.is_visible("Choose someone to hold.")
  tab.type("Person", "Tess Lindqvist · Gaffer · free")
  tab.click("Place hold")
  expect tab.is_visible("5 of 6 roles secure")
}

test "a new hold joins the back of the line, on the ticked days only" {
  tab = open_tab("/")
  tab.click("Add hold")
  tab.type("For", "Parallax, Mar 10–12")
  tab.type("Person", "Priya Raman · First AD · held elsewhere")
  tab.click("Fri, Mar 12")
  expect tab.texts(css(".line span")) == ["Parallax", "Field Notes", "Parallax", "Field Notes"]
  tab.click("Place hold")
  expect holds_on(tab, "Priya Raman")[2..] == [
    "Parallax: 1st hold, Mar 10",
    "Field Notes: 1st hold, Mar 11–13",
    "Parallax: 2nd hold, Mar 11",
  ]
}

test "nobody can be held twice by one job" {
  tab = open_tab("/")
  tab.click("Add hold")
  tab.type("Person", "Ana Okafor · Cinematographer · on this job")
  expect tab.is_disabled("Wed, Mar 3")
  tab.click("Place hold")
  expect tab.is_visible("Tick at least one day that isn't held yet.")
}

test "an empty square under one of our shoots starts a hold for it" {
  tab = open_tab("/")
  tab.click("Hold Noor Haddad on Mar 9")
  tab.click("Place hold")
  expect holds_on(tab, "Noor Haddad")[1] == "Night Market: 1st hold, Mar 8–9"
  expect tab.is_visible("4 of 5 secure")
}

test "another company's booking is recorded in one go, but not over someone else's hold" {
  tab = open_tab("/")
  tab.click("Hold Noor Haddad on Mar 6")
  tab.type("Company", "Moth Films")
  tab.click("It's already a firm booking")
  tab.click("Mar 5")
  tab.click("Place hold")
  expect tab.has_text(css(".problem"), "Another job is ahead")
  tab.click("Mar 5")
  tab.click("Place hold")
  expect holds_on(tab, "Noor Haddad")
    == ["Harbor Lights: 1st hold, Mar 5", "Moth Films: booking, Mar 6"]

  // No screen shows another company's pay, but a backup has it.
  expect saved_book(tab).book.line(noor, monday + 5).holds[0].booked_rate == 1100_00
}

test "a hold starts with only the days on which its role is needed" {
  tab = open_tab("/shoots/1")
  tab.click("Hold someone as Drone pilot")
  tab.type("Person", "Tess Lindqvist · Gaffer · free")
  expect tab.value("Role") == "Drone pilot"
  expect not tab.is_checked("Thu, Mar 4") and tab.is_checked("Fri, Mar 5")
}

test "on a shoot's last day, a new hold is for that day alone" {
  tab = open_days_later(4, "/")
  tab.click("Add hold")
  tab.type("For", harbor_option)
  tab.type("Person", "Tess Lindqvist · Gaffer · free")
  tab.click("Place hold")
  tab.click("Previous week")
  expect holds_on(tab, "Tess Lindqvist")[0] == "Harbor Lights: 1st hold, Mar 5"
}

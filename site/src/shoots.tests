import test_tabs { css, open_tab, wait }
import ./helpers/doing { click_each, on_job, place_hold }
import ./helpers/opening { open_an_hour_before_midnight }

with test_tabs

test "each shoot's card says how secure its roles are" {
  tab = open_tab("/shoots")
  expect tab.texts(css(".shoot h2")) == ["Harbor Lights", "Night Market", "Field Notes"]
  expect tab.texts(css(".verdict")) == ["At risk", "Short of crew", "At risk"]
  expect tab.texts(css(".meter small"))
    == ["4 of 6 roles secure", "3 of 4 roles secure", "3 of 4 roles secure"]
  expect tab.texts(css(".shoot:first-child .standing"))
    == ["Booked", "Booked", "Waiting", "Challenged", "First hold", "First hold"]
  expect tab.count(css(".shoot:first-child .meter [data-standing=booked]")) == 2
}

test "a shoot's page shows each day's place, and its sums follow a booking" {
  tab = open_tab("/shoots")
  tab.click("Harbor Lights")
  expect tab.texts(css("[aria-label=Gaffer] .cell > span"))
    == ["Behind Redwing", "Behind Redwing", "First hold"]
  expect tab.texts(css("small.cell")) == ["Not needed", "Not needed"]
  expect tab.texts(css(".figure")) == ["$6,900.00", "$3,450.00", "$0.00"]
  tab.click("Hold on Kofi Mensah")
  tab.click("Book")
  tab.click("Close")
  expect tab.texts(css(".figure")) == ["$9,000.00", "$4,500.00", "$0.00"]
  expect tab.is_visible("5 of 6 roles secure")
}

test "an outside job lists its people, but no money" {
  tab = open_tab("/shoots")
  tab.click("Blue Door")
  expect tab.count(css("button.candidate")) == 3 and tab.count(css(".figure")) == 0
  tab.visit("/shoots/99")
  expect tab.is_visible("See all shoots")
}

test "a new shoot needs a title and a day, and then takes roles" {
  tab = open_tab("/shoots")
  tab.click("New shoot")
  tab.click("Save")
  expect tab.texts(css(".problem")) == ["Give the shoot a title."]
  tab.type("Title", " Low Tide ")
  tab.click("Save")
  expect tab.texts(css(".problem")) == ["Pick at least one day."]
  click_each(tab, ["Mar 22", "Mar 18", "Mar 19"])
  tab.click("Save")
  expect tab.texts(css("hgroup > *")) == ["Low Tide", "Mar 18–19, Mar 22"]
  tab.type("Role to fill", "gaffer")
  tab.press("enter")
  expect tab.texts(css(".role-name > *")) == ["Gaffer", "Nobody held"]
  tab.type("Role to fill", "GAFFER ")
  expect tab.is_disabled("Add role")
  tab.click("Options for Gaffer")
  tab.click("Remove role")
  expect tab.is_visible("No roles yet")
  tab.click("Edit")
  tab.click("Remove")
  expect tab.count(css(".shoot")) == 3
}

test "a shoot or a role that has holds can be changed, but not removed" {
  tab = open_tab("/shoots/1")
  tab.click("Edit")
  expect not tab.is_visible("Remove")
  tab.type("Title", "Harbor Nights")
  tab.click("Save")
  expect tab.texts(css("h1")) == ["Harbor Nights"]
  tab.click("Options for Drone pilot")
  expect not tab.is_visible("Remove role")
  tab.click("Needed on Mar 3")
  expect tab.is_visible("Short of crew")
}

test "confirming a shoot books its clear first holds, which answers a challenge" {
  tab = open_tab("/shoots/1")
  expect tab.count(css(".challenge")) == 2
  tab.click("Book first holds")
  expect tab.is_visible("This books Kofi Mensah, Rosa Delgado, and Noor Haddad, for $4,850.00.")
  tab.click("Book them")
  expect tab.texts(css(".role-name .standing"))
    == ["Booked", "Booked", "Waiting", "Booked", "Booked", "Booked"]
  expect tab.count(css(".challenge")) == 1 and tab.is_disabled("Book first holds")
  tab.visit("/shoots/2")
  expect tab.count(css(".challenge")) == 0
}

test "confirming a shoot that's under way leaves out a day that ends while it's being asked" {
  earlier = open_an_hour_before_midnight()
  earlier.click("Redwing books")
  earlier.close()
  wait(2 * 24h)

  // It's the first of Harbor's three days. Kofi costs $700 a day, Rosa $550, and Noor's day $1,100.
  tab = open_an_hour_before_midnight()
  tab.visit("/shoots/1")
  tab.click("Book first holds")
  expect tab.is_visible("This books Kofi Mensah, Rosa Delgado, and Noor Haddad, for $4,850.00.")
  wait(61m)
  tab.click("Book them")
  expect tab.is_visible("This books Kofi Mensah, Rosa Delgado, and Noor Haddad, for $3,600.00.")
  tab.click("Book them")
  expect tab.texts(css(".figure"))[0] == "$10,500.00"
}

test "a role that two people share is secure, but isn't booked with the first holds" {
  tab = open_tab("/shoots")
  tab.click("New shoot")
  tab.type("Title", "Salt Flats")
  click_each(tab, ["Mar 22", "Mar 23", "Save"])
  for (name, other_day) in [("Marco Bellini", "Tue, Mar 23"), ("Tess Lindqvist", "Mon, Mar 22")] {
    place_hold(tab, "Salt Flats, Mar 22–23", "{name} · Gaffer · free", unticked: [other_day])
  }

  on_job(tab, "Salt Flats", [])
  expect tab.texts(css(".verdict")) == ["Ready to book"] and tab.is_visible("1 of 1 role secure")
  expect tab.is_disabled("Book first holds")
}

test "saying no to confirming a shoot books nobody" {
  tab = open_tab("/shoots/1")
  tab.click("Book first holds")
  tab.click("Cancel")
  expect tab.texts(css(".figure"))[0] == "$6,900.00" and tab.is_disabled("Undo")
}

test "a role that's given a day off is no longer rated on it" {
  tab = open_tab("/shoots/1")
  for day in ["Mar 3", "Mar 4"] {
    if not tab.is_visible("Needed on {day}") { tab.click("Options for Gaffer") }
    expect tab.texts(css("[aria-label=Gaffer] .standing")) == ["Waiting"]
    tab.click("Needed on {day}")
  }

  expect tab.texts(css("[aria-label=Gaffer] .standing")) == ["First hold"]
}

test "a shoot's client can be changed" {
  tab = open_tab("/shoots/1")
  tab.click("Edit")
  tab.type("Client", "Gull Line")
  tab.click("Save")
  expect tab.texts(css("hgroup > *")) == ["Harbor Lights", "Gull Line · Mar 3–5"]
}

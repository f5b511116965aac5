import test_tabs { BrowserTab, css, open_tab, wait }
import ./helpers/doing { click_each }
import ./helpers/opening {
  open_an_hour_before_midnight, open_days_later, open_just_before_midnight,
}
import ./helpers/reading { holds_on, saved_book }

with test_tabs

test "only the days with first hold are booked, and the booking outlasts a reload" {
  tab = open_tab("/")
  tab.click("Field Notes: 1st hold on Ana Okafor, Mar 13")
  expect tab.texts(css(".line span"))
    == ["Parallax", "Field Notes", "Parallax", "Field Notes", "Field Notes"]
  expect tab.is_visible("Confirm the first hold on Mar 13.")
  tab.click("Book")
  expect tab.is_disabled("Book")
  tab.reload()
  expect holds_on(tab, "Ana Okafor")[4..]
    == ["Field Notes: 2nd hold, Mar 11–12", "Field Notes: booking, Mar 13"]
}

test "a hold behind a booking can only be released" {
  tab = open_tab("/")
  tab.click("Night Market: 2nd hold on Rosa Delgado, Mar 8–9")
  expect tab.texts(css(".choices button:enabled")) == ["Release"]
  tab.click("Release")
  expect tab.count(css(".modal")) == 0
}

test "canceling one booked day quotes its fee, promotes the next hold, and can be undone" {
  tab = open_tab("/")
  before = holds_on(tab, "Ana Okafor")
  tab.click("Harbor Lights: booking on Ana Okafor, Mar 3–5")
  expect tab.is_visible("Let go of Mar 3–5. Cancellation fees come to $2,100.00.")
  tab.click("Release")
  tab.click("Keep it")
  tab.click("Thu, Mar 4")
  tab.click("Fri, Mar 5")
  tab.click("Release")
  expect tab.is_visible("It's for Mar 3. Cancellation fees come to $700.00.")
  tab.click("Cancel booking")
  expect tab.has_text(css(".toast"), "Redwing moves up to 1st hold on Ana Okafor, Mar 3.")
  tab.click("Close")
  after = holds_on(tab, "Ana Okafor")
  expect after[..2] == ["Redwing: 1st hold, Mar 2–3", "Harbor Lights: booking, Mar 4–5"]
  tab.click("Undo")
  expect holds_on(tab, "Ana Okafor") == before and tab.is_disabled("Undo")
  tab.press("ctrl+shift+z")
  expect holds_on(tab, "Ana Okafor") == after
}

test "a fee that rises while its question is open is asked about again" {
  tab = open_an_hour_before_midnight()
  tab.click("Harbor Lights: booking on Ana Okafor, Mar 3–5")
  tab.click("Release")
  wait(61m)
  tab.click("Cancel booking")
  expect tab.is_visible("It's for Mar 3–5. Cancellation fees come to $2,800.00.")
}

test "a booking that's canceled just after midnight isn't charged as if it were yesterday" {
  tab = open_just_before_midnight("/")
  tab.click("Harbor Lights: booking on Ana Okafor, Mar 3–5")
  tab.click("Release")
  wait(6s)
  tab.click("Cancel booking")
  expect tab.is_visible("It's for Mar 3–5. Cancellation fees come to $2,800.00.")
}

test "giving way swaps two holds" {
  tab = open_tab("/")
  tab.click("Parallax: 1st hold on Ana Okafor, Mar 10–12")
  tab.click("Give way")
  tab.click("Close")
  expect holds_on(tab, "Ana Okafor")[4..]
    == ["Field Notes: 1st hold, Mar 11–13", "Parallax: 2nd hold, Mar 11–12"]
}

test "two tabs can't book one person for two jobs, or undo each other's work" {
  (first, second) = (open_tab("/"), open_tab("/"))
  first.click("Parallax: 1st hold on Ana Okafor, Mar 10–12")
  second.click("Field Notes: 1st hold on Ana Okafor, Mar 13")
  first.click("Give way")
  second.click("Book")
  first.click("Book")
  second.click("Close")
  expect second.is_disabled("Undo")
  expect holds_on(second, "Ana Okafor")[3..] == [
    "Parallax: booking, Mar 10",
    "Field Notes: booking, Mar 11–13",
    "Parallax: 2nd hold, Mar 11–12",
  ]
}

test "a day that's over can be canceled once it's ticked, at the whole rate" {
  tab = open_days_later(3, "/shoots/1")
  tab.click("Hold on Ana Okafor")
  click_each(tab, ["Wed, Mar 3", "Thu, Mar 4", "Fri, Mar 5"])
  tab.click("Release")
  expect tab.is_visible("It's for Mar 3. Cancellation fees come to $1,400.00.")
  tab.click("Cancel booking")
  tab.click("Close")
  expect tab.texts(css(".figure"))[2] == "$1,400.00"
}

test "a day that's over can't be challenged for" {
  tab = open_days_later(3, "/shoots/1")
  tab.click("Hold on Marco Bellini")
  tab.click("Wed, Mar 3")
  tab.click("Withdraw the challenge")
  expect tab.has_text(css(".choices label"), "must book or release Mar 4 by")
}

// On March 11, Parallax, Field Notes and Moth are in line for Ana, in that order.
fn open_with_three_in_line() -> BrowserTab {
  tab = open_tab("/")
  tab.click("Hold Ana Okafor on Mar 14")
  tab.type("Company", "Moth")
  click_each(tab, ["Mar 11", "Mar 14", "Place hold"])
  tab
}

test "a double click on Give way drops a hold by only one place" {
  tab = open_with_three_in_line()
  tab.click("Parallax: 1st hold on Ana Okafor, Mar 10–12")
  tab.double_click("Give way")
  tab.click("Close")
  expect holds_on(tab, "Ana Okafor").has("Parallax: 2nd hold, Mar 11–12")
}

test "a double click on anything in a hold's dialog makes just one change" {
  set_time_limit(120s)
  tab = open_with_three_in_line()
  tab.click(
    each(
      "Parallax: 1st hold on Ana Okafor, Mar 10–12",
      "Field Notes: 2nd hold on Ana Okafor, Mar 11–12",
    )
  )
  choices = tab.texts(css(".choices button:enabled"))
  before = saved_book(tab).log.size
  tab.double_click(choices[each(0..choices.size)])
  expect saved_book(tab).log.size == before + 1
}

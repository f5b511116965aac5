// Merging two entries for one person.
import json
import test_tabs { BrowserTab, css, open_tab, wait }
import ./helpers/cast {
  ana_option, blue_door, double, field_option, harbor_news, harbor_option, noor_option, tess_option,
}
import ./helpers/doing {
  add_person, ask_to_merge, backup, choose_backup, click_each, on_job, place_hold, tell,
}
import ./helpers/opening { open_with_double }
import ./helpers/reading {
  callees, fees_by_name, fees_listed, holds_on, in_register, question, said_to, saved_book,
}
import ./rules/fixtures { book_for, hold, march }
import ./store { Saved }

with test_tabs

fn open_with_two_noors() -> BrowserTab {
  tab = open_tab("/")
  add_person(tab, "N. Haddad", "Drone pilot", "1000")
  place_hold(tab, field_option, "N. Haddad · Drone pilot · free")
  on_job(tab, "Field Notes", ["Hold on N. Haddad", "Book", "Close"])
  tell(tab, "N. Haddad")
  tab
}

test "a booking goes across at its own rate, with no fee and no call" {
  set_time_limit(120s)
  tab = open_with_two_noors()
  earlier = saved_book(tab).log
  expect ask_to_merge(tab, "N. Haddad", noor_option)
    == "Merge N. Haddad into Noor Haddad? "
      + "Noor Haddad (Drone pilot · $1,100.00 a day · 555-0179) is kept, "
      + "and N. Haddad (Drone pilot · $1,000.00 a day) leaves the register. "
      + "3 held or booked days and $0.00 in owed fees go across."
  tab.click("Merge them")
  expect tab.count(css("dialog")) == 0 and tab.count(css("tbody b")) == 8
  expect in_register(tab, "Noor Haddad") == ["Drone pilot", "555-0179", "$1,100.00", "3", "1"]
  tab.click("Board")
  expect holds_on(tab, "Noor Haddad").sorted()
    == ["Field Notes: booking, Mar 11–13", "Harbor Lights: 1st hold, Mar 5"]
  on_job(tab, "Field Notes", [])
  expect tab.texts(css(".figure"))[0] == "$3,000.00"
  expect saved_book(tab).book.fees == [] and callees(tab) == []
  tab.click("Log")
  expect tab.texts(css("main li:first-child div > *")) == [
    "N. Haddad was merged into Noor Haddad",
    "3 held or booked days and $0.00 in owed fees go across.",
  ]

  expect saved_book(tab).log[1..] == earlier
}

test "the entry that's kept takes the other's phone if it has none" {
  set_time_limit(120s)
  tab = open_with_two_noors()
  expect ask_to_merge(tab, "Noor Haddad", "N. Haddad · Drone pilot")
    .contains(" 1 held or booked day and")
  tab.click("Merge them")
  expect in_register(tab, "N. Haddad") == ["Drone pilot", "555-0179", "$1,000.00", "3", "1"]
  tab.click("Board")
  expect holds_on(tab, "N. Haddad").has("Harbor Lights: 1st hold, Mar 5")
  on_job(tab, "Harbor Lights", [])
  expect tab.has_text(css(`.role-row[aria-label="Drone pilot"]`), "N. Haddad")
    and callees(tab) == []
}

test "another company's hold goes across, and so does a challenge with its deadline" {
  set_time_limit(120s)
  tab = open_tab("/")
  add_person(tab, "Tess L", "Gaffer", "600")
  place_hold(tab, "Redwing, Mar 2–4", "Tess L · Gaffer · free", unticked: ["Tue, Mar 2"])
  place_hold(tab, harbor_option, "Tess L · Gaffer · held elsewhere", unticked: ["Fri, Mar 5"])
  on_job(tab, "Harbor Lights", ["Hold on Tess L"])
  tab.type("Deadline", "2027-03-02T15:00")
  click_each(tab, ["Challenge", "Close", "Board"])
  challenge = tab.texts(css(".challenge"))[2]
  expect ask_to_merge(tab, "Tess L", tess_option).contains(" 2 held or booked days and")
  click_each(tab, ["Merge them", "Board"])
  expect holds_on(tab, "Tess Lindqvist").filter(it => it.contains("Mar 3–4"))
    == ["Redwing: 1st hold, Mar 3–4", "Harbor Lights: 2nd hold, Mar 3–4"]
  expect tab.texts(css(".challenge"))[2] == challenge.replace("Tess L", "Tess Lindqvist")
  expect said_to(tab, "Tess Lindqvist").contains("by 3:00 PM on Mar 2.")
  on_job(tab, "Redwing", ["Hold on Tess Lindqvist", "Release", "Board"])
  expect holds_on(tab, "Tess Lindqvist").has("Harbor Lights: 1st hold, Mar 3–4")
}

test "the question and the log list the holds that drop back, and ours make a call" {
  tab = open_with_double(it => {
    book_for(edit it, blue_door, double, march(8))
    hold(edit it, blue_door, double, [march(9)])
  })

  drops: List<Text> = [
    "Night Market drops to 2nd hold on Tess Lindqvist, Mar 8.",
    "Blue Door drops to 2nd hold on Tess Lindqvist, Mar 9.",
  ]

  expect ask_to_merge(tab, "Double", tess_option).ends_with("go across. {drops.join(" ")}")
  tab.click("Merge them")
  expect saved_book(tab).log[0].details[1..] == drops
  tab.click("Board")
  expect holds_on(tab, "Tess Lindqvist").sorted() == [
    "Blue Door: 2nd hold, Mar 9", "Blue Door: booking, Mar 8", "Night Market: 1st hold, Mar 9",
    "Night Market: 2nd hold, Mar 8", "Parallax: 1st hold, Mar 10–12",
  ]

  expect said_to(tab, "Tess Lindqvist")
    == "Here's the latest on Night Market. We now have second hold on you as Gaffer for Mar 8."
}

// Tess L is owed $900 by Harbor Lights, and Night Market has released Tess Lindqvist.
fn open_with_two_calls() -> BrowserTab {
  tab = open_tab("/")
  add_person(tab, "Tess L", "Gaffer", "600")
  place_hold(tab, harbor_option, "Tess L · Gaffer · free")
  on_job(tab, "Harbor Lights", ["Hold on Tess L", "Book", "Close"])
  tell(tab, "Tess L")
  on_job(tab, "Harbor Lights", ["Hold on Tess L", "Release", "Cancel booking"])
  on_job(tab, "Night Market", ["Hold on Tess Lindqvist", "Release"])
  expect callees(tab) == ["Tess", "Tess"]
  tab
}

fn expect_one_call(tab: BrowserTab) {
  expect callees(tab) == ["Tess"]
  expect said_to(tab, "Tess Lindqvist")
    == "{harbor_news} We've canceled your booking for Mar 3–5. "
      + "We owe you a cancellation fee of $900.00 for Mar 3–5. "
      + "Here's the latest on Night Market. We've released our hold on you for Mar 8–9."
  expect fees_by_name(tab) == List.filled(3, Text("Tess Lindqvist: $300.00"))
}

test "fees go across and two calls become one, which survives a reload and a backup" {
  set_time_limit(120s)
  tab = open_with_two_calls()
  expect ask_to_merge(tab, "Tess L", tess_option)
    .ends_with(" 0 held or booked days and $900.00 in owed fees go across.")
  tab.click("Merge them")
  expect_one_call(tab)
  tab.reload()
  expect_one_call(tab)
  elsewhere = open_tab("/", browser: "phone")
  choose_backup(elsewhere, backup(tab))
  elsewhere.click("Replace")
  expect_one_call(elsewhere)
}

test "rebooking the entry that's kept credits a fee that went across" {
  set_time_limit(120s)
  tab = open_with_two_calls()
  _ = ask_to_merge(tab, "Tess L", tess_option)
  tab.click("Merge them")
  place_hold(tab, harbor_option, "Tess Lindqvist · Gaffer · free", unticked: [
    "Thu, Mar 4", "Fri, Mar 5",
  ])
  on_job(tab, "Harbor Lights", ["Hold on Tess Lindqvist", "Book", "Close"])
  expect said_to(tab, "Tess Lindqvist").contains("booked as Gaffer at $620.00 a day for Mar 3.")
  expect fees_listed(tab) == [
    "Mar 5, 2027: $300.00",
    "Mar 4, 2027: $300.00",
    "Mar 3, 2027: Credited $300.00",
    "$600.00 in all",
  ]

  // A credited fee isn't in what the question says is owed.
  expect ask_to_merge(tab, "Tess Lindqvist", noor_option).contains(" and $600.00 in owed fees")
}

test "a no changes nothing, and one Undo brings both entries back without asking" {
  set_time_limit(120s)
  tab = open_with_two_calls()
  before = saved_book(tab)
  _ = ask_to_merge(tab, "Tess L", tess_option)
  tab.click(css("dialog:not(.modal) button", text: "Cancel"))
  expect saved_book(tab) == before
  wait(1s)
  click_each(tab, ["Merge", "Merge them"])
  merged = saved_book(tab)
  tab.click("Undo")
  expect tab.count(css("dialog")) == 0 and saved_book(tab) == before
  expect callees(tab) == ["Tess", "Tess"]
    and fees_by_name(tab) == List.filled(3, Text("Tess L: $300.00"))
  tab.click("Redo")
  expect saved_book(tab) == merged
  expect_one_call(tab)
}

test "merging a name that's listed twice clears the warning" {
  tab = open_tab("/")
  holds = holds_on(tab, "Ana Okafor")
  var twice = json.decode<Saved>(backup(tab))
  _ = twice.book.add_person("Ana Okafor", "Cinematographer", 1400_00, "555-0199")
  choose_backup(tab, json.encode(twice))
  click_each(tab, ["Replace", "Crew"])
  expect tab.has_text(css(".notice"), "merge it into the other")
  tab.click(css("tbody tr:nth-child(2) button"))
  tab.click("Merge into…")
  expect tab.count(css(".modal option")) == 9 and not tab.has_text(css(".modal select"), "555-0199")
  tab.type("Entry to keep", ana_option)
  tab.click("Merge")
  expect question(tab).contains("555-0101) is kept") and question(tab).contains("555-0199) leaves")
  tab.click("Merge them")
  expect not tab.has_text(css(".notice"), "Two people")
  expect in_register(tab, "Ana Okafor")[1] == "555-0101"
  tab.click("Board")
  expect holds_on(tab, "Ana Okafor") == holds
}

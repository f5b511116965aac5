import test_tabs { BrowserTab, css, open_tab }
import ./helpers/doing { add_person, click_each }
import ./helpers/reading { in_register, saved_book }

with test_tabs

test "the register counts each day once, as booked or as held" {
  tab = open_tab("/crew")
  expect tab.texts(css("tbody b"))[0] == "Ana Okafor"
  expect tab.texts(css("tbody tr:first-child > *"))[1..6]
    == ["Cinematographer", "555-0101", "$1,400.00", "3", "5"]
}

test "a new person needs a name of their own and a rate" {
  tab = open_tab("/crew")
  tab.click("Add person")
  tab.click("Save")
  expect tab.is_visible("Give their name.")
  tab.type("Full name", " ana okafor")
  expect tab.is_visible("Someone of that name is in the book already.")
  tab.type("Full name", "Abe Stone")
  tab.type("Usual role", "key grip")
  tab.type("Rate for a day", "-5")
  tab.click("Save")
  expect tab.has_text(css(".problem"), "Give a day rate")
  tab.type("Rate for a day", "512.50")
  tab.click("Save")
  expect tab.texts(css("tbody tr:first-child > *"))[1..6] == ["Key grip", "", "$512.50", "0", "0"]
  tab.click("Edit Abe Stone")
  tab.click("Remove")
  expect tab.count(css("tbody b")) == 8
}

test "someone with holds can't be removed, and a raise leaves their bookings alone" {
  tab = open_tab("/crew")
  tab.click("Edit Ana Okafor")
  expect not tab.is_visible("Remove")
  tab.type("Rate for a day", "2000")
  tab.click("Save")
  expect tab.is_visible("$2,000.00")
  tab.visit("/shoots/1")
  expect tab.texts(css(".figure"))[0] == "$6,900.00"
}

test "nobody can be renamed to someone else" {
  tab = open_tab("/crew")
  tab.click("Edit Jonas Weir")
  tab.type("Full name", "ANA OKAFOR")
  tab.click("Save")
  expect tab.is_visible("Someone of that name is in the book already.")
  expect tab.is_disabled("Undo")
}

test "a second space doesn't make someone a new person" {
  tab = open_tab("/crew")
  tab.click("Add person")
  tab.type("Full name", "Ana  Okafor")
  tab.type("Rate for a day", "1400")
  tab.click("Save")
  expect tab.texts(css("tbody b")).count(name => name == "Ana Okafor") == 1
  expect tab.is_visible("Someone of that name is in the book already.")
}

// Edits the person's role, and returns it as the register then has it.
fn retype_role(tab: BrowserTab, name: Str, role: Str) -> Text {
  tab.click("Edit {name}")
  tab.type("Usual role", role)
  tab.press("enter")
  in_register(tab, name)[0]
}

test "a role's capitals can be corrected, but not those of one that others have" {
  tab = open_tab("/crew")
  add_person(tab, "Io Park", "dit", "500")
  expect retype_role(tab, "Io Park", "DIT") == "DIT"
  expect retype_role(tab, "Tess Lindqvist", "GAFFER") == "Gaffer"
}

type Sharer = nobody | another_person | a_shoot | the_suggestions

test "a new spelling is kept just if nothing else has the role" {
  set_time_limit(120s)
  sharer = each(Sharer.all)
  known: Text = if sharer is :the_suggestions { "Key grip" } else { "Data wrangler" }
  retyped = each(known.upper_ascii(), known.lower_ascii().replace(" ", "  "))
  tab = open_tab("/crew")
  add_person(tab, "Io Park", known, "500")
  if sharer is :another_person { add_person(tab, "Bo Lund", known, "500") }
  if sharer is :a_shoot {
    tab.visit("/shoots/3")
    tab.type("Role to fill", known)
    click_each(tab, ["Add role", "Crew"])
  }

  _ = retype_role(tab, "Io Park", retyped)
  io = saved_book(tab).book.people.values().first_where(it => it.name == "Io Park")
  expect io?.role == if sharer is :nobody { retyped } else { known }
}

// The first names in the list inside this element, after its "Choose someone".
fn offered(tab: BrowserTab, around: Str) -> List<Text> {
  tab.texts(css("{around} option"))[1..].map(it => Text(it.cut(' ').0))
}

test "people are offered by name, and for a hold those in its role come first" {
  tab = open_tab("/shoots/3")
  tab.click("Hold someone as Gaffer")
  expect offered(tab, "label:nth-child(2)")
    == ["Marco", "Tess", "Ana", "Jonas", "Kofi", "Noor", "Priya", "Rosa"]
  click_each(tab, ["Cancel", "Crew", "Edit Marco Bellini", "Merge into…"])
  expect offered(tab, ".modal") == ["Ana", "Jonas", "Kofi", "Noor", "Priya", "Rosa", "Tess"]
}

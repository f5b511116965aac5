// What happens when the saved book isn't the one on the screen.
import test_tabs { BrowserTab, css, open_tab, wait }
import ./helpers/cast { ana, harbor, marco, redwing, rosa }
import ./helpers/doing { click_each }
import ./helpers/other_tab { in_another_tab, save_from_another_tab }
import ./helpers/reading { saved_book }
import ./rules/fixtures { monday }
import ./store { Entry, Saved }

with test_tabs

fn add_io_unheard(tab: BrowserTab) -> Saved {
  in_another_tab(tab, it => _ = it.add_person("Io Park", "Editor", 500_00), is_heard: false)
}

// The board, once Harbor Lights has answered the challenge for Kofi.
fn open_with_a_change() -> BrowserTab {
  tab = open_tab("/")
  tab.click("Harbor Lights books")
  tab
}

test "undo doesn't erase a change that this tab missed" {
  tab = open_with_a_change()
  theirs = add_io_unheard(tab)
  tab.click("Undo")
  expect saved_book(tab) == theirs and tab.is_disabled("Undo")
}

test "redo doesn't erase a change that this tab missed" {
  tab = open_with_a_change()
  tab.click("Undo")
  theirs = add_io_unheard(tab)
  tab.click("Redo")
  expect saved_book(tab) == theirs and tab.is_disabled("Redo")
  expect tab.texts(css(".who b")).has("Io Park")
}

test "a change is refused until one that this tab missed is shown, and then builds on it" {
  tab = open_with_a_change()
  theirs = add_io_unheard(tab)
  wait(1s)
  tab.click("Parallax: 1st hold on Ana Okafor, Mar 10–12")
  tab.click("Give way")
  expect saved_book(tab) == theirs and tab.has_text(css(".toast"), "another tab has just changed")
  wait(1s)
  tab.click("Give way")
  tab.click("Close")
  after = saved_book(tab)
  expect after.book.people == theirs.book.people and after.book.diary != theirs.book.diary
  tab.click("Undo")
  expect saved_book(tab) == theirs and tab.is_disabled("Undo")
}

test "undoing a fresh start brings back a change that this tab missed" {
  tab = open_with_a_change()
  theirs = add_io_unheard(tab)
  tab.click("Start your own book")
  tab.click("Replace")
  expect saved_book(tab).book.people.size == 0
  tab.click("Undo")
  expect saved_book(tab) == theirs
}

test "a tab that missed a booking while it was hidden asks before canceling it" {
  tab = open_with_a_change()
  tab.click("Harbor Lights: 1st hold on Rosa Delgado, Mar 3–5")
  tab.hide()
  theirs = in_another_tab(
    tab,
    it => it.act(harbor, rosa, [monday + 2], :book(550_00), monday),
    is_heard: false,
  )
  tab.show()
  tab.click("Release")
  expect tab.is_visible("It's for Mar 3. Cancellation fees come to $275.00.")
  expect saved_book(tab) == theirs
}

test "coming back to a tab keeps its undo history, and the changes that it couldn't save" {
  tab = open_tab("/")
  tab.set_storage_full(each(false, true))
  tab.click("Harbor Lights books")
  tab.hide()
  tab.show()
  expect tab.count(css(".challenge")) == 1
  tab.click("Undo")
  expect tab.count(css(".challenge")) == 2
}

test "booking first holds asks again if another tab has filled one of the roles" {
  (first, second) = (open_tab("/shoots/1"), open_tab("/shoots/1"))
  first.click("Book first holds")
  second.click("Hold someone as Sound mixer")
  second.type("Person", "Tess Lindqvist · Gaffer · free")
  second.click("Place hold")
  second.click("Hold on Tess Lindqvist")
  second.click("Book")
  first.click("Book them")
  expect first.is_visible("This books Rosa Delgado and Noor Haddad, for $2,750.00.")
  first.click("Book them")
  expect first.texts(css(".figure"))[0] == "$11,510.00"
}

test "booking first holds says so if another tab has called the shoot off" {
  (first, second) = (open_tab("/shoots/1"), open_tab("/shoots/1"))
  first.click("Book first holds")
  second.click("Call off")
  second.click("Call off and release everyone")
  first.click("Book them")
  expect first.has_text(css(".toast"), "Harbor Lights has no first holds left to book.")
}

test "a step that the other tab has made impossible isn't logged as done" {
  tab = open_with_a_change()
  theirs = in_another_tab(
    tab,
    it => it.act(redwing, marco, [monday + 2, monday + 3], :release, monday),
    is_heard: false,
  )
  wait(1s)
  tab.click("Redwing books")
  expect saved_book(tab) == theirs and tab.count(css(".challenge")) == 0
}

test "a full log drops its oldest entry" {
  tab = open_with_a_change()
  saved = saved_book(tab)
  full = List.filled_by(500, i => Entry { ..saved.log[0], summary: "Entry {i}" })
  save_from_another_tab(tab, Saved { ..saved, log: full }, is_heard: false)
  wait(1s)
  tab.click("Redwing books")
  log = saved_book(tab).log.map(entry => entry.summary)
  expect log.size == 500 and log[0] == "Redwing booked Marco Bellini" and log[499] == "Entry 498"
}

test "a tab that once couldn't save doesn't erase what another has saved since" {
  (first, second) = (open_tab("/"), open_tab("/"))
  first.set_storage_full(true)
  first.click("Harbor Lights books")
  first.set_storage_full(false)
  second.click("Redwing books")
  wait(1s)
  first.click("Withdraw")
  expect saved_book(first).log.map(entry => entry.summary) == ["Redwing booked Marco Bellini"]
  expect first.is_visible("Download them now")
}

test "a form that's refused keeps what was typed, and is checked against the newer book" {
  tab = open_with_a_change()
  tab.click("Crew")
  tab.click("Add person")
  tab.type("Full name", "Io Park")
  tab.type("Rate for a day", "450")
  theirs = add_io_unheard(tab)
  tab.click("Save")
  expect saved_book(tab) == theirs and tab.value("Full name") == "Io Park"
  expect tab.is_visible("Someone of that name is in the book already.")
}

test "canceling a booking asks again if another tab has booked more of its days" {
  (first, second) = (open_tab("/shoots/3"), open_tab("/shoots/3"))
  click_each(first, ["Hold on Priya Raman", "Thu, Mar 11", "Book", "Thu, Mar 11", "Release"])
  expect first.is_visible("It's for Mar 12–13. There's no fee.")
  click_each(second, ["Hold on Priya Raman", "Book"])
  first.click("Cancel booking")
  expect first.is_visible("It's for Mar 11–13. There's no fee.")
}

test "saving someone's phone number doesn't take back a raise from another tab" {
  (first, second) = (open_tab("/crew"), open_tab("/crew"))
  for tab in [first, second] { tab.click("Edit Ana Okafor") }
  first.type("Phone or email", "555-0199")
  second.type("Rate for a day", "2000")
  for tab in [second, first] { tab.click("Save") }
  saved = saved_book(first).book.people[ana]
  expect (saved.contact, saved.rate) == ("555-0199", 2000_00)
}

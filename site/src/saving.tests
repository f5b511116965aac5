import json
import test_tabs { BrowserTab, css, open_tab, role, wait }
import ./helpers/doing { backup, choose_backup, click_each, save_person_form }
import ./helpers/reading { callees, fees_listed, holds_on, said_to, saved_book }
import ./rules/book { Book }
import ./store { Saved }

with test_tabs

test "an empty book leads to its first hold, and a backup brings the old one back" {
  tab = open_tab("/")
  (text, before) = (backup(tab), holds_on(tab, "Kofi Mensah"))
  tab.click("Start your own book")
  tab.click("Replace")
  expect tab.is_disabled("Add hold") and not tab.is_visible("Start your own book")
  tab.click("Add person")
  save_person_form(tab, "Io Park", "Editor", "500")
  tab.click("New shoot")
  tab.type("Title", "Pilot")
  click_each(tab, ["Mar 2", "Save", "Board", "Hold Io Park on Mar 2", "Place hold"])
  expect holds_on(tab, "Io Park") == ["Pilot: 1st hold, Mar 2"]

  choose_backup(tab, text)
  tab.click("Replace")
  expect holds_on(tab, "Kofi Mensah") == before and tab.count(role(:timer)) == 2
  tab.click("Undo")
  expect holds_on(tab, "Io Park").size == 1
}

test "a backup that books someone twice is refused" {
  tab = open_tab("/")
  choose_backup(tab, backup(tab).replace(`"job":4,`, `"job":4,"booked_rate":1,`))
  expect tab.has_text(css(".problem"), "Nothing has changed.")
}

test "a saved book that can't be read is reported, and can be downloaded" {
  tab = open_tab("/")
  tab.store(:local, "book", "damaged")
  tab.reload()
  tab.click("Download what was saved")
  expect tab.downloads()[0].text() == "damaged"
}

test "when storage is full, the page says so and keeps the changes for a backup" {
  tab = open_tab("/")
  tab.set_storage_full(true)
  tab.click("Harbor Lights books")
  wait(1s)
  tab.click("Redwing books")
  expect tab.count(role(:timer)) == 0
  tab.click("Download them now")
  kept = json.decode<Saved>(tab.downloads()[0].text()).book
  expect not json.encode(kept.diary).contains("deadline")
}

test "the book is only replaced after a yes" {
  tab = open_tab("/")
  tab.click("Start your own book")
  tab.click("Cancel")
  expect tab.count(css(".who b")) == 8
  tab.click("Start your own book")
  tab.click("Replace")
  for (answer, people) in [("Cancel", 0), ("Replace", 8)] {
    click_each(tab, ["More", "Load the sample", answer])
    expect tab.count(css(".who b")) == people
  }
}

test "the browser asks before changes that aren't saved are left, but not between screens" {
  tab = open_tab("/")
  is_full = each(true, false)
  tab.set_storage_full(is_full)
  tab.click("Harbor Lights books")
  tab.click("Log")
  expect tab.texts(css("li b")) == ["Harbor Lights booked Kofi Mensah"]
  tab.back()
  expect tab.count(role(:timer)) == 1 and tab.browser_messages() == []
  tab.reload()
  expect tab.browser_messages() == if is_full { ["Leave site?"] } else { [] }
}

test "a click in the sample doesn't replace a saved book that can't be read" {
  tab = open_tab("/")
  tab.store(:local, "book", "damaged")
  tab.reload()
  tab.click("Harbor Lights books")
  expect tab.stored(:local, "book") == "damaged" and tab.is_visible("Download what was saved")
}

test "a saved book that can't be read gives way to a new one after a yes" {
  tab = open_tab("/shoots")
  tab.store(:local, "book", "damaged")
  tab.click("New shoot")
  tab.type("Title", "Pilot")
  click_each(tab, ["Mar 2", "Save"])
  expect tab.value("Title") == "Pilot" and tab.address() == "/shoots"
  click_each(tab, ["Cancel", "More", "Start an empty book"])
  expect tab.has_text(css("dialog"), "download it first")
  click_each(tab, ["Replace", "New shoot", "Mar 2"])
  tab.type("Title", "Pilot")
  tab.click("Save")
  tab.reload()
  expect tab.texts(css("h1")) == ["Pilot"] and tab.count(css(".notice")) == 0
}

type Source = backup | other_tab | last_visit

fn Source.bring(self, tab: BrowserTab, text: Str) {
  match self {
    :backup => {
      choose_backup(tab, text)
      tab.click("Replace")
    }
    :other_tab => tab.store(:local, "book", text)
    :last_visit => {
      tab.store(:local, "book", text, is_heard: false)
      tab.reload()
    }
  }
}

test "a book that lists someone twice is pointed out, however it came, until one is renamed" {
  set_time_limit(120s)
  tab = open_tab("/crew")
  text = backup(tab).replace(each("Jonas Weir", "Noor Haddad"), each("Ana Okafor", "ana  okafor"))
  each(Source.all).bring(tab, text)
  expect tab.texts(css(".notice.danger")) == [
    "Two people are called Ana Okafor, so one person could be booked twice. Under Crew, edit one to merge it into the other, or to rename or remove it.",
  ]

  tab.click(css("tbody tr:first-child button"))
  tab.type("Full name", "Io Park")
  tab.click("Save")
  expect tab.count(css(".notice.danger")) == 0
}

// The page wrote this before it knew of credits. In the sample, Ana's March 3 to 5 were canceled,
// and March 5 was then booked, canceled and booked again, for $2,800 in fees.
const before_credits: Str = embed "backups/before_credits.json"

test "a book from before credits opens with them, however it came" {
  set_time_limit(120s)
  tab = open_tab("/")
  each(Source.all).bring(tab, before_credits)
  expect fees_listed(tab) == [
    "Mar 5, 2027: Credited $700.00", "Mar 5, 2027: Credited $700.00", "Mar 4, 2027: $700.00",
    "Mar 3, 2027: $700.00", "$1,400.00 in all",
  ]
}

// The page wrote this before it knew of calls, just after Harbor Lights had canceled Priya.
const before_calls: Str = embed "backups/before_calls.json"

test "a book from before calls has none, even of its fees, however it came" {
  set_time_limit(120s)
  tab = open_tab("/")
  each(Source.all).bring(tab, each(before_calls, before_credits))
  expect fees_listed(tab).size > 1 and callees(tab) == []
}

// The page wrote this before it could merge. Priya was told of her fees, and then booked again.
const before_merges: Str = embed "backups/before_merges.json"

test "a book from before merges keeps its open calls, however it came" {
  set_time_limit(120s)
  tab = open_tab("/")
  each(Source.all).bring(tab, before_merges)
  expect callees(tab) == ["Priya"]
  expect said_to(tab, "Priya Raman").contains("fee of $1,350.00 for Mar 3–5 is credited")
}

test "a backup is the saved text while that can't be read, and the new book after a fresh start" {
  tab = open_tab("/")
  tab.click("Harbor Lights books")
  whole = tab.stored(:local, "book") else panic("the page has saved a change")
  cut = whole.first_bytes(whole.size - 20)
  Source.last_visit.bring(tab, cut)
  expect backup(tab) == cut
  tab.click("Download what was saved")
  expect tab.downloads().map(it => it.text()) == [cut, cut]
  click_each(tab, ["More", "Start an empty book", "Replace"])
  expect json.decode<Saved>(backup(tab)) == Saved { book: Book() }
}

type Damage = unharmed | cut_short | emptied | breaks_a_rule | other_text

fn Damage.done_to(self, text: Str) -> Text {
  match self {
    :unharmed => text
    :cut_short => text.first_bytes(text.size / 2)
    :emptied => ""
    :breaks_a_rule => text.replace(`"job":4,`, `"job":4,"booked_rate":1,`)
    :other_text => "\u{feff} Ayşe 🎬\r\n"
  }
}

type Arrival = heard | missed | reloaded

test "a backup is what's saved, whatever state that's in and whatever this tab was showing" {
  set_time_limit(120s)
  tab = open_tab("/")
  text = each(Damage.all).done_to(json.encode(json.decode<Saved>(before_merges)))
  if each(false, true) { tab.store(:local, "book", "damaged") }
  arrival = each(Arrival.all)
  tab.store(:local, "book", text, is_heard: arrival is :heard)
  if arrival is :reloaded { tab.reload() }
  expect backup(tab) == text and tab.stored(:local, "book") == text
}

test "a backup has the changes that couldn't be saved, unless what's saved can't be read" {
  is_damaged = each(false, true)
  tab = open_tab("/")
  if is_damaged { tab.store(:local, "book", "damaged") }
  tab.set_storage_full(true)
  click_each(tab, ["More", "Start an empty book", "Replace", "Download them now"])
  empty = json.encode(Saved { book: Book() })
  expect tab.downloads().map(it => it.text()) == [empty]
  expect backup(tab) == if is_damaged { "damaged" } else { empty }
}

test "Undo goes back 50 steps, even after the book is replaced" {
  set_time_limit(120s)
  (changes, people) = each((49, 8), (50, 0))
  tab = open_tab("/fees")
  click_each(tab, ["Start your own book", "Replace"])
  for percent in 0..changes {
    tab.type("Percentage", "{percent}")
    tab.click("Save terms")
  }

  expect saved_book(tab).log.size == changes
  for _ in 0..50 { tab.click("Undo") }
  expect saved_book(tab).book.people.size == people and tab.is_disabled("Undo")
}

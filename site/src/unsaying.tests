// Undo asks before it takes a marking back, and at no other time.
import test_tabs { BrowserTab, css, open_tab, wait }
import ./helpers/cast { harbor_news }
import ./helpers/doing {
  backup, choose_backup, click_each, move_harbor, on_job, release_rosa, tell,
}
import ./helpers/other_tab { in_another_tab }
import ./helpers/reading { callees, holds_on, saved_book }

with test_tabs

fn open_with_rosa_told() -> BrowserTab {
  tab = open_tab("/")
  release_rosa(tab)
  tell(tab, "Rosa Delgado")
  tab
}

// Presses Undo, and returns whether that asks.
fn undo_asks(tab: BrowserTab) -> Bool {
  wait(1s)
  tab.click("Undo")
  tab.is_visible("Reopen")
}

test "undoing a release asks nothing, and undoing its marking asks and names her" {
  tab = open_tab("/")
  release_rosa(tab)
  expect not undo_asks(tab) and callees(tab) == []
  release_rosa(tab)
  tell(tab, "Rosa Delgado")
  tab.click("Log")
  expect tab.texts(css("main li:first-child div > *")) == [
    "Rosa Delgado was told",
    "Hi Rosa Delgado, {harbor_news} We've released our hold on you for Mar 3–5.",
  ]

  told = saved_book(tab)
  expect undo_asks(tab) and tab.has_text(css("dialog"), "Rosa Delgado was told.")
  tab.click("Cancel")
  expect saved_book(tab) == told and undo_asks(tab)
  tab.click("Reopen")
  expect callees(tab) == ["Rosa"]
  tab.click("Board")
  expect not holds_on(tab, "Rosa Delgado").any(it => it.starts_with("Harbor Lights"))
}

test "the keyboard's undo asks too, and names everyone who was told" {
  tab = open_tab("/")
  move_harbor(tab)
  tell(tab, "Marco Bellini")
  click_each(tab, ["Told everyone", "Mark them told"])
  tab.press("ctrl+z")
  who = "Ana Okafor, Kofi Mensah, Priya Raman, Rosa Delgado, and Noor Haddad were told."
  expect tab.has_text(css("dialog"), who)
  wait(1s)
  tab.click("Reopen")
  expect callees(tab) == ["Ana", "Kofi", "Priya", "Rosa", "Noor"]
}

test "a marking is asked about under a later change, and again after Redo" {
  tab = open_with_rosa_told()
  on_job(tab, "Harbor Lights", ["Hold on Noor Haddad", "Release"])
  expect not undo_asks(tab) and undo_asks(tab)
  tab.click("Reopen")
  wait(1s)
  tab.click("Redo")
  expect callees(tab) == [] and undo_asks(tab)
  tab.click("Reopen")
  expect not undo_asks(tab) and tab.is_disabled("Undo")
}

test "undoing a restore asks nothing, even if the backup ends with a marking" {
  tab = open_with_rosa_told()
  choose_backup(tab, backup(tab))
  tab.click("Replace")
  expect not undo_asks(tab) and undo_asks(tab)
}

test "a yes doesn't erase what another tab saved while the question was open" {
  tab = open_with_rosa_told()
  expect undo_asks(tab)
  theirs = in_another_tab(
    tab,
    it => _ = it.add_person("Io Park", "Editor", 500_00),
    is_heard: each(true, false),
  )
  tab.click("Reopen")
  expect saved_book(tab) == theirs and tab.has_text(css(".toasts"), "That wasn't")
  tab.press("ctrl+z")
  expect not tab.is_visible("Reopen")
}

test "keys that are pressed while the question is open don't change what a yes takes back" {
  tab = open_with_rosa_told()
  on_job(tab, "Harbor Lights", ["Hold on Noor Haddad", "Release"])
  expect not undo_asks(tab) and undo_asks(tab)
  tab.press(each("ctrl+z", "ctrl+shift+z"))
  tab.click("Reopen")
  expect callees(tab) == ["Rosa"]
}

test "the keyboard's undo still works once the call that had the focus has gone" {
  tab = open_with_rosa_told()
  tab.press("ctrl+z")
  expect tab.has_text(css("dialog"), "Rosa Delgado was told.")
}

// Marking people told.
import test_tabs { BrowserTab, css, open_tab, wait }
import ./helpers/cast { field_notes, harbor, harbor_news, night_market, rosa }
import ./helpers/doing {
  backup, choose_backup, click_each, move_harbor, on_job, release_rosa, tell,
}
import ./helpers/opening { open_just_before_midnight }
import ./helpers/other_tab { in_another_tab, put_book }
import ./helpers/reading { callees, said_to, saved_book }
import ./rules/book { Book }
import ./rules/fixtures { hold, monday }

with test_tabs

test "moving back leaves only what differs from what each person was told" {
  set_time_limit(120s)
  tab = open_tab("/")
  move_harbor(tab)
  tell(tab, "Priya Raman")
  move_harbor(tab)
  expect callees(tab) == ["Ana", "Kofi", "Marco", "Priya"]
  expect said_to(tab, "Ana Okafor")
    == "{harbor_news} We've canceled your booking for Mar 3–5. "
      + "We now have second hold on you as Cinematographer for Mar 3–4. "
      + "We now have first hold on you as Cinematographer for Mar 5. "
      + "We owe you a cancellation fee of $2,100.00 for Mar 3–5."
  expect said_to(tab, "Kofi Mensah")
    == "{harbor_news} We now have second hold on you as Sound mixer for Mar 3–4."
  expect said_to(tab, "Marco Bellini") == "{harbor_news} Our challenge for Mar 3–4 has ended."
  released = "{harbor_news} We've released our hold on you for Mar 15–17."
  expect said_to(tab, "Priya Raman")
    == "{released} We now have first hold on you as First AD for Mar 3–5."

  on_job(tab, "Harbor Lights", ["Book first holds", "Book them"])
  expect callees(tab) == ["Ana", "Kofi", "Marco", "Priya", "Rosa", "Noor"]
  expect said_to(tab, "Priya Raman")
    == "{released} You're now booked as First AD at $900.00 a day for Mar 3–5. "
      + "The cancellation fee of $1,350.00 for Mar 3–5 is credited, so we no longer owe it."
}

test "a challenge that was told and then withdrawn has to be called off" {
  tab = open_tab("/")
  on_job(tab, "Field Notes", ["Hold on Ana Okafor", "Challenge", "Close"])
  tell(tab, "Ana Okafor")
  on_job(tab, "Field Notes", ["Withdraw"])
  expect said_to(tab, "Ana Okafor")
    == "Here's the latest on Field Notes. Our challenge for Mar 11–12 has ended."
}

test "one call covers all our shoots, and survives a reload and a backup" {
  set_time_limit(120s)
  tab = open_tab("/shoots")
  tab.click("New shoot")
  tab.type("Title", "Low Tide")
  click_each(tab, ["Mar 8", "Save", "Board", "Add hold"])
  tab.type("For", "Low Tide, Mar 8")
  tab.type("Person", "Priya Raman · First AD · held elsewhere")
  tab.click("Place hold")
  expect said_to(tab, "Priya Raman")
    == "Here's the latest on Low Tide. We now have second hold on you as First AD for Mar 8."
  tell(tab, "Priya Raman")
  on_job(tab, "Night Market", ["Hold on Priya Raman", "Release"])
  expected = "Here's the latest on Night Market. We've released our hold on you for Mar 8–9. "
    + "Here's the latest on Low Tide. We now have first hold on you as First AD for Mar 8."
  expect callees(tab) == ["Priya"] and said_to(tab, "Priya Raman") == expected
  tab.reload()
  expect callees(tab) == ["Priya"] and said_to(tab, "Priya Raman") == expected

  elsewhere = open_tab("/", browser: "phone")
  choose_backup(elsewhere, backup(tab))
  elsewhere.click("Replace")
  expect callees(elsewhere) == ["Priya"] and said_to(elsewhere, "Priya Raman") == expected
}

test "telling everyone takes a yes, logs each message, and changes no line or fee" {
  tab = open_tab("/")
  move_harbor(tab)
  _ = callees(tab)
  (before, messages) = (saved_book(tab), tab.texts(css(".message")))
  click_each(tab, ["Told everyone", "Cancel"])
  expect saved_book(tab) == before
  click_each(tab, ["Told everyone", "Mark them told"])
  expect callees(tab) == [] and tab.is_disabled("Told everyone")
  after = saved_book(tab).book
  expect after.diary == before.book.diary and after.fees == before.book.fees
  expect after.last_told.is_empty()
  tab.click("Log")
  expect tab.texts(css("main li:first-child div > *")) == ["6 people were told"] + messages
}

test "the log sets each message apart, and keeps other details together" {
  set_time_limit(120s)
  tab = open_tab("/")
  move_harbor(tab)
  _ = callees(tab)
  click_each(tab, ["Told everyone", "Mark them told", "Log"])
  expect tab.texts(css("main .message")).map(it => Text(it.cut(',').0)) == [
    "Hi Ana Okafor", "Hi Kofi Mensah", "Hi Marco Bellini", "Hi Priya Raman", "Hi Rosa Delgado",
    "Hi Noor Haddad",
  ]

  for i in 1..6 { expect gap_below(tab, 1, i) >= 8.0 }
  expect gap_below(tab, 2, 1) < 1.0
}

// The pixels between one of a log entry's details and the next, both counted from 1.
fn gap_below(tab: BrowserTab, entry: Int, detail: Int) -> F64 {
  above = tab.bounding_box(css("main li:nth-child({entry}) p:nth-of-type({detail})"))
  below = tab.bounding_box(css("main li:nth-child({entry}) p:nth-of-type({detail + 1})"))
  below.y - (above.y + above.height)
}

// Night Market lets Rosa go on March 8.
fn add_to_rosas_news(edit book: Book) {
  book.act(night_market, rosa, [monday + 7], :release, monday)
}

test "Told doesn't cover news that wasn't on the screen" {
  tab = open_tab("/")
  release_rosa(tab)
  _ = callees(tab)
  in_another_tab(tab, it => add_to_rosas_news(edit it), is_heard: false)
  tab.click("Told Rosa Delgado")
  expect tab.has_text(css(".toasts"), "another tab has just changed")
  expect said_to(tab, "Rosa Delgado").contains("Night Market")
  tell(tab, "Rosa Delgado")
  expect callees(tab) == [] and saved_book(tab).log[0].details[0].contains("Night Market")
}

test "telling everyone asks again if another tab has changed the news" {
  tab = open_tab("/")
  release_rosa(tab)
  _ = callees(tab)
  tab.click("Told everyone")
  expect tab.is_visible("This closes the call for Rosa Delgado.")
  in_another_tab(tab, it => add_to_rosas_news(edit it), is_heard: each(true, false))
  tab.click("Mark them told")
  expect tab.has_text(css("dialog"), "The news has changed") and tab.count(css(".call")) == 1
  wait(1s)
  tab.click("Mark them told")
  expect callees(tab) == [] and saved_book(tab).log[0].details[0].contains("Night Market")
}

test "telling everyone doesn't ask again for a new title, and logs the message that was shown" {
  tab = open_tab("/")
  release_rosa(tab)
  _ = callees(tab)
  tab.click("Told everyone")
  in_another_tab(tab, it => it.rename_job(harbor, "Harbor Nights", ""), is_heard: each(true, false))
  tab.click("Mark them told")
  expect tab.count(css("dialog")) == 0 and callees(tab) == []
  expect saved_book(tab).log[0].details[0].contains(harbor_news)
}

test "telling everyone asks again after midnight just if that has changed the news" {
  tab = open_just_before_midnight("/")
  day = each(monday, monday + 1)
  var book = fixtures.small_book()
  hold(edit book, fixtures.harbor, fixtures.ana, [monday + 1])
  hold(edit book, fixtures.harbor, fixtures.ben, [day])
  put_book(tab, book)
  _ = callees(tab)
  tab.click("Told everyone")
  wait(6s)
  tab.click("Mark them told")
  expect tab.is_visible("The news has changed since you were asked. This closes the call for Ana.")
    == (day == monday)
  expect tab.count(css(".call")) == if day == monday { 1 } else { 0 }
}

test "a double click on Told closes only one call" {
  tab = open_tab("/")
  move_harbor(tab)
  _ = callees(tab)
  wait(1s)
  tab.double_click("Told Ana Okafor")
  expect callees(tab) == ["Kofi", "Marco", "Priya", "Rosa", "Noor"]
}

test "news that has lapsed or canceled out takes no room after the next change" {
  first = open_tab("/")
  release_rosa(first)
  on_job(first, "Field Notes", ["Hold on Ana Okafor", "Challenge", "Withdraw the challenge"])
  expect saved_book(first).book.last_told.size == 3
  first.close()
  wait(5 * 24h)
  later = open_tab("/fees")
  later.type("Percentage", "25")
  later.click("Save terms")
  expect saved_book(later).book.last_told.is_empty()
}

test "someone with an open call can't be removed, and the form says why" {
  why = "Noor Haddad can't be removed while they have an open call."
  tab = open_tab("/")
  on_job(tab, "Harbor Lights", ["Hold on Noor Haddad", "Release", "Crew", "Edit Noor Haddad"])
  expect tab.is_visible(why) and not tab.is_visible("Remove")
  tab.click("Cancel")
  tell(tab, "Noor Haddad")
  click_each(tab, ["Crew", "Edit Noor Haddad"])
  expect not tab.is_visible(why)
  tab.click("Remove")
  expect tab.count(css("tbody b")) == 7
}

test "a shoot that's called off can't be removed until everyone is told, and the form says why" {
  why = "This shoot can't be removed while an open call has news of it."
  tab = open_tab("/")
  on_job(tab, "Field Notes", ["Call off", "Call off and release everyone", "Edit"])
  expect tab.is_visible(why) and not tab.is_visible("Remove")
  tab.click("Cancel")
  expect callees(tab) == ["Ana", "Jonas", "Kofi", "Marco", "Priya"]
  click_each(tab, ["Told everyone", "Mark them told"])
  on_job(tab, "Field Notes", ["Edit"])
  expect not tab.is_visible(why)
  tab.click("Remove")
  expect not saved_book(tab).book.jobs.has(field_notes)
}

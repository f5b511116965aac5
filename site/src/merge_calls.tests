// The call that's left by a merge of two entries that were told different things.
import test_tabs { BrowserTab, open_tab }
import ./helpers/cast { ana_option, field_news, field_option, priya_option }
import ./helpers/doing { add_person, ask_to_merge, on_job, place_hold, tell }
import ./helpers/reading { callees, said_to, saved_book }

with test_tabs

// Both are told that Field Notes has booked them, and P. Raman's booking is then canceled.
fn open_with_two_priyas(rate: Str) -> BrowserTab {
  tab = open_tab("/")
  add_person(tab, "P. Raman", "First AD", rate)
  place_hold(tab, field_option, "P. Raman · First AD · free")
  for name in ["Priya Raman", "P. Raman"] {
    on_job(tab, "Field Notes", ["Hold on {name}", "Book", "Close"])
    tell(tab, name)
  }

  on_job(tab, "Field Notes", ["Hold on P. Raman", "Release", "Cancel booking"])
  tab
}

test "someone who was told of two rates has a call that gives the right one" {
  set_time_limit(120s)
  (from, into, kept) = each(
    ("P. Raman", priya_option, "Priya Raman"),
    ("Priya Raman", "P. Raman · First AD", "P. Raman"),
  )
  tab = open_with_two_priyas("1200")
  _ = ask_to_merge(tab, from, into)
  tab.click("Merge them")
  for _ in 0..2 {
    expect callees(tab).size == 1
    expect said_to(tab, kept)
      == "{field_news} You're now booked as First AD at $900.00 a day for Mar 11–13."
    tab.reload()
  }

  tell(tab, kept)
  expect callees(tab) == []
}

test "that call outlasts a second merge, and a reload" {
  set_time_limit(120s)
  tab = open_with_two_priyas("1200")
  _ = ask_to_merge(tab, "P. Raman", priya_option)
  tab.click("Merge them")
  add_person(tab, "Priya R", "First AD", "950")
  _ = ask_to_merge(tab, "Priya Raman", "Priya R · First AD")
  tab.click("Merge them")
  tab.reload()
  expect callees(tab) == ["Priya"]
  expect said_to(tab, "Priya R")
    == "{field_news} You're now booked as First AD at $900.00 a day for Mar 11–13."
}

test "that call only says that the booking is canceled, once it is" {
  set_time_limit(120s)
  tab = open_with_two_priyas("1200")
  _ = ask_to_merge(tab, "P. Raman", priya_option)
  tab.click("Merge them")
  on_job(tab, "Field Notes", ["Hold on Priya Raman", "Release", "Cancel booking"])
  expect said_to(tab, "Priya Raman") == "{field_news} We've canceled your booking for Mar 11–13."
  expect saved_book(tab).book.fees == []
}

test "someone who was told of the same booking twice has no call" {
  set_time_limit(120s)
  tab = open_with_two_priyas("900")
  _ = ask_to_merge(tab, "P. Raman", priya_option)
  tab.click("Merge them")
  expect callees(tab) == []
}

test "someone who was told of two places in line has a call about just those days" {
  set_time_limit(120s)
  tab = open_tab("/")
  add_person(tab, "A. Okafor", "Cinematographer", "1400")
  place_hold(tab, field_option, "A. Okafor · Cinematographer · free")
  tell(tab, "A. Okafor")
  on_job(tab, "Field Notes", ["Hold on Ana Okafor", "Release"])
  _ = ask_to_merge(tab, "A. Okafor", ana_option)
  tab.click("Merge them")
  expect callees(tab) == ["Ana"]
  expect said_to(tab, "Ana Okafor")
    == "{field_news} We now have second hold on you as Cinematographer for Mar 11–12."
}

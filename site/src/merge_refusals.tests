// The merges that are refused, and what the page says of them.
import test_tabs { BrowserTab, css, open_tab, wait }
import ./helpers/cast {
  ana, ana_option, blue_door, double, harbor, night_market, redwing, tess, tess_option,
}
import ./helpers/doing { click_each, pick_to_merge }
import ./helpers/opening { open_with_double }
import ./helpers/other_tab { put_book }
import ./helpers/reading { saved_book }
import ./rules/book { Book }
import ./rules/fixtures { book_for, hold, march, monday, owe }
import ./rules/histories { start }

with test_tabs

// Tries to merge Double, and returns why that's refused.
fn refusal(tab: BrowserTab, into: Str) -> Text {
  before = saved_book(tab)
  pick_to_merge(tab, "Double", into)
  tab.click("Merge")
  expect tab.count(css("dialog")) == 1 and saved_book(tab) == before
  tab.texts(css(".problem"))[0].strip_prefix("These two can't be merged. ") else panic("it says so")
}

test "a merge that would book someone twice is refused, even for a day that's over" {
  open_with_double(it => {
    job = it.add_job("", "Moth", [march(3), march(4)], is_outside: true)
    for day in [3, 4] { book_for(edit it, job, double, march(day)) }
  }).close()

  wait(each(0, 30) * 24h)
  expect refusal(open_tab("/"), ana_option)
    == "One is booked by Harbor Lights and the other by Moth for Mar 3–4, and nobody can be booked twice on one day."
}

test "a refusal gives all that's in the way, with the soonest first" {
  tab = open_with_double(it => {
    for person in [double, ana] { owe(edit it, harbor, person, march(5)) }
    hold(edit it, redwing, double, [march(2)])
    for job in [blue_door, night_market] { hold(edit it, job, double, [march(8)]) }
    it.act(night_market, double, [march(8)], :challenge(start), monday)
    book_for(edit it, it.add_job("", "Moth", [march(8)], is_outside: true), ana, march(8))
  })

  expect refusal(tab, ana_option)
    == "Redwing has both entries for Mar 2, and no job can be in one person's line twice. "
      + "Harbor Lights owes each entry a fee for Mar 5, and can't owe one person two for a day. "
      + "Night Market's challenge for Mar 8 has to be settled first, since the other entry has a booking or a challenge then."
}

test "two fees for one day are refused, since neither may be dropped" {
  tab = open_with_double(it => {
    for person in [double, tess] { owe(edit it, harbor, person, march(3)) }
  })

  expect refusal(tab, tess_option)
    == "Harbor Lights owes each entry a fee for Mar 3, and can't owe one person two for a day."
}

test "a merge needs someone else to keep" {
  tab = open_tab("/crew")
  click_each(tab, ["Edit Ana Okafor", "Merge into…", "Merge"])
  expect tab.is_visible("Choose the entry to keep.")
  var book = Book()
  _ = book.add_person("Io Park", "Editor", 500_00)
  put_book(tab, book)
  click_each(tab, ["Cancel", "Edit Io Park"])
  expect tab.is_visible("Remove") and not tab.is_visible("Merge into…")
}

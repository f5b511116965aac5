// Merging an entry that a shoot owes a fee with one that it has booked for the same day.
import test_tabs { BrowserTab, css, open_tab, wait }
import ./helpers/cast { ana_option, harbor_news, harbor_option, tess_option }
import ./helpers/doing {
  add_person, ask_to_merge, click_each, on_job, pick_to_merge, place_hold, tell,
}
import ./helpers/reading { callees, fees_by_name, fees_listed, said_to, saved_book }

with test_tabs

const tess_l_option = "Tess L · Gaffer"
const is_credited = "is credited, for days on which a shoot owes one entry and has the other booked"

// Harbor Lights owes Tess L $900 for Mar 3–5, and has booked Tess Lindqvist. Both have been told.
fn open_with_two_tesses(unticked: [Str] = []) -> BrowserTab {
  tab = open_tab("/")
  add_person(tab, "Tess L", "Gaffer", "600")
  place_hold(tab, harbor_option, "Tess L · Gaffer · free")
  on_job(tab, "Harbor Lights", ["Hold on Tess L", "Book", "Release", "Cancel booking"])
  place_hold(tab, harbor_option, "Tess Lindqvist · Gaffer · free", unticked: unticked)
  on_job(tab, "Harbor Lights", ["Hold on Tess Lindqvist", "Book", "Close"])
  for name in ["Tess L", "Tess Lindqvist"] { tell(tab, name) }
  tab
}

fn expect_all_credited(tab: BrowserTab, name: Str) {
  expect fees_by_name(tab) == List.filled(3, Text("{name}: Credited $300.00"))
  expect fees_listed(tab).last() == "$0.00 in all"
  expect callees(tab) == ["Tess"]
  expect said_to(tab, name)
    == "{harbor_news} The cancellation fee of $900.00 for Mar 3–5 is credited, so we no longer owe it."
}

test "a merge credits the fees for days that the other entry is booked, and says so" {
  set_time_limit(120s)
  tab = open_with_two_tesses()
  details: List<Text> = [
    "0 held or booked days and $0.00 in owed fees go across.",
    "$900.00 {is_credited}, and $0.00 is still owed.",
  ]

  expect ask_to_merge(tab, "Tess L", tess_option).ends_with(details.join(" "))
  tab.click("Merge them")
  expect saved_book(tab).log[0].details == details
  for _ in 0..2 {
    expect_all_credited(tab, "Tess Lindqvist")
    on_job(tab, "Harbor Lights", [])
    expect tab.texts(css(".figure"))[0] == "$8,760.00"
    tab.reload()
  }
}

test "one Undo brings back both entries, and what was owed" {
  set_time_limit(120s)
  tab = open_with_two_tesses()
  before = saved_book(tab)
  _ = ask_to_merge(tab, "Tess L", tess_option)
  click_each(tab, ["Merge them", "Undo"])
  expect saved_book(tab) == before
  expect fees_listed(tab).last() == "$900.00 in all" and callees(tab) == []
}

test "the fees are credited whichever entry is kept, and once their days are over" {
  set_time_limit(120s)
  (from, into, kept, days_later) = each(
    ("Tess Lindqvist", tess_l_option, "Tess L", 0),
    ("Tess L", tess_option, "Tess Lindqvist", 7),
  )
  open_with_two_tesses().close()
  wait(days_later * 24h)
  tab = open_tab("/")
  expect ask_to_merge(tab, from, into).ends_with(" $900.00 {is_credited}, and $0.00 is still owed.")
  tab.click("Merge them")
  expect_all_credited(tab, kept)
}

test "the fees for days that aren't booked are still owed" {
  set_time_limit(120s)
  (from, into, across) =
    each(("Tess L", tess_option, "$600.00"), ("Tess Lindqvist", tess_l_option, "$0.00"))
  tab = open_with_two_tesses(unticked: ["Thu, Mar 4", "Fri, Mar 5"])
  expect ask_to_merge(tab, from, into).ends_with(
    " and {across} in owed fees go across. $300.00 {is_credited}, and $600.00 is still owed."
  )

  tab.click("Merge them")
  expect fees_listed(tab) == [
    "Mar 5, 2027: $300.00",
    "Mar 4, 2027: $300.00",
    "Mar 3, 2027: Credited $300.00",
    "$600.00 in all",
  ]
}

test "the merge is refused once that booking is canceled too" {
  set_time_limit(120s)
  tab = open_with_two_tesses()
  on_job(tab, "Harbor Lights", ["Hold on Tess Lindqvist", "Release", "Cancel booking"])
  pick_to_merge(tab, "Tess L", tess_option)
  expect tab.has_text(css(".problem"), "Harbor Lights owes each entry a fee for Mar 3–5")
}

test "a fee that's credited before anyone heard of it makes no call" {
  set_time_limit(120s)
  tab = open_tab("/")
  add_person(tab, "A. Okafor", "Cinematographer", "1400")
  place_hold(tab, harbor_option, "A. Okafor · Cinematographer · free")
  on_job(tab, "Harbor Lights", ["Hold on A. Okafor", "Book", "Close"])
  tell(tab, "A. Okafor")
  on_job(tab, "Harbor Lights", ["Hold on A. Okafor", "Release", "Cancel booking"])
  expect ask_to_merge(tab, "A. Okafor", ana_option).contains(" $2,100.00 {is_credited}")
  tab.click("Merge them")
  expect fees_by_name(tab) == List.filled(3, Text("Ana Okafor: Credited $700.00"))
  on_job(tab, "Harbor Lights", [])
  expect tab.texts(css(".figure"))[0] == "$6,900.00" and callees(tab) == []
}

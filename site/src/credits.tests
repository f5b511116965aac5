// A fee is credited when its shoot books that person for that day again.
import test_tabs { BrowserTab, css, open_tab, wait }
import ./helpers/doing { click_each }
import ./helpers/reading { fees_listed }

with test_tabs

// What Fees lists once Ana's booking for Harbor Lights is canceled.
const three_fees: List<Text> = [
  "Mar 5, 2027: $700.00",
  "Mar 4, 2027: $700.00",
  "Mar 3, 2027: $700.00",
  "$2,100.00 in all",
]

fn cancel_ana() -> BrowserTab {
  tab = open_tab("/shoots/1")
  click_each(tab, ["Hold on Ana Okafor", "Release", "Cancel booking"])
  tab
}

fn hold_ana(tab: BrowserTab) {
  tab.click("Hold someone as Cinematographer")
  tab.type("Person", "Ana Okafor · Cinematographer · held elsewhere")
  tab.click("Place hold")
}

// This books the days with first hold. For Harbor Lights that's March 5, since Redwing has moved
// up.
fn book_ana(tab: BrowserTab) { click_each(tab, ["Hold on Ana Okafor", "Book", "Close"]) }

fn last_in_log(tab: BrowserTab) -> List<Text> {
  tab.click("Log")
  tab.texts(css("ol > li:first-child p"))
}

test "a shoot that moves away and back owes nothing to those whom it books again" {
  tab = open_tab("/shoots/1")
  click_each(tab, ["Move", "Start Mar 15: 6 of 6 secure, $3,450.00 in fees", "Move to these days"])
  click_each(tab, ["Move", "Mar 3", "Mar 4", "Mar 5", "Mar 15", "Mar 16", "Mar 17"])
  expect tab.texts(css(".preview .figure")) == ["$0.00"]
  tab.click("Move to these days")
  expect tab.texts(css(".figure")) == ["$0.00", "$0.00", "$3,450.00"]
  tab.click("Book first holds")
  expect tab.is_visible("This books Priya Raman, Rosa Delgado, and Noor Haddad, for $5,450.00.")
  tab.click("Book them")
  expect fees_listed(tab) == [5, 4, 3].map(day => "Mar {day}, 2027: Credited $450.00") + three_fees
  expect last_in_log(tab)[3..]
    == [3, 4, 5].map(day => "Priya Raman's fee of $450.00 for Mar {day} is credited.")
}

test "a hold credits nothing, and a booking credits its own day until it's undone" {
  tab = cancel_ana()
  hold_ana(tab)
  expect tab.texts(css(".figure")) == ["$2,700.00", "$1,350.00", "$2,100.00"]
  book_ana(tab)
  expect tab.texts(css(".figure")) == ["$4,100.00", "$2,050.00", "$1,400.00"]
  expect fees_listed(tab) == [
    "Mar 5, 2027: Credited $700.00",
    "Mar 4, 2027: $700.00",
    "Mar 3, 2027: $700.00",
    "$1,400.00 in all",
  ]
  expect last_in_log(tab) == [
    "Harbor Lights books Ana Okafor, Mar 5.",
    "Ana Okafor's fee of $700.00 for Mar 5 is credited.",
  ]
  tab.click("Undo")
  expect fees_listed(tab) == three_fees
}

test "canceling again is charged afresh, by the notice at that time" {
  (days_later, fee, total) = each((0, "$700.00", "$2,100.00"), (3, "$1,400.00", "$2,800.00"))
  earlier = cancel_ana()
  hold_ana(earlier)
  book_ana(earlier)
  earlier.close()
  wait(days_later * 24h)

  tab = open_tab("/shoots/1")
  tab.click("Hold on Ana Okafor")
  for day in ["Wed, Mar 3", "Thu, Mar 4"] {
    if tab.is_checked(day) { tab.click(day) }
  }

  tab.click("Release")
  expect tab.is_visible("It's for Mar 5. Cancellation fees come to {fee}.")
  click_each(tab, ["Cancel booking", "Close"])
  expect fees_listed(tab) == [
    "Mar 5, 2027: {fee}", "Mar 5, 2027: Credited $700.00", "Mar 4, 2027: $700.00",
    "Mar 3, 2027: $700.00", "{total} in all",
  ]
  expect last_in_log(tab) == [
    "Harbor Lights gives up its booking on Ana Okafor, Mar 5.",
    "Ana Okafor is owed {fee} for Mar 5.",
  ]
}

test "a booking by another company, or by another shoot of ours, credits nothing" {
  tab = cancel_ana()
  tab.visit("/shoots/4")
  book_ana(tab)
  expect tab.texts(css(`[aria-label="Hold on Ana Okafor"] .cell > span`)).all(it => it == "Booked")
  click_each(tab, ["Shoots", "New shoot", "Mar 5"])
  tab.type("Title", "Low Tide")
  tab.click("Save")
  tab.type("Role to fill", "Cinematographer")
  click_each(tab, ["Add role", "Hold someone as Cinematographer"])
  tab.type("Person", "Ana Okafor · Cinematographer · free")
  tab.click("Place hold")
  book_ana(tab)
  expect tab.texts(css(".figure")) == ["$1,400.00", "$700.00", "$0.00"]
  expect fees_listed(tab) == three_fees
}

test "answering a challenge with a booking credits the fee too" {
  tab = open_tab("/shoots/1")
  click_each(tab, ["Hold on Priya Raman", "Release", "Cancel booking", "Hold someone as First AD"])
  tab.type("Person", "Priya Raman · First AD · free")
  tab.click("Place hold")
  tab.visit("/shoots/4")
  tab.click("Hold someone")
  tab.type("Person", "Priya Raman · First AD · held elsewhere")
  click_each(tab, ["Place hold", "Hold on Priya Raman", "Challenge", "Close"])

  // This is the latest of the three deadlines, and it's for March 3 and 4.
  tab.click(css(".challenge:last-child button", text: "Harbor Lights books"))
  expect fees_listed(tab) == [
    "Mar 5, 2027: $450.00",
    "Mar 4, 2027: Credited $450.00",
    "Mar 3, 2027: Credited $450.00",
    "$450.00 in all",
  ]
}

// Whatever happens between a quote and the click that accepts it, the bookings that go and the
// fees that are run up are the last ones that the page showed.
import test_tabs { BrowserTab, css, open_tab, wait }
import ./helpers/cast { ana, field_notes, harbor, priya, redwing }
import ./helpers/doing { click_each }
import ./helpers/opening { open_just_before_midnight }
import ./helpers/other_tab { in_another_tab }
import ./helpers/reading { saved_book }
import ./rules/book { Book }
import ./rules/diary { Step }
import ./rules/fees
import ./rules/fixtures { monday, tuesday }

with test_tabs

table Way  | steps: List<Text>                 | quote: Str           | accept: Str {
  release  | ["Hold on Ana Okafor", "Release"] | "dialog:not(.modal)" | "Cancel booking"
  move     | ["Move", "Mar 3", "Mar 6"]        | ".preview .figure"   | "Move to these days"
  call_off | ["Call off"]                      | ".preview .figure"   | "Call off and release everyone"
}

type Surprise = nothing | midnight | new_terms(is_heard: Bool) | rebooked(is_heard: Bool)

fn Surprise.happen(self, tab: BrowserTab) {
  match self {
    :nothing => {}
    :midnight => wait(6s)
    :new_terms(is_heard) =>
      in_another_tab(tab, it => it.terms.part_percent = 80, is_heard: is_heard)
    :rebooked(is_heard) => in_another_tab(tab, it => rebook_ana(edit it), is_heard: is_heard)
  }
}

// Her March 3 is canceled for free, and booked again at a higher rate.
fn rebook_ana(edit book: Book) {
  book.act(harbor, ana, [monday + 2], :release, monday - 30)
  book.act(harbor, ana, [monday + 2], :hold("Cinematographer"), monday)
  book.act(redwing, ana, [monday + 2], :give_way, monday)
  book.act(harbor, ana, [monday + 2], :book(2000_00), monday)
}

test "the fees that are charged are the last that were quoted, as of that day" {
  set_time_limit(120s)
  way = each(Way.all)
  surprise = each(
    Surprise.nothing,
    :midnight,
    :new_terms(true),
    :new_terms(false),
    :rebooked(true),
    :rebooked(false),
  )
  tab = if surprise is :midnight {
    open_just_before_midnight("/shoots/1")
  } else {
    open_tab("/shoots/1")
  }

  tab.click("Redwing books")
  click_each(tab, way.steps)
  surprise.happen(tab)

  // The page may ask once more, but not for ever.
  var quoted = ""
  for _ in 0..2 {
    if not saved_book(tab).book.fees.is_empty() { break }
    quoted = tab.texts(css(way.quote)).join(" ")
    tab.click(way.accept)
  }

  charged = saved_book(tab).book.fees
  expect quoted.contains("${(fees.total(charged) / 100).with_commas()}.00")
  expect not charged.is_empty()
  expect charged.all(fee => fee.canceled_on == if surprise is :midnight { tuesday } else { monday })
}

test "the bookings that are canceled are the last that were asked about" {
  set_time_limit(120s)
  tab = open_tab("/shoots/3")
  click_each(tab, ["Hold on Priya Raman", "Fri, Mar 12", "Book", "Fri, Mar 12", "Release"])

  // She's booked on March 11 and 13, and held on the 12th. Canceling is free on all three.
  (step, day) = (each(Step.book(900_00), :release), each(11..=13))
  theirs = in_another_tab(
    tab,
    it => it.act(field_notes, priya, [monday + day - 1], step, monday),
    is_heard: each(true, false),
  )

  var asked = ""
  for _ in 0..2 {
    if saved_book(tab) != theirs { break }
    asked = tab.texts(css(Way.release.quote)).join(" ")
    tab.click("Cancel booking")
  }

  canceled = match (step, day) {
    (:book(_), 12) => "Mar 11–13"
    (:release, 11) => "Mar 13"
    (:release, 13) => "Mar 11"
    else => "Mar 11, Mar 13"
  }

  expect asked.contains("It's for {canceled}. ")
  expect saved_book(tab).book.diary.spots_of(field_notes).all(spot => spot.person != priya)
}

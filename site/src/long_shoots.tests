// Moving a long shoot. A test's clock doesn't count work, so its time limit stands in for one.
import test_tabs { BrowserTab, css, open_tab, wait }
import ./helpers/doing { click_each }
import ./helpers/opening { open_just_before_midnight }
import ./helpers/other_tab { put_book }
import ./helpers/reading { saved_book }
import ./rules/basics { Day, PersonId }
import ./rules/book { Book }
import ./rules/fees
import ./rules/fixtures { april_5, confirm, monday, season, season_book }
import ./rules/forecast

with test_tabs

fn open_move(tab: BrowserTab, book: Book) {
  put_book(tab, book)
  tab.click("Move")
}

test "80 people on 100 days can be moved without the page freezing" {
  set_time_limit(120s)
  tab = open_tab("/shoots/1")
  open_move(tab, season_book(80, 100))
  wait(1s)
  click_each(tab, ["Start Apr 12: 80 of 80 secure, $0.00 in fees", "Apr 17"])
  expect tab.texts(css(".preview .figure")) == ["$0.00"] and tab.count(css(".gaps")) == 0
  tab.click("Move to these days")
  moved = saved_book(tab).book
  days = moved.jobs[season].days
  expect days.size == 101 and days[0] == april_5 + 7 and moved.diary.lines.size == 80 * 101
  for person, _ in moved.people {
    expect days.all(day => moved.line(person, day).can_book(season))
  }
}

// Each start date's figures, if it has any yet.
fn figures(tab: BrowserTab) -> List<Text?> {
  List.filled_by(21, i => {
    label = try tab.attribute(css(".starts > :nth-child({i + 1})"), "aria-label")
    Text(try label.cut_text(": ").1)
  })
}

test "a start date can be picked before the comparison has filled in" {
  set_time_limit(120s)
  tab = open_tab("/shoots/1")
  open_move(tab, season_book(20, 15))
  tab.click("Start Apr 18")
  expect figures(tab).last() == some(none) and tab.count(css(".starts .pending")) > 0
  expect tab.texts(css(".picked")) == ["Apr 18–22, Apr 25–29, May 2–6"]
  wait(1s)
  expect figures(tab).all(it => it == "20 of 20 secure, $0.00 in fees")
  expect tab.count(css(".starts .pending")) == 0
}

// What each start date's own move would come to, for a shoot that's under way.
fn right_figures(book: Book, days: [Day], today: Day) -> List<Text?> {
  List.filled_by(21, i => {
    found = forecast.of_move(book, season, forecast.starting_on(days, today + i, today), today)
    dollars = fees.total(found.effects.fees) / 100
    Text("{found.security.secure_count()} of 20 secure, ${dollars.with_commas()}.00 in fees")
  })
}

type Upset = other_days | other_book | midnight

test "the comparison shows no figure from before the days, the book or the date changed" {
  set_time_limit(120s)
  var book = season_book(20, 15), today = monday
  var days: List<Day> = book.jobs[season].days.map(day => day - april_5 + monday)
  book.move_job(season, days, today)
  confirm(edit book, season, PersonId(1), days)
  before = right_figures(book, days, today)

  (upset, is_filled_in) = (each(Upset.all), each(false, true))
  tab = open_just_before_midnight("/shoots/1")
  if upset is :midnight { wait(5s) }
  open_move(tab, book)
  wait(if is_filled_in { 1s } else { 50ms })
  expect figures(tab)[1] == before[1] and (figures(tab) == before) == is_filled_in
  match upset {
    :other_days => {
      tab.click("Mar 2")
      _ = days.remove(1)
    }
    :other_book => {
      confirm(edit book, season, PersonId(2), days)
      put_book(tab, book)
    }
    :midnight => {
      tab.hide()
      tab.show()
      today += 1
    }
  }

  right = right_figures(book, days, today)
  expect right[..3] != before[..3]
  for _ in 0..6 {
    for i, shown in figures(tab) { expect shown is none or shown == right[i] }
    wait(50ms)
  }

  expect figures(tab) == right
}

test "the comparison stops if another tab removes the shoot" {
  set_time_limit(120s)
  tab = open_tab("/shoots/1")
  open_move(tab, season_book(20, 15))
  wait(50ms)
  put_book(tab, Book())
  wait(1s)
  expect tab.count(css("dialog")) == 0 and tab.is_visible("See all shoots")
}

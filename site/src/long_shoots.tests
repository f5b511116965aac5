// Moving a long shoot. A test's clock doesn't count work, so its time limit stands in for one.
import json
import test_tabs { BrowserTab, becomes_true, css, open_tab, wait }
import ./reading { saved_book }
import ./rules/book { Book }
import ./rules/fixtures { april_5, season, season_book }
import ./store { Saved }

with test_tabs

fn open_move(book: Book) -> BrowserTab {
  tab = open_tab("/crew")
  tab.store(:local, "book", json.encode(Saved { book }))
  tab.visit("/shoots/1")
  tab.click("Move")
  tab
}

test "80 people on 100 days can be moved without the page freezing" {
  set_time_limit(120s)
  tab = open_move(season_book(80, 100))
  start = "Start Apr 12: 80 of 80 secure, $0.00 in fees"
  expect becomes_true(2s, () => tab.is_visible(start))
  for target in [start, "Apr 17"] { tab.click(target) }
  expect tab.texts(css(".preview .figure")) == ["$0.00"] and tab.count(css(".gaps")) == 0
  tab.click("Move to these days")
  moved = saved_book(tab).book
  days = moved.jobs[season].days
  expect days.size == 101 and days[0] == april_5 + 7 and moved.diary.lines.size == 80 * 101
  for person, _ in moved.people {
    expect days.all(day => moved.line(person, day).can_book(season))
  }
}

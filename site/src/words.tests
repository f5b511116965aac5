import messages
import ./rules/effects { between }
import ./rules/fixtures { acme, ana, confirm, harbor, hold, monday, small_book, tuesday }

with Intl = messages.English {}

test "days are joined into runs" {
  expect dates([monday + 7, monday, monday + 1, monday + 2]) == "Mar 1–3, Mar 8"
  expect dates([monday - 1, monday]) == "Feb 28 – Mar 1"
  expect dates([]) == ""
}

// Each of these days is within three of a New Year, from 2026's to 2029's.
type NewYear = Int where 2026 <= it <= 2029
type Nudge = Int where -3 <= it <= 3

fn near(new_year: Int, nudge: Int) -> Day {
  (Date.parse("{new_year}-01-01") else panic("a valid date")).day_number() + nudge
}

test "full dates name each day's year, unless all are in this one" (
  picks: List<(NewYear, Nudge)>,
  now: (NewYear, Nudge),
) {
  year_of = picks.map(((new_year, nudge)) => if nudge < 0 { new_year - 1 } else { Int(new_year) })
  this_year: Int = if now.1 < 0 { now.0 - 1 } else { now.0 }
  text = full_dates(picks.map(((new_year, nudge)) => near(new_year, nudge)), near(now.0, now.1))
  for candidate in 2025..=2029 {
    expect text.contains("{candidate}")
      == (year_of.has(candidate) and year_of.any(it => it != this_year))
  }
}

test "ranks are ordinals" {
  expect [1, 2, 3, 4, 11, 12, 21].map(ordinal)
    == ["1st", "2nd", "3rd", "4th", "11th", "12th", "21st"]
}

test "a countdown never says 0m while there's time left" {
  now = Clock.now()
  expect countdown(now + 24h, now) == "24h 00m left"
  expect countdown(now + 1s, now) == "1m left"
  expect countdown(now, now) == "Time's up"
  expect countdown(now, now + 65m) == "1h 05m overdue"
  expect countdown(now, now + 80h) == "3 days overdue"
}

test "a release is told with its promotion and its fee" {
  var before = small_book()
  for id in [harbor, acme] { hold(edit before, id, ana, [monday, tuesday]) }
  confirm(edit before, harbor, ana, [monday, tuesday])
  var after = copy before
  after.act(harbor, ana, [monday, tuesday], :release, monday - 7)
  expect effects(after, between(before, after)) == [
    "Harbor gives up its booking on Ana, Mar 1–2.",
    "Acme moves up to 1st hold on Ana, Mar 1–2.",
    "Ana is owed $300.00 for Mar 1.",
  ]
}

test "days that only differ in their role make one sentence" {
  before = small_book()
  var after = copy before
  hold(edit after, harbor, ana, [monday])
  hold(edit after, harbor, ana, [tuesday], role: "Grip")
  expect effects(after, between(before, after)) == ["Harbor gets 1st hold on Ana, Mar 1–2."]
}

test "a name is shortened without cutting a character" {
  expect short_name("Harbor  Lights") == "HL" and short_name("Éclair") == "Écl"
}

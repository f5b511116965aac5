import ./fixtures { monday, season, season_book }

test "sliding a shoot keeps its gaps, and leaves the days that are over" {
  expect starting_on([10, 11, 14], 20, 5) == [20, 21, 24]
  expect starting_on([10, 11, 14], 20, 11) == [10, 20, 23]
  expect starting_on([10], 20, 11) == [10]
}

type Shape = slid_by_a_day | all_new_days | twice_as_long | half_as_long | called_off

fn Shape.of(self, days: [Day]) -> List<Day> {
  later: List<Day> = days.map(day => day + 350)
  match self {
    :slid_by_a_day => days.map(day => day + 1)
    :all_new_days => later
    :twice_as_long => days + later
    :half_as_long => later[..days.size / 2]
    :called_off => []
  }
}

// Each of these takes about a second. One whose work grew with the holds times the days wouldn't
// finish in its time.
test "a move of any shape is quick to work out, on a long shoot or a crowded one" {
  set_time_limit(30s)
  (roles, day_count) = each((80, 100), (20, 250), (200, 20))
  book = season_book(roles, day_count)
  days = each(Shape.all).of(book.jobs[season].days)
  found = of_move(book, season, days, monday)
  expect found.security.secure_count() == if days.is_empty() { 0 } else { roles }
  expect found.effects.fees == [] and gaps_after_move(book, season, days, monday) == []
}

import ./basics { PersonId }
import ./diary { spots_for }

const ana = PersonId(1)
const ours = JobId(1)
const theirs = JobId(2)

// Ana's lines on days 1 to 6, where "1* 2" is job 1's booking with job 2 waiting behind it.
fn week(diary: Diary) -> List<Text> {
  days: List<Day> = [1, 2, 3, 4, 5, 6]
  days.map(
    day => diary.at(Spot { person: ana, day }).holds
      .map(hold => { "{Int(hold.job)}{if hold.is_booked() { "*" } else { "" }}" })
      .join(" ")
  )
}

fn held_on(days: [Day]) -> Diary {
  var diary = Diary()
  diary.apply(spots_for(ana, days), ours, :hold("Gaffer"))
  diary
}

fn Move.applied_to(self, take diary: Diary) -> Diary {
  @apply_to(edit diary)
  diary
}

test "a shoot that slips a day keeps its place where the days overlap, and queues on the new one" {
  var diary = held_on([1, 2, 3])
  diary.apply(spots_for(ana, [1, 2, 3]), ours, :book(500))
  diary.apply(spots_for(ana, [1, 2, 4]), theirs, :hold(""))
  moved = Move { job: ours, from: [1, 2, 3], to: [2, 3, 4] }.applied_to(diary)
  expect week(moved) == ["2", "1* 2", "1*", "2 1", "", ""]
  expect moved.at(Spot { person: ana, day: 4 }).hold_of(ours)?.role == "Gaffer"
}

test "moving away and back doesn't give the place back" {
  var diary = held_on([1])
  diary.apply(spots_for(ana, [1]), theirs, :hold(""))
  away = Move { job: ours, from: [1], to: [2] }.applied_to(diary)
  back = Move { job: ours, from: [2], to: [1] }.applied_to(away)
  expect week(back) == ["2 1", "", "", "", "", ""]
}

test "someone who was wanted for the middle day is wanted for the new middle day" {
  moved = Move { job: ours, from: [1, 2, 3], to: [4, 5, 6] }.applied_to(held_on([2]))
  expect week(moved) == ["", "", "", "", "1", ""]
}

test "an extra day is only for those who were on every day" {
  longer = Move { job: ours, from: [1, 2], to: [1, 2, 3] }
  expect week(longer.applied_to(held_on([1, 2]))) == ["1", "1", "1", "", "", ""]
  expect week(longer.applied_to(held_on([1]))) == ["1", "", "", "", "", ""]
}

test "a move to no days lets everyone go" {
  expect Move { job: ours, from: [1, 2], to: [] }.applied_to(held_on([1, 2])) == Diary()
}

test "someone on second hold follows in the job's own role, and each day keeps its own" {
  var diary = Diary()
  diary.apply(spots_for(ana, [1, 2]), theirs, :hold("Grip"))
  diary.apply(spots_for(ana, [1]), ours, :hold("Gaffer"))
  diary.apply(spots_for(ana, [2]), ours, :hold("Driver"))
  moved = Move { job: ours, from: [1, 2], to: [3, 4, 5] }.applied_to(diary)
  days: List<Day> = [3, 4, 5]
  expect days.filter_map(day => moved.at(Spot { person: ana, day }).hold_of(ours)?.role)
    == ["Gaffer", "Driver", "Gaffer"]
}

fn days_off_after(from: List<Day>, to: List<Day>, days_off: List<Day>, today: Day) -> List<Day> {
  Move { job: ours, from, to }.carry(Role { name: "Gaffer", days_off }, today).days_off
}

test "a role goes to the last day only if it was still needed, and would have no day to come" {
  // Today still counts as a day to come, and a day that was worked doesn't.
  expect days_off_after([1, 2, 3, 4], [1, 2, 3], [2, 3], 1) == [2, 3]
  expect days_off_after([1, 2, 3, 4], [1, 2, 3], [2, 3], 2) == [2]
  expect days_off_after([1, 2, 3, 4], [1, 2, 3], [2, 3], 3) == [2]

  // It has no days left, or the role's work is done, or it was never needed.
  expect days_off_after([1, 2, 3, 4], [1, 2, 3], [2, 3], 4) == [2, 3]
  expect days_off_after([1, 2, 3], [1, 2], [2, 3], 2) == [2]
  expect days_off_after([1, 2], [5, 6], [1, 2], 1) == [5, 6]
}

test "a day that lengthens a shoot needs even a role that had every day off" {
  expect days_off_after([1, 2], [2, 5, 6], [1, 2], 1) == [2, 5]
}

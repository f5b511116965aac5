const ana = PersonId(1)
const ben = PersonId(2)

fn order(diary: Diary, person: PersonId, day: Day) -> List<Int> {
  diary.at(Spot { person, day }).holds.map(hold => Int(hold.job))
}

test "each person has a line of their own on each day" {
  var diary = Diary()
  diary.apply(spots_for(ana, [10, 11]), JobId(1), :hold("Gaffer"))
  diary.apply(spots_for(ana, [11, 12]), JobId(2), :hold("Gaffer"))
  diary.apply(spots_for(ben, [11]), JobId(2), :hold("Grip"))
  expect order(diary, ana, 10) == [1]
  expect order(diary, ana, 11) == [1, 2]
  expect order(diary, ana, 12) == [2]
  expect order(diary, ben, 11) == [2]
  expect diary.spots_of(JobId(2)).size == 3
}

test "a line that empties takes up no room" {
  var diary = Diary()
  diary.apply(spots_for(ana, [10]), JobId(1), :hold("Gaffer"))
  diary.apply(spots_for(ana, [10, 11]), JobId(1), :release)
  expect diary.lines.size == 0
}

test "a merge leaves one person with all of another's lines" {
  var diary = Diary()
  diary.apply(spots_for(ana, [10, 11]), JobId(1), :hold("Gaffer"))
  diary.apply(spots_for(ben, [11, 12]), JobId(2), :hold("Grip"))
  diary.merge(ana, ben)
  expect [10, 11, 12].map(day => order(diary, ben, day)) == [[1], [2, 1], [2]]
  expect diary.days_of(ana).size == 0 and diary.lines.size == 3
}

import time

const noon = time.parse("2027-03-01T12:00:00Z") else panic("a valid time")

fn line_of(jobs: [Int]) -> Line {
  var line = Line()
  for job in jobs { line = line.joined(JobId(job), "Gaffer") }
  line
}

fn order(line: Line) -> List<Int> { line.holds.map(hold => Int(hold.job)) }

test "holds join at the back, and asking twice changes nothing" {
  expect order(line_of([3, 1, 2, 3])) == [3, 1, 2]
}

test "a release moves up those behind it" {
  line = line_of([3, 1, 2])
  expect order(line.released(JobId(3))) == [1, 2]
  expect order(line.released(JobId(1))) == [3, 2]
  expect line.released(JobId(9)) == line
}

test "only the first hold can book, and its booking isn't inherited" {
  line = line_of([1, 2])
  expect line.booked(JobId(2), 500) == line
  booked = line.booked(JobId(1), 500)
  expect booked.is_booked() and order(booked) == [1, 2]
  expect booked.booked(JobId(1), 900) == booked
  expect not booked.released(JobId(1)).is_booked()
}

test "only the second hold can challenge, once, and not against a booking" {
  line = line_of([1, 2, 3])
  expect [1, 2, 3].map(job => line.can_challenge(JobId(job))) == [false, true, false]
  expect line.challenged(JobId(2), noon).challenged(JobId(2), noon + 1h).deadline == noon
  expect not line.booked(JobId(1), 500).can_challenge(JobId(2))
}

test "a challenge ends with an answer, but not when a bystander leaves" {
  line = line_of([1, 2, 3]).challenged(JobId(2), noon)
  expect line.booked(JobId(1), 500).deadline is none
  expect line.released(JobId(1)).deadline is none
  expect line.released(JobId(2)).deadline is none
  expect line.withdrawn(JobId(2)).deadline is none
  expect line.given_way(JobId(2)).deadline is none
  expect line.withdrawn(JobId(1)).deadline == noon
  expect line.released(JobId(3)).deadline == noon
}

test "a hold can give way to the next, unless it's booked or last" {
  line = line_of([1, 2, 3])
  expect order(line.given_way(JobId(1))) == [2, 1, 3]
  expect order(line.given_way(JobId(3))) == [1, 2, 3]
  expect order(line.booked(JobId(1), 500).given_way(JobId(1))) == [1, 2, 3]
}

test "a challenge outlasts the third hold giving way to the fourth" {
  line = line_of([1, 2, 3, 4]).challenged(JobId(2), noon)
  after = line.given_way(JobId(3))
  expect order(after) == [1, 2, 4, 3] and after.deadline == noon
  expect line.given_way(JobId(1)).deadline is none
}

test "a merged line joins at the back, unless it has a booking or a challenge" {
  (kept, other) = (line_of([1, 2]), line_of([3, 4]))
  expect order(kept.merged(other)) == [1, 2, 3, 4]
  booked = kept.merged(other.booked(JobId(3), 500))
  expect order(booked) == [3, 4, 1, 2] and booked.holds[0].booked_rate == 500
  challenged = kept.merged(other.challenged(JobId(4), noon))
  expect order(challenged) == [3, 4, 1, 2] and challenged.deadline == noon
  expect kept.challenged(JobId(2), noon).merged(other).is_challenged_by(JobId(2))
}

test "two lines can't be merged if they share a job, or if each has a booking or a challenge" {
  (kept, other) = (line_of([1, 2]), line_of([3, 4]))
  expect kept.can_merge(other) and not kept.can_merge(line_of([3, 2]))
  leading = each(kept.booked(JobId(1), 500), kept.challenged(JobId(2), noon))
  expect not leading.can_merge(each(other.booked(JobId(3), 500), other.challenged(JobId(4), noon)))
}

import ./basics { PersonId }
import ./diary { spots_for }

test "the fee steps down on the day after each limit" {
  fees = [-3, 0, 1, 2, 7, 8].map(notice => Int(Terms {}.fee(60_001, notice)))
  expect fees == [60_001, 60_001, 60_001, 30_000, 30_000, 0]
}

test "the whole rate wins where the two limits overlap" {
  expect Terms { full_within: 5, part_within: 2 }.fee(100, 4) == 100
}

test "only the job that booked owes a fee" {
  spot = Spot { person: PersonId(1), day: 10 }
  var diary = Diary()
  for job in [1, 2] {
    diary.apply(spots_for(spot.person, [10]), JobId(job), :hold(""))
  }

  expect Terms {}.fee_at(diary, JobId(1), spot, 10) is none
  diary.apply(spots_for(spot.person, [10]), JobId(1), :book(800))
  expect Terms {}.fee_at(diary, JobId(1), spot, 5)?.amount == 400
  expect Terms {}.fee_at(diary, JobId(1), spot, 1) is none
  expect Terms {}.fee_at(diary, JobId(2), spot, 10) is none
}

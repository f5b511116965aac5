import ./fixtures {
  acme, ana, ben, confirm, harbor, hold, monday, small_book, thursday, tuesday, wednesday,
}

test "a move's effects are the places lost, joined and handed on, and the fees" {
  var before = small_book()
  hold(edit before, harbor, ana, [monday, tuesday])
  confirm(edit before, harbor, ana, [monday])
  hold(edit before, acme, ana, [monday, tuesday, thursday])
  hold(edit before, acme, ben, [monday])
  var after = copy before
  after.move_job(harbor, [wednesday, thursday], monday - 3)

  effects = between(before, after)
  expect effects.shifts.map(it => (it.kind(), it.job, it.from, it.to, it.days)) == [
    (:left, harbor, :booked, :absent, [monday]),
    (:promoted, acme, :held(2), :held(1), [monday, tuesday]),
    (:left, harbor, :held(1), :absent, [tuesday]),
    (:joined, harbor, :absent, :held(1), [wednesday]),
    (:joined, harbor, :absent, :held(2), [thursday]),
  ]
  expect effects.fees.map(fee => (fee.spot.day, fee.amount)) == [(monday, 300_00)]
  expect between(after, after) == Effects { shifts: [], fees: [], credits: [] }
}

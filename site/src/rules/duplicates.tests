// Histories in which two entries are wanted on the same few days, and are then merged.
import json
import random { Rng }
import ./basics { PersonId }
import ./book { Book }
import ./fixtures { monday }
import ./merge { Merge }
import ./histories {
  Event, JobNumber, Offset, Pair, PersonNumber, Verb, after_each_event, busy_history,
}

// The lines are kept short, or few of these could be merged.
pub fn duplicate_history(edit rng: Rng) -> List<Event> {
  var events = List<Event>()
  for _ in 0..16 {
    person: PersonNumber = if rng.chance(0.9) { 1 + rng.below(2) } else { 3 }
    job: JobNumber = if rng.chance(0.5) { 1 } else { 1 + rng.below(4) }
    rival: JobNumber = 1 + rng.below(4)
    skipped: List<Offset> = if rng.chance(0.5) { [1, 2, 3, 4] } else { [2, 3, 4] }
    steps: List<(JobNumber, Verb)> = match rng.below(12) {
      0 | 1 => [(job, :hold(:gaffer))]
      2 => [(job, :hold_and_book(:grip))]
      3..=6 => [(job, :hold_and_book(:grip)), (job, :release)]
      7 | 8 => [(rival, :hold(:gaffer)), (job, :hold(:gaffer)), (job, :challenge(1 + rng.below(3)))]
      else => [(job, :release), (rival, :release)]
    }

    // With enough notice, a rebooked day is canceled for free and leaves only a credited fee.
    events.push(:set_date(if rng.chance(0.4) { -9 } else { 0 }))
    for (actor, verb) in steps { events.push(:act(verb, actor, person, skipped)) }
  }

  events
}

// After each event, `check` is given the pair before and after a merge is tried in each direction.
fn try_each_merge(events: [Event], check: fn(Pair, Pair)) {
  after_each_event(events, pair => {
    for merge in [Event.merge(1, 2), :merge(2, 1)] {
      var merged = copy pair
      merged.play(merge)
      merged.compare()
      check(pair, merged)
    }
  })
}

test "a merge matches the model and reads back, and one that's refused changes nothing" (
  seed: Int,
) {
  set_time_limit(120s)
  var rng = random.new(seed)
  events = if rng.chance(0.8) { duplicate_history(edit rng) } else { busy_history(seed) }
  try_each_merge(events, (before, after) => {
    expect after.book.people.size == 2 or after.book == before.book
    expect json.try_decode<Book>(json.encode(after.book)) == after.book
  })
}

test "the histories make every kind of clash, and the merges that are hard to come by" {
  set_time_limit(120s)
  var seen = Set<Text>()
  for seed in 0..200 {
    var rng = random.new(seed)
    try_each_merge(duplicate_history(edit rng), (before, after) => {
      merge = Merge { from: PersonId(2), into: PersonId(1) }
      for (clash, _) in merge.clashes(before.book.diary, before.book.fees) { seen.add(clash.name) }
      (kept, other) = (before.book.line(merge.into, monday), before.book.line(merge.from, monday))
      if after.book.people.size == 3 { return }
      if after.book.fees.map(it => it.amount) != before.book.fees.map(it => it.amount) {
        seen.add("fee_goes_last")
      }

      if after.model.owed().size < before.model.owed().size { seen.add("fee_credited") }
      if kept.holds.is_empty() { return }
      if other.is_booked() { seen.add("booking_leads") }
      if other.deadline is not none { seen.add("challenge_leads") }
    })
  }

  expect seen == Set.of([
    "same_job", "two_bookings", "challenge", "two_fees", "fee_credited", "booking_leads",
    "challenge_leads", "fee_goes_last",
  ])
}

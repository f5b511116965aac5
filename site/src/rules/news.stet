// What people were last told, and where the book has moved on from that.
import ./basics { Cents, Day, JobId, PersonId }
import ./diary { Diary, Spot }
import ./fees { Fee }
import ./line { Hold, Line }

// One of our shoots, with one person on one day.
pub data Topic { job: JobId, spot: Spot }

pub fn Topic.for_person(self, person: PersonId) -> Topic {
  Topic { job: @job, spot: Spot { person, day: @spot.day } }
}

// What a shoot of ours has with someone, in all the detail that they're told. The first hold has
// rank 1. It's saved, unlike effects.stet's `Place`, which only words the log and the previews.
pub type Tie = neither | held(rank: Int, role: Text) | booked(role: Text, rate: Cents)

// All that there is to know of a topic. The deadline is that of the shoot's own challenge, and the
// fee is what it still owes. Someone `is_unsure` who was told different things under two entries.
// The book never is, so that's news until they're told, whatever it comes to say.
pub data Facts {
  tie: Tie = :neither,
  deadline: Moment? = none,
  fee: Owed = 0,
  is_unsure: Bool = false,
}

// Someone who had two entries may have been told of a fee under each, so this isn't one day's pay.
pub type Owed = Int where it >= 0

// What someone was last told, and what the book says.
pub data News { topic: Topic, was: Facts, now: Facts }

// What people were told of each topic that has changed since. On any other they know what the book
// says, so that takes no room.
pub type LastTold = Map<Topic, Facts>

fn facts_in(line: Line, job: JobId) -> Facts {
  claim match result.tie {
    :neither => not line.has(job)
    :held(rank, role) => line.holds.get(rank - 1) == Hold { job, role }
    :booked(role, rate) => line.holds.first() == Hold { job, role, booked_rate: rate }
  }

  claim result.deadline == if line.is_challenged_by(job) { line.deadline } else { none }

  place = line.place_of(job) else return Facts {}
  hold = line.holds[place]
  if hold.booked_rate is some(rate) { return Facts { tie: :booked(hold.role, rate) } }
  Facts {
    tie: :held(place + 1, hold.role),
    deadline: if place == 1 { line.deadline } else { none },
  }
}

spec fn is_owed_on(fee: Fee, topic: Topic) -> Bool {
  fee.job == topic.job and fee.spot == topic.spot and not fee.is_credited
}

pub spec fn fee_on(topic: Topic, fees: [Fee]) -> Cents {
  fees.last_where(fee => is_owed_on(fee, topic))?.amount else 0
}

// What the book says of a topic.
pub spec fn truth(topic: Topic, diary: Diary, fees: [Fee]) -> Facts {
  Facts { ..facts_in(diary.at(topic.spot), topic.job), fee: fee_on(topic, fees) }
}

// What its person was last told of it.
pub spec fn last_heard(topic: Topic, told: LastTold, diary: Diary, fees: [Fee]) -> Facts {
  told.get(topic) else truth(topic, diary, fees)
}

// The job has no hold and no fee there, and there's no news of it.
pub spec fn is_blank(topic: Topic, told: LastTold, diary: Diary, fees: [Fee]) -> Bool {
  claim if result {
    last_heard(topic, told, diary, fees) == Facts {} and truth(topic, diary, fees) == Facts {}
  }

  not told.has(topic)
    and not diary.at(topic.spot).has(topic.job)
    and every fee in fees { fee.job != topic.job or fee.spot != topic.spot }
}

// Whether someone who was told one of these has nothing to learn from the other.
pub spec fn is_as_good(told: Facts, facts: Facts, topic: Topic, today: Day) -> Bool {
  if topic.spot.day < today { told.fee == facts.fee } else { told == facts }
}

// What the book says of each of these topics, in one pass over the fees.
pub fn facts_of(topics: [Topic], diary: Diary, fees: [Fee]) -> Map<Topic, Facts> {
  claim every topic: Topic {
    result.get(topic) == if topics.has(topic) { some(truth(topic, diary, fees)) } else { none }
  }

  var found = Map.of(topics, topic => (topic, facts_in(diary.at(topic.spot), topic.job)))

  // Most fees are for other days, which is much quicker to see than to look each one up.
  days = topics.map(topic => topic.spot.day)
  (some(first), some(last)) = (days.min(), days.max()) else return found
  for at, fee in fees {
    invariant every topic: Topic {
      found.get(topic)
        == if topics.has(topic) { some(truth(topic, diary, fees[..at])) } else { none }
    }

    if fee.is_credited or fee.spot.day < first or fee.spot.day > last { continue }
    topic = Topic { job: fee.job, spot: fee.spot }
    if edit found.get(topic) is some(facts) { facts.fee = fee.amount }
  }

  found
}

// What people were last told of each of these topics.
pub fn heard_of(topics: [Topic], told: LastTold, diary: Diary, fees: [Fee]) -> Map<Topic, Facts> {
  claim every topic: Topic {
    result.get(topic)
      == if topics.has(topic) { some(last_heard(topic, told, diary, fees)) } else { none }
  }

  current = facts_of(topics, diary, fees)
  Map.of(topics, topic => (topic, told.get(topic) else current[topic]))
}

// Keeps what people knew of the topics that have just changed, unless they were behind already.
pub fn remember(edit told: LastTold, before: Map<Topic, Facts>, diary: Diary, fees: [Fee]) {
  claim every topic: Topic {
    has_changed = before.get(topic) is some(was) and was != truth(topic, diary, fees)
    told.get(topic)
      == if has_changed and not (old told).has(topic) {
        before.get(topic)
      } else {
        (old told).get(topic)
      }
  }

  after = facts_of(before.keys(), diary, fees)
  for topic, was in before {
    if was != after[topic] and not told.has(topic) { told[topic] = was }
  }
}

// Whether `known` is what someone knows of a topic, who was told `a` and `b` under two entries.
pub spec fn knows_both(known: Facts, a: Facts, b: Facts) -> Bool {
  // Nothing is made up, and nothing is forgotten unless the other entry was told something else. A
  // booking never is, so that they hear if it's canceled.
  is_either = (known.tie == a.tie or known.tie == b.tie)
    and (known.deadline == a.deadline or known.deadline == b.deadline)
    and (known.tie is :neither) == (a.tie is :neither and b.tie is :neither)
    and (known.tie is :booked(..)) == (a.tie is :booked(..) or b.tie is :booked(..))
    and (known.deadline is none) == (a.deadline is none and b.deadline is none)

  // They're unsure if anything was forgotten, or if either was already.
  is_whole = every told in [a, b] {
    not told.is_unsure
      and (told.tie is :neither or told.tie == known.tie)
      and (told.deadline is none or told.deadline == known.deadline)
  }

  is_either and known.is_unsure == not is_whole and known.fee == a.fee + b.fee
}

pub fn told_between(a: Facts, b: Facts) -> Facts {
  claim knows_both(result, a, b)
  claim if b == Facts {} { result == a }
  claim if a == Facts {} { result == b }

  ties_differ = a.tie is not :neither and b.tie is not :neither and a.tie != b.tie
  deadlines_differ = a.deadline is not none and b.deadline is not none and a.deadline != b.deadline
  Facts {
    tie: if a.tie is :neither or b.tie is :booked(..) { b.tie } else { a.tie },
    deadline: if a.deadline is none { b.deadline } else { a.deadline },
    fee: a.fee + b.fee,
    is_unsure: a.is_unsure or b.is_unsure or ties_differ or deadlines_differ,
  }
}

// On a day that's over, only the fee is still news.
pub fn untold(told: LastTold, diary: Diary, fees: [Fee], today: Day) -> List<News> {
  claim every it in result {
    told.get(it.topic) is some(facts)
      and it.now == truth(it.topic, diary, fees)
      and is_as_good(facts, it.was, it.topic, today)
      and not is_as_good(facts, it.now, it.topic, today)
      and (it.topic.spot.day >= today or it.was == Facts { ..it.now, fee: facts.fee })
  }

  claim every topic, facts in told {
    is_as_good(facts, truth(topic, diary, fees), topic, today)
      or any it in result { it.topic == topic }
  }

  current = facts_of(told.keys(), diary, fees)
  told.filter_map((topic, facts) => {
    now = current[topic]
    was = if topic.spot.day < today { Facts { ..now, fee: facts.fee } } else { facts }
    if was == now { none } else { News { topic, was, now } }
  })
}

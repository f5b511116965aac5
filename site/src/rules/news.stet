// What people were last told, and where the book has moved on from that.
import ./basics { Cents, Day, JobId }
import ./diary { Diary, Spot }
import ./fees { Fee }
import ./line { Line }

// One of our shoots, with one person on one day.
pub data Topic { job: JobId, spot: Spot }

// The first hold has rank 1.
pub type Tie = neither | held(rank: Int, role: Text) | booked(role: Text, rate: Cents)

// All that there is to know of a topic. The deadline is that of the shoot's own challenge, and the
// fee is what it still owes.
pub data Facts { tie: Tie = :neither, deadline: Moment? = none, fee: Cents = 0 }

// What someone was last told, and what the book says.
pub data News { topic: Topic, was: Facts, now: Facts }

// What people were told of each topic that has changed since. On any other they know what the book
// says, so that takes no room.
pub type LastTold = Map<Topic, Facts>

fn facts_in(line: Line, job: JobId) -> Facts {
  place = line.place_of(job) else return Facts {}
  hold = line.holds[place]
  if hold.booked_rate is some(rate) { return Facts { tie: :booked(hold.role, rate) } }
  Facts {
    tie: :held(place + 1, hold.role),
    deadline: if place == 1 { line.deadline } else { none },
  }
}

// What the book says of each of these topics, in one pass over the fees.
pub fn facts_of(topics: [Topic], diary: Diary, fees: [Fee]) -> Map<Topic, Facts> {
  var found = Map.of(topics, topic => (topic, facts_in(diary.at(topic.spot), topic.job)))

  // Most fees are for other days, which is much quicker to see than to look each one up.
  days = topics.map(topic => topic.spot.day)
  (some(first), some(last)) = (days.min(), days.max()) else return found
  for fee in fees {
    if fee.is_credited or fee.spot.day < first or fee.spot.day > last { continue }
    topic = Topic { job: fee.job, spot: fee.spot }
    if edit found.get(topic) is some(facts) { facts.fee = fee.amount }
  }

  found
}

// Keeps what people knew of the topics that have just changed, unless they were behind already.
pub fn remember(edit told: LastTold, before: Map<Topic, Facts>, diary: Diary, fees: [Fee]) {
  after = facts_of(before.keys(), diary, fees)
  for topic, was in before {
    if was != after[topic] and not told.has(topic) { told[topic] = was }
  }
}

// On a day that's over, only the fee is still news.
pub fn untold(told: LastTold, diary: Diary, fees: [Fee], today: Day) -> List<News> {
  current = facts_of(told.keys(), diary, fees)
  told.filter_map((topic, facts) => {
    now = current[topic]
    was = if topic.spot.day < today { Facts { ..now, fee: facts.fee } } else { facts }
    if was == now { none } else { News { topic, was, now } }
  })
}

// What a call has to say: the points that take someone from what they were told to what's so.
import ./basics { Cents, Day, JobId }
import ./news { Facts, News, Owed }

pub type Point =
  | canceled
  | released
  | booked(role: Text, rate: Cents)
  | held(rank: Int, role: Text)
  | challenged(deadline: Moment)
  | new_deadline(deadline: Moment)
  | challenge_ended
  | new_fee
  | changed_fee(amount: Owed)
  | credited

spec fn Point.is_true_of(self, facts: Facts) -> Bool {
  match self {
    :canceled => facts.tie is not :booked(..)
    :released => facts.tie is :neither
    :booked(role, rate) => facts.tie == :booked(role, rate)
    :held(rank, role) => facts.tie == :held(rank, role)
    :challenged(deadline) | :new_deadline(deadline) => facts.deadline == deadline
    :challenge_ended => facts.deadline is none
    :new_fee => facts.fee > 0
    :changed_fee(amount) => facts.fee == amount
    :credited => facts.fee == 0
  }
}

// Someone who's unsure hears all of where they stand, since any of it may be new to them.
fn points_between(was: Facts, now: Facts) -> List<Point> {
  require not now.is_unsure
  spec is_tie_known = was.tie == now.tie and not was.is_unsure

  // Nothing that's said is false, or known already.
  claim every point in result {
    point.is_true_of(now) and (was.is_unsure or not point.is_true_of(was))
  }

  // Nothing is left out, but for the end of a challenge when the call says that we're no longer
  // waiting.
  claim result.is_empty() == (was == now)
  claim is_tie_known or match now.tie {
    :neither => result.has(:released) or result.has(:canceled)
    :held(rank, role) => result.has(:held(rank, role))
    :booked(role, rate) => result.has(:booked(role, rate))
  }

  claim match now.deadline {
    some(due) if was.deadline is none or was.is_unsure => result.has(:challenged(due))
    some(due) => was.deadline == due or result.has(:new_deadline(due))
    none => result.has(:challenge_ended)
      == (was.deadline is not none and (is_tie_known or (now.tie is :held(rank, _) and rank > 1)))
  }

  claim was.fee == now.fee
    or result.has(
      if was.fee == 0 { :new_fee } else if now.fee == 0 { :credited } else { :changed_fee(now.fee) }
    )

  // A booking that's lost is always called canceled, and never just released.
  claim result.has(:canceled) == (was.tie is :booked(..) and now.tie is not :booked(..))
  claim not (result.has(:canceled) and result.has(:released))
  claim was.tie is :held(..) or was.is_unsure or not result.has(:released)

  var points = List<Point>()
  if was.tie is :booked(..) and now.tie is not :booked(..) { points.push(:canceled) }
  is_tie_news = was.tie != now.tie or was.is_unsure
  if is_tie_news {
    match now.tie {
      :neither => if was.tie is not :booked(..) { points.push(:released) }
      :held(rank, role) => points.push(:held(rank, role))
      :booked(role, rate) => points.push(:booked(role, rate))
    }
  }

  // The end of a challenge goes without saying if we're now first, or have left the line. After a
  // merge they may know that already, from the other entry.
  is_waiting = now.tie is :held(rank, _) and rank > 1
  match (was.deadline, now.deadline) {
    (known, some(deadline)) if known is none or was.is_unsure => points.push(:challenged(deadline))
    (some(known), some(deadline)) if known != deadline => points.push(:new_deadline(deadline))
    (some(_), none) if is_waiting or not is_tie_news => points.push(:challenge_ended)
    else => {}
  }

  match (was.fee, now.fee) {
    _ if was.fee == now.fee => {}
    (0, _) => points.push(:new_fee)
    (_, 0) => points.push(:credited)
    else => points.push(:changed_fee(now.fee))
  }

  points
}

// What's lost comes before what replaces it, and money comes last.
table turn_of(point: Point) -> Int {
  :canceled or :released                                 => 0
  :booked(..) or :held(..)                               => 1
  :challenged(_) or :new_deadline(_) or :challenge_ended => 2
  :new_fee or :changed_fee(_) or :credited               => 3
}

// One point, and all the days that it's true of. `fees` is the sum of their fees, which for a
// credit are the ones that are no longer owed.
pub data Item { point: Point, days: List<Day> = [], fees: Int = 0 }

pub data Section { job: JobId, items: List<Item> }

// One person's news, shoot by shoot, with the soonest first.
pub fn sections(news: [News]) -> List<Section> {
  news
    .sorted_by(it => (it.topic.spot.day, Int(it.topic.job)))
    .group_by(it => it.topic.job)
    .map((job, of_job) => Section { job, items: items_for(of_job) })
}

fn items_for(news: [News]) -> List<Item> {
  var items = Map<Point, Item>()
  for it in news {
    for point in points_between(it.was, it.now) {
      edit item = items.get_or_insert(point, Item { point })
      item.days.push(it.topic.spot.day)
      item.fees += if point is :credited { it.was.fee } else { it.now.fee }
    }
  }

  items.values().sorted_by(item => turn_of(item.point))
}

// Someone who believes just what their calls say, and nothing else, should know what's so.
import ./basics { max_cents }
import ./diary { Spot }
import ./histories { start }
import ./news { Topic, play_with_calls, told_between }

fn hear(edit belief: Facts, point: Point, fee: Cents) {
  match point {
    :canceled => {
      expect belief.tie is :booked(..)
      belief.tie = :neither
    }
    :released => {
      expect belief.tie is :held(..)
      belief = Facts { fee: belief.fee }
    }
    :booked(role, rate) => belief = Facts { tie: :booked(role, rate), fee: belief.fee }
    :held(rank, role) => {
      expect belief.tie is not :booked(..)
      belief.tie = :held(rank, role)
      if rank == 1 { belief.deadline = none }
    }
    :challenged(deadline) | :new_deadline(deadline) => {
      expect (belief.deadline is none or belief.is_unsure) == (point is :challenged(_))
      belief.deadline = deadline
    }
    :challenge_ended => belief.deadline = none
    :new_fee | :changed_fee(_) => {
      expect (belief.fee == 0) == (point is :new_fee)
      belief.fee = if point is :changed_fee(amount) { amount } else { fee }
    }
    :credited => belief.fee = 0
  }
}

test "a call brings someone up to date, and every point in it is new to them" (seed: Int) {
  set_time_limit(120s)
  play_with_calls(seed, (book, today, told, truth) => {
    var beliefs = copy told, has_heard_tie = Set<Topic>()
    for person, news in book.untold(today).group_by(it => it.topic.spot.person) {
      for section in sections(news) {
        expect Set.of(section.items.map(it => it.point)).size == section.items.size
        for item in section.items {
          topics = item.days.map(day => Topic { job: section.job, spot: Spot { person, day } })
          summed = if item.point is :credited { told } else { truth }
          expect item.fees == topics.sum(topic => summed[topic].fee)
          for topic in topics {
            before = copy beliefs[topic]
            hear(edit beliefs[topic], item.point, truth[topic].fee)
            expect beliefs[topic] != before or before.is_unsure
            if item.point is :canceled | :released | :booked(..) | :held(..) {
              has_heard_tie.add(topic)
            }
          }
        }
      }
    }

    for topic, facts in truth {
      is_over = topic.spot.day < today
      if has_heard_tie.has(topic) { beliefs[topic].is_unsure = false }

      // Someone who hears that we have nothing on a day knows that we aren't challenging for it.
      if not is_over and beliefs[topic].tie is :neither { beliefs[topic].deadline = none }
      expect beliefs[topic] == if is_over { Facts { ..told[topic], fee: facts.fee } } else { facts }
    }
  })
}

test "the histories make every kind of point" {
  var kinds = Set<Text>()
  for seed in 0..60 {
    play_with_calls(seed, (book, today, _, _) => {
      for it in book.untold(today) {
        for point in points_between(it.was, it.now) { kinds.add(point.name) }
      }
    })
  }

  expect kinds == Set.of([
    "canceled", "released", "booked", "held", "challenged", "new_deadline", "challenge_ended",
    "new_fee", "changed_fee", "credited",
  ])
}

const first = Facts { tie: :held(1, "Gaffer") }
const second = Facts { tie: :held(2, "Gaffer") }
const challenging = Facts { ..second, deadline: start }
const challenging_later = Facts { ..second, deadline: start + 1h }
const booked = Facts { tie: :booked("Gaffer", 600) }
const as_grip = Facts { tie: :booked("Grip", 600) }
const unsure = Facts { ..first, is_unsure: true }

// What's left to say to someone who was told these under two entries, whichever of them is kept.
fn left_to_say(a: Facts, b: Facts, now: Facts) -> List<Point> {
  points = points_between(told_between(a, b), now)
  expect points == points_between(told_between(b, a), now)
  points
}

test left_to_say {
  first, Facts {}, first                                     => []
  first, Facts {}, second                                    => [:held(2, "Gaffer")]
  first, first, first                                        => []
  first, second, second                                      => [:held(2, "Gaffer")]
  first, second, first                                       => [:held(1, "Gaffer")]
  first, unsure, first                                       => [:held(1, "Gaffer")]
  first, second, Facts {}                                    => [:released]
  first, booked, booked                                      => [:booked("Gaffer", 600)]
  as_grip, booked, booked                                    => [:booked("Gaffer", 600)]
  first, booked, first                                       => [:canceled, :held(1, "Gaffer")]
  first, booked, Facts { fee: 300 }                          => [:canceled, :new_fee]
  second, challenging, challenging                           => []
  second, challenging, second                                => [:challenge_ended]
  first, challenging, challenging                            => [:held(2, "Gaffer"), :challenged(start)]
  challenging_later, challenging, challenging                => [:held(2, "Gaffer"), :challenged(start)]
  challenging_later, challenging, second                     => [:held(2, "Gaffer"), :challenge_ended]
  booked, challenging, booked                                => [:booked("Gaffer", 600)]
  Facts { fee: 300 }, first, Facts { ..first, fee: 300 }     => []
  Facts { fee: 300 }, Facts { fee: 310 }, Facts { fee: 310 } => [:changed_fee(310)]
  Facts { fee: max_cents }, Facts { fee: max_cents }, Facts {} => [:credited]
}

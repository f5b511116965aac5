// Compares the book's news with a plain model, which writes out all that everyone was told.
import json
import random { Rng }
import ./basics { PersonId }
import ./book { Book }
import ./duplicates { duplicate_history }
import ./fixtures { acme, ana, confirm, harbor, hold, monday, small_book, tuesday }
import ./histories { Event, JobNumber, Pair, PersonNumber, Trade, Verb, busy_history, start }
import ./model { Model, all_days, all_jobs, all_people, is_ours }
import ./rebooking { fickle_history }

// It has an entry for every shoot of ours, person and day.
type Knowledge = Map<Topic, Facts>

fn truth_of(model: Model) -> Knowledge {
  var truth: Knowledge = Map()
  for job in all_jobs.filter(it => is_ours(it)) {
    for person in all_people {
      for day in all_days {
        spot = Spot { person: PersonId(person), day: monday + day }
        truth[Topic { job: JobId(job), spot }] = modeled_facts(model, job, person, day)
      }
    }
  }

  truth
}

fn modeled_facts(model: Model, job: Int, person: Int, day: Int) -> Facts {
  var facts = Facts {}
  for ticket in model.line(person, day).filter(it => it.job == job) {
    facts.tie = match ticket.booked_rate {
      some(rate) => :booked(ticket.role, rate)
      none => :held(model.rank(ticket), ticket.role)
    }
  }

  if model.dispute(person, day) is some(dispute) and dispute.challenger == job {
    facts.deadline = start + 1h * dispute.due_in_hours
  }

  debts = model.owed().filter(it => (it.job, it.person, it.day) == (job, person, day))
  Facts { ..facts, fee: debts.sum(it => it.amount) }
}

// Two shoots of ours and an outside job fight over one person. In the other histories, a challenge
// is seldom withdrawn and made again.
fn contested_history(edit rng: Rng) -> List<Event> {
  var events = List<Event>()
  for _ in 0..40 {
    job: JobNumber = 1 + rng.below(3)
    verb: Verb = match rng.below(12) {
      0..=3 => :hold(:gaffer)
      4..=7 => :challenge(1 + rng.below(3))
      8 | 9 => :withdraw
      10 => :give_way
      else => :release
    }

    events.push(:act(verb, job, 1, []))
  }

  events
}

// Two entries are merged as soon as they can be, from some way in, and the history goes on.
fn merging_history(edit rng: Rng) -> List<Event> {
  merge: Event = if rng.chance(0.5) { :merge(1, 2) } else { :merge(2, 1) }
  duplicate_history(edit rng) + duplicate_history(edit rng).flat_map(event => [merge, event])
}

// Each entry in turn is wanted by one of our shoots, perhaps behind a rival, and is then let go.
// They're merged along the way, and whichever is kept goes on being wanted.
fn two_stories_history(edit rng: Rng) -> List<Event> {
  merge: Event = if rng.chance(0.5) { :merge(1, 2) } else { :merge(2, 1) }
  var events = List<Event>()
  for round in 0..12 {
    person: PersonNumber = 1 + round % 2
    trade = Trade.all[rng.below(2)]
    steps: List<(JobNumber, Verb)> = match rng.below(4) {
      0 => [(3, :hold(trade))]
      1 => [(3, :hold_and_book(trade))]
      else => [(2 + person % 2 * 2, :hold(:gaffer)), (3, :hold(trade)), (3, :challenge(person))]
    }

    for job in [3, 2, 4] { events.push(:act(:release, job, person, [])) }
    for (job, verb) in steps { events.push(:act(verb, job, person, [])) }
    if round == 3 { events += [:act(:release, 3, 1, []), merge] }
  }

  events
}

// The kept entry knows all that either was told. If they were told of different holds, bookings or
// deadlines, it's unsure. A booking is what's remembered then, in case it's canceled.
fn join_knowledge(edit told: Knowledge, from: PersonId, into: PersonId) {
  for topic in told.keys().filter(it => it.spot.person == into) {
    twin = Topic { ..topic, spot: Spot { ..topic.spot, person: from } }
    both = [copy told[topic], replace(edit told[twin], Facts {})]
    ties = both.map(it => it.tie).filter(it => it is not :neither)
    deadlines = both.filter_map(it => it.deadline)
    told[topic] = Facts {
      tie: ties.last_where(it => it is :booked(..)) else (ties.first() else :neither),
      deadline: deadlines.first(),
      fee: both.sum(it => it.fee),
      is_unsure: both.any(it => it.is_unsure)
        or Set.of(ties).size > 1
        or Set.of(deadlines).size > 1,
    }
  }
}

// Time only goes forward here, since the book forgets the holds of days that are over.
fn with_days_passing(events: [Event]) -> List<Event> {
  var passing: List<Event> = [:set_date(-3)], today = -3
  for i, event in events {
    if event is not :set_date(_) { passing.push(event) }
    if i % (events.size / 8) == 4 and today < 5 {
      today += 1
      passing.push(:set_date(today))
    }
  }

  passing
}

// Plays a history in which someone is told now and then. After each event, `check` is given the
// book, the date, what everyone was last told and what's so.
pub fn play_with_calls(seed: Int, check: fn(Book, Day, Knowledge, Knowledge)) {
  var pair = Pair(), rng = random.new(seed), told = truth_of(pair.model)
  events = match rng.below(5) {
    0 => busy_history(seed)
    1 => fickle_history(seed)
    2 => contested_history(edit rng)
    3 => two_stories_history(edit rng)
    else => merging_history(edit rng)
  }

  for event in with_days_passing(events) {
    pair.play(event)
    truth = truth_of(pair.model)
    if event is :merge(from, into) and not pair.model.rates.has(from) {
      join_knowledge(edit told, PersonId(from), PersonId(into))
    }

    if rng.chance(0.25) {
      person = PersonId(1 + rng.below(3))
      pair.book.mark_told(person)
      for topic, facts in truth {
        if topic.spot.person == person { told[topic] = facts }
      }
    }

    if rng.chance(0.5) { pair.book.drop_old_news(pair.today()) }
    pair.compare()
    check(pair.book, pair.today(), told, truth)
  }
}

test "the news is just what differs from what each person was last told" (seed: Int) {
  set_time_limit(120s)
  play_with_calls(seed, (book, today, told, truth) => {
    found = book.untold(today)
    differing = truth.filter(
      (topic, now) => told[topic].fee != now.fee or (topic.spot.day >= today and told[topic] != now)
    )

    expect found.size == differing.size and Map.of(found, it => (it.topic, it.now)) == differing
    for it in found {
      was = told[it.topic]
      expect it.was
        == if it.topic.spot.day < today { Facts { ..it.now, fee: was.fee } } else { was }
    }
  })
}

// Someone who had two entries may go by what they were told under either, until they're next told.
test "whoever may believe in a hold, a booking or a deadline that isn't so has a call" (seed: Int) {
  set_time_limit(120s)
  var pair = Pair(), rng = random.new(seed), beliefs = List<(Topic, Facts)>()
  events = if rng.chance(0.5) { two_stories_history(edit rng) } else { merging_history(edit rng) }
  for event in with_days_passing(events) {
    pair.play(event)
    truth = truth_of(pair.model)
    if event is :merge(from, into) and not pair.model.rates.has(from) {
      for edit belief in beliefs {
        if belief.0.spot.person == PersonId(from) { belief.0.spot.person = PersonId(into) }
      }
    }

    pair.book.drop_old_news(pair.today())
    open = Set.of(pair.book.untold(pair.today()).map(it => it.topic))
    for (topic, belief) in beliefs {
      if open.has(topic) or topic.spot.day < pair.today() { continue }
      expect belief.tie is :neither or belief.tie == truth[topic].tie
      expect belief.deadline is none or belief.deadline == truth[topic].deadline
    }

    if rng.chance(0.25) {
      person = PersonId(1 + rng.below(2))
      pair.book.mark_told(person)
      beliefs.retain(((topic, _)) => topic.spot.person != person)
      for topic, facts in truth {
        if topic.spot.person == person { beliefs.push((topic, facts)) }
      }
    }
  }
}

test "once its old news is dropped, a book keeps nothing but its news" (seed: Int) {
  set_time_limit(120s)
  play_with_calls(seed, (book, today, _, _) => {
    var trimmed = copy book
    trimmed.drop_old_news(today)
    expect trimmed.untold(today) == book.untold(today)
    expect trimmed.last_told.size == book.untold(today).size
  })
}

test "a step that isn't allowed leaves nothing to remember" {
  var book = small_book()
  for job in [acme, harbor] { hold(edit book, job, ana, [monday]) }
  book.mark_told(ana)
  before = copy book
  confirm(edit book, harbor, ana, [monday, tuesday])
  expect book == before
}

test "a backup can't have news of an outside job, or for someone who isn't in it" {
  var book = small_book()
  hold(edit book, harbor, ana, [monday])
  text = json.encode(book)
  expect json.try_decode<Book>(text)?.untold(monday).size == 1
  edited = each(`{"job":2,"spot":{"person":1`, `{"job":1,"spot":{"person":7`)
  expect json.try_decode<Book>(text.replace(`{"job":1,"spot":{"person":1`, edited)) is none
}

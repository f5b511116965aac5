// Compares all that the page works out from a book with the model's answer, along busy histories.
import json
import ./basics { JobId, PersonId }
import ./book { Book }
import ./challenges { open_challenges }
import ./crew
import ./effects { Place }
import ./fees
import ./fixtures { monday }
import ./forecast
import ./histories { after_each_event, as_days, as_offsets, busy_history, start }
import ./model { Dispute, Model, all_days, all_jobs, all_people }
import ./security { security }
import ./timeline { Stretch }

fn ratings(plain: Model, job: Int) -> List<Text> {
  plain.posts.filter(it => it.job == job).filter_map(it => plain.rating(it))
}

test "each role is rated as in the model" (seed: Int) {
  after_each_event(busy_history(seed), pair => {
    for job in all_jobs {
      found = security(pair.book, pair.book.jobs[JobId(job)], pair.today())
      expected = ratings(pair.model, job)
      expect found.standings.map(it => "{it.name}") == expected
      expect found.secure_count() == expected.count(it => it == "first" or it == "booked")
    }
  })
}

test "booking first holds chooses the model's people and days" (seed: Int) {
  after_each_event(busy_history(seed), pair => {
    for job in all_jobs {
      ready = crew.ready_to_book(pair.book, pair.book.jobs[JobId(job)], pair.today())
      expected = pair.model.posts.filter(it => it.job == job).map(it => pair.model.bookable(it))
      expect ready.map(((person, days)) => (Int(person.id), as_offsets(days)))
        == expected.filter_map(tickets => ((try tickets.first()).person, tickets.map(it => it.day)))
    }
  })
}

test "each challenge is listed once until its day is over, with the most urgent first" (seed: Int) {
  after_each_event(busy_history(seed), pair => {
    open = open_challenges(pair.book.diary, pair.today())
    listed = open.flat_map(it => as_offsets(it.days).map(day => Dispute {
      person: Int(it.person),
      day,
      holder: Int(it.holder),
      challenger: Int(it.challenger),
      due_in_hours: (it.deadline - start).ms() / 3_600_000,
    }))

    expected = pair.model.disputes.filter(it => it.day >= pair.model.today)
    expect listed.sorted_by(it => (it.person, it.day))
      == expected.sorted_by(it => (it.person, it.day))
    expect listed.map(it => it.due_in_hours) == expected.map(it => it.due_in_hours).sorted()
  })
}

test "a job's sums of money match the model" (seed: Int) {
  after_each_event(busy_history(seed), pair => {
    for job in all_jobs {
      tickets = pair.model.tickets.filter(it => it.job == job)
      expect crew.booked_pay(pair.book, JobId(job)) == tickets.sum(it => it.booked_rate else 0)
      expect crew.cost_to_call_off(pair.book, JobId(job), pair.today())
        == tickets.filter(it => it.day >= pair.model.today).sum(it => pair.model.fee(it))
      expect crew.fees_so_far(pair.book, JobId(job))
        == pair.model.owed().filter(it => it.job == job).sum(it => it.amount)
    }
  })
}

test "each person's bars and counts of days match the model" (seed: Int) {
  after_each_event(busy_history(seed), pair => {
    for person in all_people {
      tickets = pair.model.tickets.filter(it => it.person == person)
      bars = timeline.bars(pair.book, PersonId(person), Stretch { first: monday, length: 5 })
      drawn = bars.flat_map(
        bar => as_offsets(bar.over.days())
          .map(day => (day, bar.rank, Int(bar.job), "{bar.standing.name}", bar.is_challenging))
      )

      expect drawn.sorted()
        == tickets
          .map(it => {
            is_challenging = pair.model.dispute(person, it.day)?.challenger == it.job
            (it.day, pair.model.rank(it), it.job, pair.model.standing(it), is_challenging)
          })
          .sorted()

      leaders = tickets.filter(it => it.day >= pair.model.today and pair.model.rank(it) == 1)
      booked = leaders.count(it => it.booked_rate is not none)
      expect crew.days_booked_and_held(pair.book, PersonId(person), pair.today())
        == (booked, leaders.size - booked)
    }
  })
}

fn place(plain: Model, job: Int, person: Int, day: Int) -> Place {
  ticket = plain.line(person, day).first_where(it => it.job == job) else return :absent
  if ticket.booked_rate is none { :held(plain.rank(ticket)) } else { :booked }
}

fn unfilled(plain: Model, job: Int) -> List<(Text, List<Int>)> {
  plain.posts.filter(post => post.job == job).filter_map(post => {
    days = plain.days_to_fill(post).filter(day => plain.tickets_for(post, day).is_empty())
    if days.is_empty() { none } else { (post.role, days) }
  })
}

test "a preview has the model's places, fees, ratings and gaps" (seed: Int, to: [Bool; 5]) {
  days = all_days.filter(day => to[day])
  after_each_event(busy_history(seed), pair => {
    var moved = copy pair.model
    moved.move(1, days)
    preview = forecast.of_move(pair.book, JobId(1), as_days(days), pair.today())
    expect preview.security.standings.map(it => "{it.name}") == ratings(moved, 1)
    gaps = forecast.gaps_after_move(pair.book, JobId(1), as_days(days), pair.today())
    expect gaps.map(it => (it.role, as_offsets(it.days))) == unfilled(moved, 1)
    expect fees.total(preview.effects.fees)
      == moved.debts[pair.model.debts.size..].sum(it => it.amount)
    for job in all_jobs {
      for person in all_people {
        shifts = preview.effects.shifts.filter(it => (Int(it.job), Int(it.person)) == (job, person))
        for day in all_days {
          change = (place(pair.model, job, person, day), place(moved, job, person, day))
          listed = shifts.filter(it => it.days.has(monday + day)).map(it => (it.from, it.to))
          expect listed == [change].filter(((from, now)) => from != now)
        }
      }
    }
  })
}

test "every book that can be reached reads back from its JSON" (seed: Int) {
  after_each_event(busy_history(seed), pair => {
    expect json.try_decode<Book>(json.encode(pair.book)) == pair.book
  })
}

// What the claims of `Book.merge_people` say, and then the lemmas that prove them. None of it runs.
part of book

spec fn keeps_other_people(merge: Merge, before: Book, after: Book) -> Bool {
  every id: PersonId {
    merge.has(id) or after.people.get(id) == before.people.get(id)
  }
}

spec fn keeps_other_lines(merge: Merge, before: Book, after: Book) -> Bool {
  every spot: Spot {
    merge.has(spot.person) or after.diary.at(spot) == before.diary.at(spot)
  }
}

// Everyone else was told the same, and the book says the same of them, including their fees.
spec fn keeps_other_news(merge: Merge, before: Book, after: Book) -> Bool {
  every topic: Topic {
    merge.has(topic.spot.person)
      or (after.told(topic) == before.told(topic) and after.truth(topic) == before.truth(topic))
  }
}

// One entry leaves, and the other gains nothing but a missing contact.
spec fn leaves_one_entry(merge: Merge, before: Book, after: Book) -> Bool {
  (some(left), some(kept)) =
    (before.people.get(merge.from), before.people.get(merge.into)) else return false
  contact = if kept.contact.is_empty() { left.contact } else { kept.contact }
  not after.people.has(merge.from) and after.people.get(merge.into) == Person { ..kept, contact }
}

spec fn joins_every_line(merge: Merge, before: Book, after: Book) -> Bool {
  every spot: Spot {
    after.diary.is_merged_at(spot, before.diary, merge.from, merge.into)
  }
}

// No hold, booking or challenge is lost.
spec fn loses_no_hold(merge: Merge, before: Book, after: Book) -> Bool {
  every spot: Spot {
    after.diary.at(merge.place_for(spot)).has_all_of(before.diary.at(spot))
  }
}

// The only fees that are credited are those whose shoot has that person booked after the merge.
spec fn settled_fees(merge: Merge, before: Book, merged: Diary) -> [Fee] {
  before.fees.map(fee => {
    is_booked = merged.at(merge.place_for(fee.spot)).is_booked_by(fee.job)
    Fee { ..fee, is_credited: fee.is_credited or is_booked }
  })
}

// The kept entry knows what both were told.
spec fn joins_what_was_told(merge: Merge, before: Book, after: Book) -> Bool {
  every topic: Topic {
    if topic.spot.person == merge.into and is_ours(after.jobs, topic.job) {
      news.knows_both(
        after.told(topic),
        before.told(topic),
        before.told(topic.for_person(merge.from)),
      )
    }
  }
}

// There's news wherever either entry was told of a hold, a booking or a deadline that isn't so.
spec fn leaves_nobody_misled(merge: Merge, before: Book, after: Book) -> Bool {
  every topic: Topic {
    carried = Topic { ..topic, spot: merge.place_for(topic.spot) }
    (was, now) = (before.told(topic), after.truth(carried))
    is_misled = (was.tie is not :neither and was.tie != now.tie)
      or (was.deadline is not none and was.deadline != now.deadline)
    if is_ours(after.jobs, topic.job) and is_misled { after.told(carried) != now }
  }
}

// `leaves_nobody_misled` only says that there's a call, and `is_unsure` alone is enough for that.
// This adds that where a hold or a booking has gone, the tie that's remembered differs too. It's
// the tie from which a call knows to say that a booking is canceled.
spec fn remembers_what_was_lost(merge: Merge, before: Book, after: Book) -> Bool {
  every topic: Topic {
    carried = Topic { ..topic, spot: merge.place_for(topic.spot) }
    (was, told, now) = (before.told(topic).tie, after.told(carried).tie, after.truth(carried).tie)
    is_gone =
      (was is :booked(..) and now is not :booked(..)) or (was is :held(..) and now is :neither)
    if is_ours(after.jobs, topic.job) and is_gone { told != now }
  }
}

// Each hold is on the same day, for the same job and role, as one that was in the book before.
proof fn merged_holds_fit(before: Book, merge: Merge, diary: Diary) {
  require before.people.has(merge.into)
  require every spot: Spot {
    diary.is_merged_at(spot, before.diary, merge.from, merge.into)
  }

  claim every spot, line in diary.lines {
    every hold in line.holds {
      spot.person != merge.from
        and before.people.has(spot.person)
        and shoots_on(before.jobs, hold.job, spot.day)
        and has_room_for(before.jobs, hold.job, hold.role)
    }
  }
}

// All news is still for someone in the book, about a shoot of ours.
proof fn merged_news_fits(
  before: Book,
  merge: Merge,
  topics: [Topic],
  people: Map<PersonId, Person>,
  told: LastTold,
) {
  require merge.from != merge.into and before.people.has(merge.into)
  require every id: PersonId {
    people.has(id) == (id != merge.from and before.people.has(id))
  }

  require every topic in topics {
    topic.spot.person == merge.into and is_ours(before.jobs, topic.job)
  }

  require every topic, _ in told {
    topics.has(topic) or (before.last_told.has(topic) and not merge.has(topic.spot.person))
  }

  claim every topic, _ in told {
    people.has(topic.spot.person) and is_ours(before.jobs, topic.job)
  }
}

// On any other topic of the kept entry's, neither had anything or was told anything, and that's
// still so.
proof fn other_topics_are_blank(
  before: Book,
  merge: Merge,
  topics: [Topic],
  told: LastTold,
  diary: Diary,
  fees: [Fee],
) {
  require every topic: Topic {
    if merge.has(topic.spot.person) and is_ours(before.jobs, topic.job) {
      topics.has(topic.for_person(merge.into))
        or news.is_blank(topic, before.last_told, before.diary, before.fees)
    }
  }

  require every topic, _ in told { topics.has(topic) or not merge.has(topic.spot.person) }
  require every spot: Spot {
    diary.is_merged_at(spot, before.diary, merge.from, merge.into)
  }

  require every fee in fees {
    any was in before.fees { fee.job == was.job and fee.spot == merge.place_for(was.spot) }
  }

  claim every topic: Topic {
    if topic.spot.person == merge.into
        and is_ours(before.jobs, topic.job)
        and not topics.has(topic) {
      news.is_blank(topic, before.last_told, before.diary, before.fees)
        and news.is_blank(topic.for_person(merge.from), before.last_told, before.diary, before.fees)
        and news.is_blank(topic, told, diary, fees)
    }
  }
}

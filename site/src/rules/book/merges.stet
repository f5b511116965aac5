// Merging two entries for one person. merge.stet has the pieces that are put together here.
part of book

pub fn Book.can_merge(self, merge: Merge) -> Bool {
  claim result
    == (@people.has(merge.from) and @people.has(merge.into) and merge.breaks_no_rule(@diary, @fees))

  merge.from != merge.into
    and @people.has(merge.from)
    and @people.has(merge.into)
    and merge.clashes(@diary, @fees).is_empty()
}

pub fn Book.merge_people(edit self, merge: Merge) {
  spec before = old self
  spec is_done = before.can_merge(merge)
  claim is_done or identical(self, before)
  claim identical(@jobs, before.jobs) and @terms == before.terms

  // One entry leaves, and the other gains nothing but a missing contact.
  claim if is_done {
    (left, kept) = (before.people[merge.from], before.people[merge.into])
    contact = if kept.contact.is_empty() { left.contact } else { kept.contact }
    not @people.has(merge.from) and @people.get(merge.into) == Person { ..kept, contact }
  }

  claim every spot: Spot {
    if is_done {
      @diary.is_merged_at(spot, before.diary, merge.from, merge.into)
    }
  }

  // No fee is lost, and the only ones credited are those whose shoot has that person booked.
  claim if is_done {
    settled = before.fees.map(fee => {
      is_booked = @diary.at(merge.place_for(fee.spot)).is_booked_by(fee.job)
      Fee { ..fee, is_credited: fee.is_credited or is_booked }
    })

    merge.keeps_fees(settled, @fees)
  }

  // No hold, booking or challenge is lost.
  claim every spot: Spot {
    if is_done {
      @diary.at(merge.place_for(spot)).has_all_of(before.diary.at(spot))
    }
  }

  // The kept entry knows what both were told.
  claim every topic: Topic {
    if is_done and topic.spot.person == merge.into and is_ours(@jobs, topic.job) {
      news.knows_both(@told(topic), before.told(topic), before.told(topic.for_person(merge.from)))
    }
  }

  // Whoever believed in a hold or a booking that we no longer have still does, so they'll be
  // called.
  claim every topic: Topic {
    carried = Topic { ..topic, spot: merge.place_for(topic.spot) }
    (was, told, now) = (before.told(topic).tie, @told(carried).tie, @truth(carried).tie)
    is_gone =
      (was is :booked(..) and now is not :booked(..)) or (was is :held(..) and now is :neither)
    if is_done and is_ours(@jobs, topic.job) and is_gone { told != now }
  }

  // There's news wherever either entry was told of a hold, a booking or a deadline that isn't so.
  claim every topic: Topic {
    carried = Topic { ..topic, spot: merge.place_for(topic.spot) }
    (was, now) = (before.told(topic), @truth(carried))
    is_misled = (was.tie is not :neither and was.tie != now.tie)
      or (was.deadline is not none and was.deadline != now.deadline)
    if is_done and is_ours(@jobs, topic.job) and is_misled { @told(carried) != now }
  }

  // Nobody else's details, lines, fees or news change.
  claim every id: PersonId { merge.has(id) or @people.get(id) == before.people.get(id) }
  claim every spot: Spot {
    merge.has(spot.person) or @diary.at(spot) == before.diary.at(spot)
  }

  claim every topic: Topic {
    merge.has(topic.spot.person)
      or (@told(topic) == before.told(topic) and @truth(topic) == before.truth(topic))
  }

  if not @can_merge(merge) { return }
  topics = merge.topics(@diary, @fees, @last_told).filter(topic => is_ours(@jobs, topic.job))
  twins = topics.map(topic => topic.for_person(merge.from))
  heard = news.heard_of(topics + twins, @last_told, @diary, @fees)

  contact = copy @people[merge.from].contact
  if @people[merge.into].contact.is_empty() { @people[merge.into].contact = contact }
  @people.retain((id, _) => id != merge.from)
  credited = merge.credit_fees(@fees, @diary)
  @fees = merge.carry_fees(credited)
  @diary.merge(merge.from, merge.into)
  prove credited == before.fees.map(fee => {
    is_booked = @diary.at(merge.place_for(fee.spot)).is_booked_by(fee.job)
    Fee { ..fee, is_credited: fee.is_credited or is_booked }
  })

  merge.join_told(edit @last_told, topics, heard, @diary, @fees)
  proof merged_holds_fit(before, merge, @diary)
  prove every topic in topics { @people.has(topic.spot.person) and is_ours(@jobs, topic.job) }
  prove every topic, _ in @last_told {
    topics.has(topic) or (before.last_told.has(topic) and not merge.has(topic.spot.person))
  }

  prove every id: PersonId {
    @people.has(id) == (id != merge.from and before.people.has(id))
  }

  prove every topic, _ in @last_told {
    topic.spot.person != merge.from and before.people.has(topic.spot.person)
  }

  // On any other topic of the kept entry's, neither had anything, or was told anything.
  prove every topic: Topic {
    if topic.spot.person == merge.into and is_ours(@jobs, topic.job) and not topics.has(topic) {
      news.is_blank(topic, before.last_told, before.diary, before.fees)
    }
  }

  prove every topic: Topic {
    if topic.spot.person == merge.into and is_ours(@jobs, topic.job) and not topics.has(topic) {
      news.is_blank(topic.for_person(merge.from), before.last_told, before.diary, before.fees)
    }
  }

  prove every topic: Topic {
    if topic.spot.person == merge.into and is_ours(@jobs, topic.job) and not topics.has(topic) {
      news.is_blank(topic, @last_told, @diary, @fees)
    }
  }

  prove every topic in topics {
    heard[topic] == before.told(topic)
      and heard[topic.for_person(merge.from)] == before.told(topic.for_person(merge.from))
  }
}

// Each hold is on the same day, for the same job and role, as one that was in the book before.
proof fn merged_holds_fit(before: Book, merge: Merge, diary: Diary) {
  require before.people.has(merge.into)
  require every spot: Spot {
    diary.is_merged_at(spot, before.diary, merge.from, merge.into)
  }

  claim every spot, line in diary.lines {
    every hold in line.holds {
      spot.person != merge.from
        and before.people.has(spot.person)
        and shoots_on(before.jobs, hold.job, spot.day)
        and has_room_for(before.jobs, hold.job, hold.role)
    }
  }
}

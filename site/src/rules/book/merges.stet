// Merging two entries for one person. merge.stet has the pieces that are put together here, and
// merge_proofs.stet spells out the claims.
part of book

pub fn Book.can_merge(self, merge: Merge) -> Bool {
  claim result
    == (@people.has(merge.from) and @people.has(merge.into) and merge.breaks_no_rule(@diary, @fees))

  merge.from != merge.into
    and @people.has(merge.from)
    and @people.has(merge.into)
    and merge.clashes(@diary, @fees).is_empty()
}

pub fn Book.merge_people(edit self, merge: Merge) {
  spec before = old self
  spec is_done = before.can_merge(merge)
  claim is_done or identical(self, before)
  claim identical(@jobs, before.jobs) and @terms == before.terms
  claim keeps_other_people(merge, before, self)
  claim keeps_other_lines(merge, before, self)
  claim keeps_other_news(merge, before, self)
  claim if is_done { leaves_one_entry(merge, before, self) }
  claim if is_done { joins_every_line(merge, before, self) }
  claim if is_done { loses_no_hold(merge, before, self) }
  claim if is_done { merge.keeps_fees(settled_fees(merge, before, @diary), @fees) }
  claim if is_done { joins_what_was_told(merge, before, self) }
  claim if is_done { leaves_nobody_misled(merge, before, self) }
  claim if is_done { remembers_what_was_lost(merge, before, self) }

  if not @can_merge(merge) { return }

  // What each entry was told is read from the lines and the fees, so it's found before they change.
  topics = merge.topics(@diary, @fees, @last_told).filter(topic => is_ours(@jobs, topic.job))
  twins = topics.map(topic => topic.for_person(merge.from))
  heard = news.heard_of(topics + twins, @last_told, @diary, @fees)

  contact = copy @people[merge.from].contact
  if @people[merge.into].contact.is_empty() { @people[merge.into].contact = contact }
  @people.retain((id, _) => id != merge.from)
  credited = merge.credit_fees(@fees, @diary)
  @fees = merge.carry_fees(credited)
  @diary.merge(merge.from, merge.into)
  merge.join_told(edit @last_told, topics, heard, @diary, @fees)

  // The rest is for the prover.
  prove credited == settled_fees(merge, before, @diary)
  proof merged_holds_fit(before, merge, @diary)
  proof merged_news_fits(before, merge, topics, @people, @last_told)
  proof other_topics_are_blank(before, merge, topics, @last_told, @diary, @fees)
  prove every topic in topics {
    heard[topic] == before.told(topic)
      and heard[topic.for_person(merge.from)] == before.told(topic.for_person(merge.from))
  }
}

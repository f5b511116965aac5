// What people have yet to hear, and marking them told.
part of book

// The facts of each shoot of ours that a step by this job, in these lines, could change.
fn Book.facts_at_stake(self, job: JobId, spots: Set<Spot>) -> Map<Topic, Facts> {
  claim every topic: Topic {
    is_in_line = topic.job == job or @diary.at(topic.spot).has(topic.job)
    is_at_stake = spots.has(topic.spot) and is_in_line and is_ours(@jobs, topic.job)
    result.get(topic) == if is_at_stake { some(@truth(topic)) } else { none }
  }

  var topics = List<Topic>()
  for spot in spots {
    invariant every topic: Topic {
      is_in_line = topic.job == job or @diary.at(topic.spot).has(topic.job)
      topics.has(topic) == (is_in_line and spots.has(topic.spot) and not _rest.has(topic.spot))
    }

    topics.push(Topic { job, spot })
    topics.append(@diary.at(spot).holds.map(hold => Topic { job: hold.job, spot }))
  }

  news.facts_of(topics.filter(topic => is_ours(@jobs, topic.job)), @diary, @fees)
}

// All that people have yet to hear.
pub fn Book.untold(self, today: Day) -> List<News> {
  // Each piece goes from what they were told to what the book says, and the two differ.
  claim every it in result {
    it.now == @truth(it.topic)
      and it.was != it.now
      and it.was
        == if it.topic.spot.day < today {
          Facts { ..it.now, fee: @told(it.topic).fee }
        } else {
          @told(it.topic)
        }
  }

  // On every other topic, they're up to date.
  claim every topic: Topic {
    @has_news(topic, today) == any it in result { it.topic == topic }
  }

  // Nobody is left believing in a hold or a booking that we've dropped, or unaware of a fee.
  claim every topic: Topic {
    is_dropped = @told(topic).tie is not :neither and not @diary.at(topic.spot).has(topic.job)
    if is_dropped and topic.spot.day >= today {
      any it in result { it.topic == topic and it.now.tie is :neither }
    }
  }

  claim every fee in @fees {
    topic = Topic { job: fee.job, spot: fee.spot }
    fee.is_credited
      or @told(topic).fee == fee.amount
      or any it in result { it.topic == topic and it.now.fee == fee.amount }
  }

  news.untold(@last_told, @diary, @fees, today)
}

pub fn Book.mark_told(edit self, person: PersonId) {
  claim keeps_all_but_what_was_told(old self, self)
  claim every topic: Topic {
    @told(topic) == if topic.spot.person == person { @truth(topic) } else { (old self).told(topic) }
  }

  @last_told.retain((topic, _) => topic.spot.person != person)
}

// Frees the room of changes that have canceled out, or whose days are over.
pub fn Book.drop_old_news(edit self, today: Day) {
  claim keeps_all_but_what_was_told(old self, self) and forgets_only_the_past(old self, self, today)
  claim every topic, _ in @last_told { @has_news(topic, today) }

  open = Set.of(@untold(today).map(it => it.topic))
  @last_told.retain((topic, _) => open.has(topic))
}

// The whole register. Its fields can only be changed here, so no handler can break its rules.
import json { Json }
import ./basics { Cents, Day, JobId, PersonId }
import ./diary { Diary, Spot, Step, line_after, spots_for }
import ./fees { Fee, Terms }
import ./line { Line, is_harmless }
import ./merge { Merge }
import ./move { Move }
import ./news { Facts, LastTold, News, Topic }
import ./records { Job, Person, Role, in_order }

pub type Book {
  pub readonly people: Map<PersonId, Person> = Map(),
  pub readonly jobs: Map<JobId, Job> = Map(),
  pub readonly diary: Diary = Diary(),
  pub readonly fees: List<Fee> = [],
  pub terms: Terms = Terms {},
  pub readonly last_told: LastTold = Map(),
  next_person: Int = 1,
  next_job: Int = 1,
}
  // Every hold is on someone in the book, for a job that shoots on that day.
  claim every spot, line in @diary.lines {
    every hold in line.holds {
      @people.has(spot.person) and shoots_on(@jobs, hold.job, spot.day)
    }
  }
  // Every fee is owed to someone in the book, by a job in the book.
  claim every fee in @fees { @people.has(fee.spot.person) and @jobs.has(fee.job) }
  // A job owes at most one fee for one person and day, and none while it has them booked then.
  claim fees.has_no_double(@fees)
  claim every fee in @fees {
    fee.is_credited or not @diary.at(fee.spot).is_booked_by(fee.job)
  }
  // Our shoots list the role of each of their holds, so no hold is missing from a crew sheet.
  claim every _, line in @diary.lines {
    every hold in line.holds { has_room_for(@jobs, hold.job, hold.role) }
  }
  // All news is for someone in the book, about a shoot of ours that's in the book.
  claim every topic, _ in @last_told {
    @people.has(topic.spot.person) and is_ours(@jobs, topic.job)
  }
  claim every id, person in @people { person.id == id and Int(id) < @next_person }
  claim every id, job in @jobs { job.id == id and Int(id) < @next_job }
  // A merge changes whose a fee is and may credit it, and claims that it does no more.
  claim every method except [merge_people] { keeps_every_fee(old @fees, old @diary, @fees, @diary) }
  // Only a marking changes what anyone was told. A merge joins what two entries were told, the
  // other three here forget days that are over, and each claims that it does no more.
  claim every method except [mark_told, merge_people, tidy, remove_person, remove_job] {
    every topic: Topic {
      if is_ours(@jobs, topic.job) {
        news.last_heard(topic, @last_told, @diary, @fees)
          == news.last_heard(topic, old @last_told, old @diary, old @fees)
      }
    }
  }

pub Book is Json

// Reading a book credits the fees that it should have credited, which makes the claims about them
// true in one pass. That only changes a book that was saved before there were credits.
pub Book is StandIn {
  fn stand_in(self) -> Stored {
    Stored {
      people: @people,
      jobs: @jobs,
      diary: @diary,
      fees: @fees,
      terms: @terms,
      last_told: @last_told,
      next_person: @next_person,
      next_job: @next_job,
    }
  }

  fn from_stand_in(take stored: Stored) -> Book? {
    Stored { people, jobs, diary, fees: charged, terms, last_told, next_person, next_job } =
      take stored
    credited = fees.with_missed_credits(charged, diary)
    Book { people, jobs, diary, fees: credited, terms, last_told, next_person, next_job }
  }
}

pub proof fn reading_back_credits_nothing(book: Book) {
  claim fees.with_missed_credits(book.fees, book.diary) == book.fees
}

// A book as it's saved, with the rest of Book's claims. One that breaks them is refused.
type Stored {
  people: Map<PersonId, Person> = Map(),
  jobs: Map<JobId, Job> = Map(),
  diary: Diary = Diary(),
  fees: List<Fee> = [],
  terms: Terms = Terms {},
  last_told: LastTold = Map(),
  next_person: Int = 1,
  next_job: Int = 1,
}
  claim every spot, line in @diary.lines {
    every hold in line.holds {
      @people.has(spot.person) and shoots_on(@jobs, hold.job, spot.day)
    }
  }
  claim every fee in @fees { @people.has(fee.spot.person) and @jobs.has(fee.job) }
  // allow(slow-guard): a shoot has a few dozen roles at most.
  claim every _, line in @diary.lines {
    every hold in line.holds { has_room_for(@jobs, hold.job, hold.role) }
  }
  claim every topic, _ in @last_told {
    @people.has(topic.spot.person) and is_ours(@jobs, topic.job)
  }
  claim every id, person in @people { person.id == id and Int(id) < @next_person }
  claim every id, job in @jobs { job.id == id and Int(id) < @next_job }

pub Stored is Json

fn shoots_on(jobs: Map<JobId, Job>, id: JobId, day: Day) -> Bool {
  jobs.get(id) is some(job) and job.days.has(day)
}

fn is_ours(jobs: Map<JobId, Job>, id: JobId) -> Bool { jobs.get(id)?.is_outside == false }

fn has_room_for(jobs: Map<JobId, Job>, id: JobId, name: Str) -> Bool {
  jobs.get(id) is some(job) and (job.is_outside or job.roles.any(role => role.name == name))
}

// No line and no fee has changed, and nor have the terms.
spec fn keeps_holds_and_fees(before: Book, after: Book) -> Bool {
  identical(after.diary, before.diary) and after.fees == before.fees and after.terms == before.terms
}

// No fee has gone, and the only change to one is a credit, where its own job has just booked its
// person for its day.
spec fn keeps_every_fee(
  fees_before: [Fee],
  before: Diary,
  fees_after: [Fee],
  after: Diary,
) -> Bool {
  fees_after.size >= fees_before.size and every i, fee in fees_before {
    is_rebooked =
      after.at(fee.spot).is_booked_by(fee.job) and not before.at(fee.spot).is_booked_by(fee.job)
    fees_after[i] == if is_rebooked { Fee { ..fee, is_credited: true } } else { fee }
  }
}

spec fn Book.truth(self, topic: Topic) -> Facts { news.truth(topic, @diary, @fees) }

spec fn Book.told(self, topic: Topic) -> Facts { news.last_heard(topic, @last_told, @diary, @fees) }

// Everyone was told the same in both, apart from the holds, bookings and challenges of days that
// are over.
spec fn forgets_only_the_past(before: Book, after: Book, today: Day) -> Bool {
  every topic: Topic {
    news.is_as_good(before.told(topic), after.told(topic), topic, today)
  }
}

spec fn keeps_all_but_what_was_told(before: Book, after: Book) -> Bool {
  keeps_holds_and_fees(before, after)
    and identical(after.people, before.people)
    and identical(after.jobs, before.jobs)
}

spec fn Book.has_news(self, topic: Topic, today: Day) -> Bool {
  not news.is_as_good(@told(topic), @truth(topic), topic, today)
}

// No person and no other job has changed, and nor have the terms.
spec fn keeps_all_but(job: JobId, before: Book, after: Book) -> Bool {
  identical(after.people, before.people) and after.terms == before.terms and every other: JobId {
    other == job or after.jobs.get(other) == before.jobs.get(other)
  }
}

// The job is as it was, apart from its roles. If it turned into an outside one, its fees would
// stop.
spec fn changes_only_roles(id: JobId, before: Book, after: Book) -> Bool {
  keeps_all_but(id, before, after) and match (before.jobs.get(id), after.jobs.get(id)) {
    (some(was), some(now)) => now == Job { ..was, roles: now.roles }
    (was, now) => was == now
  }
}

// The fee for canceling the job's booking here today. The list is empty if there's no booking, if
// it's another company's, or if the notice is long enough.
spec fn Book.fee_due(self, job: JobId, spot: Spot, today: Day) -> [Fee] {
  rate = @diary.at(spot).hold_of(job)?.booked_rate else return []
  amount = @terms.fee(rate, spot.day - today)
  is_ours = @jobs.get(job)?.is_outside == false
  if is_ours and amount > 0 { [Fee { job, spot, canceled_on: today, amount }] } else { [] }
}

// The earlier fees are all still there, in their order. After them comes one for each booking that
// the job has lost, and nothing else.
spec fn is_charged_exactly(before: Book, after: Book, job: JobId, today: Day) -> Bool {
  count = before.fees.size
  after.fees.size >= count and after.fees[..count] == before.fees and every spot: Spot {
    after.fees[count..].filter(fee => fee.spot == spot)
      == if after.diary.at(spot).is_booked_by(job) { [] } else { before.fee_due(job, spot, today) }
  }
}

// The job's fees are credited wherever it's now booked. No fee has changed in any other way, and
// there's no new one.
spec fn is_credited_exactly(before: Book, after: Book, job: JobId) -> Bool {
  after.fees.size == before.fees.size and every i, fee in before.fees {
    is_rebooked = fee.job == job and after.diary.at(fee.spot).is_booked_by(job)
    after.fees[i] == if is_rebooked { Fee { ..fee, is_credited: true } } else { fee }
  }
}

pub fn Book.new() -> Book { Book {} }

pub fn Book.line(self, person: PersonId, day: Day) -> Line { @diary.at(Spot { person, day }) }

pub fn Book.add_person(
  edit self,
  name: Str,
  role: Str,
  rate: Cents,
  contact: Str = "",
) -> PersonId {
  claim keeps_holds_and_fees(old self, self)
  claim not (old @people).has(result) and @people.has(result)

  id = PersonId(@next_person)
  @next_person += 1
  @people[id] = Person { id, name, role, rate, contact }
  id
}

pub fn Book.update_person(edit self, person: Person) {
  claim keeps_holds_and_fees(old self, self) and identical(@jobs, old @jobs)
  claim every id: PersonId {
    was = (old @people).get(id)
    @people.get(id) == if id == person.id and was is not none { some(person) } else { was }
  }

  if @people.has(person.id) { @people[person.id] = person }
}

pub fn Book.can_remove_person(self, id: PersonId, today: Day) -> Bool {
  spec is_held = any spot: Spot { spot.person == id and @diary.at(spot).holds.size > 0 }
  spec is_owed = any fee in @fees { fee.spot.person == id }
  spec has_news = any topic: Topic { topic.spot.person == id and @has_news(topic, today) }
  claim result == not (is_held or is_owed or has_news)

  not @diary.lines.any((spot, _) => spot.person == id)
    and not @fees.any(fee => fee.spot.person == id)
    and not @untold(today).any(it => it.topic.spot.person == id)
}

pub fn Book.remove_person(edit self, id: PersonId, today: Day) {
  claim keeps_holds_and_fees(old self, self) and forgets_only_the_past(old self, self, today)
  claim every other: PersonId {
    is_removed = other == id and (old self).can_remove_person(id, today)
    @people.get(other) == if is_removed { none } else { (old @people).get(other) }
  }

  if not @can_remove_person(id, today) { return }
  @people.retain((other, _) => other != id)
  @last_told.retain((topic, _) => topic.spot.person != id)
}

pub fn Book.can_merge(self, merge: Merge) -> Bool {
  claim result
    == (@people.has(merge.from) and @people.has(merge.into) and merge.breaks_no_rule(@diary, @fees))

  merge.from != merge.into
    and @people.has(merge.from)
    and @people.has(merge.into)
    and merge.clashes(@diary, @fees).is_empty()
}

pub fn Book.merge_people(edit self, merge: Merge) {
  spec before = old self
  spec is_done = before.can_merge(merge)
  claim is_done or identical(self, before)
  claim identical(@jobs, before.jobs) and @terms == before.terms

  // One entry leaves, and the other gains nothing but a missing contact.
  claim if is_done {
    (left, kept) = (before.people[merge.from], before.people[merge.into])
    contact = if kept.contact.is_empty() { left.contact } else { kept.contact }
    not @people.has(merge.from) and @people.get(merge.into) == Person { ..kept, contact }
  }

  claim every spot: Spot {
    if is_done {
      @diary.is_merged_at(spot, before.diary, merge.from, merge.into)
    }
  }

  // No fee is lost, and the only ones credited are those whose shoot has that person booked.
  claim if is_done {
    settled = before.fees.map(fee => {
      is_booked = @diary.at(merge.place_for(fee.spot)).is_booked_by(fee.job)
      Fee { ..fee, is_credited: fee.is_credited or is_booked }
    })

    merge.keeps_fees(settled, @fees)
  }

  // No hold, booking or challenge is lost.
  claim every spot: Spot {
    if is_done {
      @diary.at(merge.place_for(spot)).has_all_of(before.diary.at(spot))
    }
  }

  // The kept entry knows what both were told.
  claim every topic: Topic {
    if is_done and topic.spot.person == merge.into and is_ours(@jobs, topic.job) {
      news.knows_both(@told(topic), before.told(topic), before.told(topic.for_person(merge.from)))
    }
  }

  // Whoever believed in a hold or a booking that we no longer have still does, so they'll be
  // called.
  claim every topic: Topic {
    carried = Topic { ..topic, spot: merge.place_for(topic.spot) }
    (was, told, now) = (before.told(topic).tie, @told(carried).tie, @truth(carried).tie)
    is_gone =
      (was is :booked(..) and now is not :booked(..)) or (was is :held(..) and now is :neither)
    if is_done and is_ours(@jobs, topic.job) and is_gone { told != now }
  }

  // There's news wherever either entry was told of a hold, a booking or a deadline that isn't so.
  claim every topic: Topic {
    carried = Topic { ..topic, spot: merge.place_for(topic.spot) }
    (was, now) = (before.told(topic), @truth(carried))
    is_misled = (was.tie is not :neither and was.tie != now.tie)
      or (was.deadline is not none and was.deadline != now.deadline)
    if is_done and is_ours(@jobs, topic.job) and is_misled { @told(carried) != now }
  }

  // Nobody else's details, lines, fees or news change.
  claim every id: PersonId { merge.has(id) or @people.get(id) == before.people.get(id) }
  claim every spot: Spot {
    merge.has(spot.person) or @diary.at(spot) == before.diary.at(spot)
  }

  claim every topic: Topic {
    merge.has(topic.spot.person)
      or (@told(topic) == before.told(topic) and @truth(topic) == before.truth(topic))
  }

  if not @can_merge(merge) { return }
  topics = merge.topics(@diary, @fees, @last_told).filter(topic => is_ours(@jobs, topic.job))
  twins = topics.map(topic => topic.for_person(merge.from))
  heard = news.heard_of(topics + twins, @last_told, @diary, @fees)

  contact = copy @people[merge.from].contact
  if @people[merge.into].contact.is_empty() { @people[merge.into].contact = contact }
  @people.retain((id, _) => id != merge.from)
  credited = merge.credit_fees(@fees, @diary)
  @fees = merge.carry_fees(credited)
  @diary.merge(merge.from, merge.into)
  prove credited == before.fees.map(fee => {
    is_booked = @diary.at(merge.place_for(fee.spot)).is_booked_by(fee.job)
    Fee { ..fee, is_credited: fee.is_credited or is_booked }
  })

  merge.join_told(edit @last_told, topics, heard, @diary, @fees)
  proof merged_holds_fit(before, merge, @diary)
  prove every topic in topics { @people.has(topic.spot.person) and is_ours(@jobs, topic.job) }
  prove every topic, _ in @last_told {
    topics.has(topic) or (before.last_told.has(topic) and not merge.has(topic.spot.person))
  }

  prove every id: PersonId {
    @people.has(id) == (id != merge.from and before.people.has(id))
  }

  prove every topic, _ in @last_told {
    topic.spot.person != merge.from and before.people.has(topic.spot.person)
  }

  // On any other topic of the kept entry's, neither had anything, or was told anything.
  prove every topic: Topic {
    if topic.spot.person == merge.into and is_ours(@jobs, topic.job) and not topics.has(topic) {
      news.is_blank(topic, before.last_told, before.diary, before.fees)
    }
  }

  prove every topic: Topic {
    if topic.spot.person == merge.into and is_ours(@jobs, topic.job) and not topics.has(topic) {
      news.is_blank(topic.for_person(merge.from), before.last_told, before.diary, before.fees)
    }
  }

  prove every topic: Topic {
    if topic.spot.person == merge.into and is_ours(@jobs, topic.job) and not topics.has(topic) {
      news.is_blank(topic, @last_told, @diary, @fees)
    }
  }

  prove every topic in topics {
    heard[topic] == before.told(topic)
      and heard[topic.for_person(merge.from)] == before.told(topic.for_person(merge.from))
  }
}

// Each hold is on the same day, for the same job and role, as one that was in the book before.
proof fn merged_holds_fit(before: Book, merge: Merge, diary: Diary) {
  require before.people.has(merge.into)
  require every spot: Spot {
    diary.is_merged_at(spot, before.diary, merge.from, merge.into)
  }

  claim every spot, line in diary.lines {
    every hold in line.holds {
      spot.person != merge.from
        and before.people.has(spot.person)
        and shoots_on(before.jobs, hold.job, spot.day)
        and has_room_for(before.jobs, hold.job, hold.role)
    }
  }
}

pub fn Book.add_job(
  edit self,
  title: Str,
  company: Str,
  days: [Day],
  is_outside: Bool = false,
) -> JobId {
  claim keeps_holds_and_fees(old self, self)
  claim not (old @jobs).has(result) and @jobs.has(result)

  id = JobId(@next_job)
  @next_job += 1
  @jobs[id] = Job { id, title, company, is_outside, days: in_order(days) }
  id
}

pub fn Book.rename_job(edit self, id: JobId, title: Str, company: Str) {
  claim keeps_holds_and_fees(old self, self) and keeps_all_but(id, old self, self)
  claim if (old @jobs).get(id) is some(was) { @jobs.get(id) == Job { ..was, title, company } }

  edit job = @jobs.get(id) else return
  job.title = title
  job.company = company
}

pub fn Book.can_remove_job(self, id: JobId, today: Day) -> Bool {
  spec has_holds = any spot: Spot { @diary.at(spot).has(id) }
  spec has_fees = any fee in @fees { fee.job == id }
  spec has_news = any topic: Topic { topic.job == id and @has_news(topic, today) }
  claim result == not (has_holds or has_fees or has_news)

  @diary.spots_of(id).is_empty()
    and not @fees.any(fee => fee.job == id)
    and not @untold(today).any(it => it.topic.job == id)
}

pub fn Book.remove_job(edit self, id: JobId, today: Day) {
  claim keeps_holds_and_fees(old self, self) and forgets_only_the_past(old self, self, today)
  claim every other: JobId {
    is_removed = other == id and (old self).can_remove_job(id, today)
    @jobs.get(other) == if is_removed { none } else { (old @jobs).get(other) }
  }

  if not @can_remove_job(id, today) { return }
  @jobs.retain((other, _) => other != id)
  @last_told.retain((topic, _) => topic.job != id)
}

pub fn Book.add_role(edit self, id: JobId, role: Str) {
  claim keeps_holds_and_fees(old self, self) and changes_only_roles(id, old self, self)
  claim if (old @jobs).has(id) { has_room_for(@jobs, id, role) }

  if edit @jobs.get(id) is some(job) and not job.is_outside and job.role(role) is none {
    job.roles.push(Role { name: role })
  }
}

pub fn Book.can_remove_role(self, id: JobId, name: Str) -> Bool {
  claim result == not any spot: Spot { @diary.at(spot).hold_of(id)?.role == name }

  not @diary.lines.any((_, line) => line.hold_of(id)?.role == name)
}

pub fn Book.remove_role(edit self, id: JobId, name: Str) {
  claim keeps_holds_and_fees(old self, self) and changes_only_roles(id, old self, self)

  if not @can_remove_role(id, name) { return }
  edit job = @jobs.get(id) else return
  job.roles.retain(role => role.name != name)
}

pub fn Book.set_needed(edit self, id: JobId, name: Str, day: Day, is_needed: Bool) {
  claim keeps_holds_and_fees(old self, self) and changes_only_roles(id, old self, self)

  if not shoots_on(@jobs, id, day) { return }
  edit job = @jobs[id]
  edit role = job.roles[job.roles.find_where(it => it.name == name) else return]
  role.days_off.retain(other => other != day)
  if not is_needed { role.days_off.push(day) }
}

// Takes a step for a job in a person's lines, on those of these days that the job shoots.
pub fn Book.act(edit self, job: JobId, person: PersonId, days: [Day], step: Step, today: Day) {
  claim every spot: Spot {
    is_asked = spot.person == person and days.has(spot.day)
    is_possible = (old @people).has(person) and shoots_on(old @jobs, job, spot.day)
    before = old @diary.at(spot)
    @diary.at(spot) == if is_asked and is_possible { line_after(before, job, step) } else { before }
  }

  claim step is :book(_) or is_charged_exactly(old self, self, job, today)
  claim step is not :book(_) or is_credited_exactly(old self, self, job)
  claim step is :release | :book(_) or @fees == old @fees
  claim changes_only_roles(job, old self, self)

  if not @people.has(person) { return }
  shoot_days = days.filter(day => shoots_on(@jobs, job, day))
  spots = spots_for(person, shoot_days)
  if step is :hold(role) and not shoot_days.is_empty() { @add_role(job, role) }
  at_stake = @facts_at_stake(job, spots)
  if step is :release { @fees.append(@fees_for(job, spots, today)) }
  @diary.apply(spots, job, step)
  if step is :book(_) {
    for edit fee in @fees {
      if fee.job == job and @diary.at(fee.spot).is_booked_by(job) { fee.is_credited = true }
    }
  }

  news.remember(edit @last_told, at_stake, @diary, @fees)
}

// Gives a job new days, and takes its crew along.
pub fn Book.move_job(edit self, id: JobId, days: [Day], today: Day) {
  spec before = old @diary
  spec change = Move { job: id, from: (old @jobs).get(id)?.days else [], to: in_order(days) }

  claim if not (old @jobs).has(id) { identical(self, old self) }
  claim every day: Day {
    if (old @jobs).has(id) { shoots_on(@jobs, id, day) == days.has(day) }
  }

  claim keeps_all_but(id, old self, self)

  // It's the same job with the same roles, and one that was needed every day still is.
  claim if (old @jobs).get(id) is some(was) {
    @jobs.get(id) is some(now)
      and now == Job { ..was, days: now.days, roles: now.roles }
      and now.roles.size == was.roles.size
      and every i, role in was.roles {
        now.roles[i].name == role.name
          and (now.roles[i].days_off.is_empty() or not role.days_off.is_empty())
      }
  }

  claim if (old @jobs).get(id) is some(was) and @jobs.get(id) is some(now) {
    every i, role in was.roles {
      every day: Day {
        now.roles[i].days_off.has(day) == change.is_day_off_due(role, day, today)
      }
    }
  }

  // No role is hidden: one that's still needed stays so, as long as the shoot has a day to come.
  claim if (old @jobs).get(id) is some(was) and @jobs.get(id) is some(now) {
    every i, role in was.roles {
      if role.is_still_needed(was.days, today) and any day in days { day >= today } {
        now.roles[i].is_still_needed(now.days, today)
      }
    }
  }

  // A new day that replaces no dropped day needs every role.
  claim if @jobs.get(id) is some(now) {
    every role in now.roles {
      every day in role.days_off { change.old_day_for(day) is not none }
    }
  }

  // On a day that it drops, the job leaves every line.
  claim every spot: Spot {
    if not days.has(spot.day) { @diary.at(spot) == before.at(spot).released(id) }
  }

  // On a new day, it joins the back of the line for just those who follow it.
  claim every spot: Spot {
    if change.is_new_day(spot.day) { change.joins_at_the_back(before, @diary, spot) }
  }

  // Nobody who was on the whole shoot is left behind, and nobody turns up in a new role.
  claim every spot: Spot {
    if change.was_on_every_day(before, spot.person) and days.has(spot.day) {
      @diary.at(spot).has(id)
    }
  }

  claim every spot: Spot { change.keeps_to_old_roles(before, @diary, spot) }

  claim every spot: Spot {
    is_kept = days.has(spot.day) and shoots_on(old @jobs, id, spot.day)
    if is_kept { @diary.at(spot) == before.at(spot) }
  }

  claim every spot: Spot {
    if @jobs.has(id) { is_harmless(before.at(spot), @diary.at(spot), id) }
  }

  claim is_charged_exactly(old self, self, id, today)

  // Nothing is charged for a day that's kept, or that wasn't booked.
  claim every fee in @fees {
    (old @fees).has(fee) or (not days.has(fee.spot.day) and before.at(fee.spot).is_booked())
  }

  job = copy (@jobs.get(id) else return)
  move = Move { job: id, from: job.days, to: in_order(days) }
  dropped = @diary.spots_of(id).filter(spot => not days.has(spot.day))
  touched = Set.of(dropped + move.arrivals(@diary).keys())
  at_stake = @facts_at_stake(id, touched)
  @fees.append(@fees_for(id, Set.of(dropped), today))
  move.apply_to(edit @diary)
  @jobs[id] = Job { ..job, days: move.to, roles: job.roles.map(role => move.carry(role, today)) }
  proof holds_still_fit(old self, move, @diary, @jobs)

  // Nothing has changed in any other line, or among its fees, so there's no news there.
  prove every spot: Spot { touched.has(spot) or @diary.at(spot) == before.at(spot) }
  prove every topic: Topic {
    at_stake.has(topic)
      or not is_ours(@jobs, topic.job)
      or news.truth(topic, @diary, @fees) == (old self).truth(topic)
  }

  news.remember(edit @last_told, at_stake, @diary, @fees)
}

// The book's claims about holds are true again once a moved job has its new days and its roles.
proof fn holds_still_fit(before: Book, move: Move, diary: Diary, jobs: Map<JobId, Job>) {
  require every spot: Spot { move.adds_only_its_own(before.diary, diary, spot) }
  require every spot: Spot { move.keeps_to_old_roles(before.diary, diary, spot) }
  require every other: JobId {
    other == move.job or jobs.get(other) == before.jobs.get(other)
  }

  require before.jobs.get(move.job) is some(was)
    and jobs.get(move.job) is some(now)
    and now.days == move.to
    and now.is_outside == was.is_outside
    and every role in was.roles { now.roles.any(carried => carried.name == role.name) }

  claim every spot, line in diary.lines {
    every hold in line.holds {
      before.people.has(spot.person) and shoots_on(jobs, hold.job, spot.day)
    }
  }

  claim every _, line in diary.lines {
    every hold in line.holds { has_room_for(jobs, hold.job, hold.role) }
  }
}

// What we'd owe for letting go of these spots today. Another company's fees aren't our business.
pub fn Book.fees_for(self, job: JobId, spots: Set<Spot>, today: Day) -> List<Fee> {
  claim every spot: Spot {
    result.filter(fee => fee.spot == spot)
      == if spots.has(spot) { @fee_due(job, spot, today) } else { [] }
  }

  claim every fee in result { spots.has(fee.spot) and @diary.at(fee.spot).is_booked() }

  if @jobs.get(job)?.is_outside != false { return [] }
  var owed = List<Fee>()
  for spot in spots {
    if @terms.fee_at(@diary, job, spot, today) is some(fee) { owed.push(fee) }
  }

  owed
}

// The facts of each shoot of ours that a step by this job, in these lines, could change.
fn Book.facts_at_stake(self, job: JobId, spots: Set<Spot>) -> Map<Topic, Facts> {
  claim every topic: Topic {
    is_in_line = topic.job == job or @diary.at(topic.spot).has(topic.job)
    is_at_stake = spots.has(topic.spot) and is_in_line and is_ours(@jobs, topic.job)
    result.get(topic) == if is_at_stake { some(@truth(topic)) } else { none }
  }

  var topics = List<Topic>()
  for spot in spots {
    invariant every topic: Topic {
      is_in_line = topic.job == job or @diary.at(topic.spot).has(topic.job)
      topics.has(topic) == (is_in_line and spots.has(topic.spot) and not _rest.has(topic.spot))
    }

    topics.push(Topic { job, spot })
    topics.append(@diary.at(spot).holds.map(hold => Topic { job: hold.job, spot }))
  }

  news.facts_of(topics.filter(topic => is_ours(@jobs, topic.job)), @diary, @fees)
}

// All that people have yet to hear.
pub fn Book.untold(self, today: Day) -> List<News> {
  // Each piece goes from what they were told to what the book says, and the two differ.
  claim every it in result {
    it.now == @truth(it.topic)
      and it.was != it.now
      and it.was
        == if it.topic.spot.day < today {
          Facts { ..it.now, fee: @told(it.topic).fee }
        } else {
          @told(it.topic)
        }
  }

  // On every other topic, they're up to date.
  claim every topic: Topic {
    @has_news(topic, today) == any it in result { it.topic == topic }
  }

  // Nobody is left believing in a hold or a booking that we've dropped, or unaware of a fee.
  claim every topic: Topic {
    is_dropped = @told(topic).tie is not :neither and not @diary.at(topic.spot).has(topic.job)
    if is_dropped and topic.spot.day >= today {
      any it in result { it.topic == topic and it.now.tie is :neither }
    }
  }

  claim every fee in @fees {
    topic = Topic { job: fee.job, spot: fee.spot }
    fee.is_credited
      or @told(topic).fee == fee.amount
      or any it in result { it.topic == topic and it.now.fee == fee.amount }
  }

  news.untold(@last_told, @diary, @fees, today)
}

pub fn Book.mark_told(edit self, person: PersonId) {
  claim keeps_all_but_what_was_told(old self, self)
  claim every topic: Topic {
    @told(topic) == if topic.spot.person == person { @truth(topic) } else { (old self).told(topic) }
  }

  @last_told.retain((topic, _) => topic.spot.person != person)
}

// Frees the room of changes that have canceled out, or whose days are over.
pub fn Book.tidy(edit self, today: Day) {
  claim keeps_all_but_what_was_told(old self, self) and forgets_only_the_past(old self, self, today)
  claim every topic, _ in @last_told { @has_news(topic, today) }

  open = Set.of(@untold(today).map(it => it.topic))
  @last_told.retain((topic, _) => open.has(topic))
}

// A plain model of the book, written from README.md, which calls none of the real rules. Each hold
// is a ticket in one long list, and its rank comes only from how many are ahead of it. Days are
// counted from the first Monday, and people and jobs from 1.

pub data Ticket { job: Int, person: Int, day: Int, role: Text, booked_rate: Int? = none }
pub data Dispute { person: Int, day: Int, holder: Int, challenger: Int, due_in_hours: Int }

pub data Debt {
  job: Int,
  person: Int,
  day: Int,
  canceled_on: Int,
  amount: Int,
  is_credited: Bool = false,
}

pub data Post { job: Int, role: Text, days_off: List<Int> = [] }

pub const all_people: List<Int> = [1, 2, 3]
pub const all_jobs: List<Int> = [1, 2, 3, 4]
pub const all_days: List<Int> = [0, 1, 2, 3, 4]

pub fn is_ours(job: Int) -> Bool { job == 1 or job == 3 }

pub data Model {
  days: Map<Int, List<Int>>,
  rates: Map<Int, Int>,
  tickets: List<Ticket> = [],
  disputes: List<Dispute> = [],
  debts: List<Debt> = [],
  posts: List<Post> = [],
  today: Int = 0,
  full_within: Int = 1,
  part_within: Int = 7,
  part_percent: Int = 50,
}

pub fn Model.line(self, person: Int, day: Int) -> List<Ticket> {
  @tickets.filter(it => it.person == person and it.day == day)
}

pub fn Model.dispute(self, person: Int, day: Int) -> Dispute? {
  @disputes.first_where(it => it.person == person and it.day == day)
}

fn Model.find(self, job: Int, person: Int, day: Int) -> Size? {
  @tickets.find_where(it => (it.job, it.person, it.day) == (job, person, day))
}

pub fn Model.hold(edit self, job: Int, person: Int, day: Int, role: Str) {
  if not @days[job].has(day) { return }
  if is_ours(job) and not @posts.any(it => it.job == job and it.role == role) {
    @posts.push(Post { job, role })
  }

  if @find(job, person, day) is none { @tickets.push(Ticket { job, person, day, role }) }
}

pub fn Model.book(edit self, job: Int, person: Int, day: Int) {
  at = @find(job, person, day) else return
  if @line(person, day)[0].job == job and @tickets[at].booked_rate is none {
    @tickets[at].booked_rate = @rates[person]
    for edit debt in @debts {
      if (debt.job, debt.person, debt.day) == (job, person, day) { debt.is_credited = true }
    }
  }

  @end_settled_disputes()
}

pub fn Model.release(edit self, job: Int, person: Int, day: Int) {
  ticket = @tickets.remove(@find(job, person, day) else return)
  amount = @fee(ticket)
  if amount > 0 {
    @debts.push(Debt { job, person, day, canceled_on: @today, amount })
  }

  @end_settled_disputes()
}

pub fn Model.fee(self, ticket: Ticket) -> Int {
  rate = ticket.booked_rate else return 0
  if not is_ours(ticket.job) { return 0 }
  if @today + @full_within >= ticket.day { return rate }
  if @today + @part_within >= ticket.day { rate * @part_percent / 100 } else { 0 }
}

pub fn Model.owed(self) -> List<Debt> { @debts.filter(it => not it.is_credited) }

pub fn Model.challenge(edit self, job: Int, person: Int, day: Int, due_in_hours: Int) {
  [first, second, ..] = @line(person, day) else return
  if second.job == job and first.booked_rate is none and @dispute(person, day) is none {
    @disputes.push(Dispute { person, day, holder: first.job, challenger: job, due_in_hours })
  }
}

pub fn Model.withdraw(edit self, job: Int, person: Int, day: Int) {
  @disputes.retain(it => (it.challenger, it.person, it.day) != (job, person, day))
}

pub fn Model.give_way(edit self, job: Int, person: Int, day: Int) {
  at = @find(job, person, day) else return
  gap = @tickets[at + 1..].find_where(it => it.person == person and it.day == day) else return
  if @tickets[at].booked_rate is none { @tickets.swap(at, at + 1 + gap) }
  @end_settled_disputes()
}

fn Model.end_settled_disputes(edit self) {
  @disputes = @disputes.filter(it => {
    [first, second, ..] = @line(it.person, it.day) else return false
    first.job == it.holder and second.job == it.challenger and first.booked_rate is none
  })
}

pub fn Model.move(edit self, job: Int, to: [Int]) {
  from = copy @days[job]
  dropped = from.filter(day => not to.has(day))
  were_needed = @roles_still_needed(job)
  for i, day in to.filter(day => not from.has(day)) {
    needs: List<Int> = if i < dropped.size { [dropped[i]] } else { from }
    for person in all_people {
      found = needs.filter_map(it => @find(job, person, it))
      if needs.size > 0 and found.size == needs.size {
        @tickets.push(Ticket { job, person, day, role: @tickets[found[0]].role })
      }
    }

    for edit post in @posts {
      if post.job == job and i < dropped.size and post.days_off.has(dropped[i]) {
        post.days_off.push(day)
      }
    }
  }

  for day in dropped {
    for person in all_people { @release(job, person, day) }
    for edit post in @posts {
      if post.job == job { post.days_off.retain(it => it != day) }
    }
  }

  @days[job] = to
  if to.last() is some(last) and last >= @today {
    for role in were_needed {
      if not @roles_still_needed(job).has(role) { @set_needed(job, role, last, true) }
    }
  }
}

// Puts everything in the kept entry's name, and credits the debts for days that their shoot has
// booked. It leaves the model as it was if that breaks a rule.
pub fn Model.merge(edit self, from: Int, into: Int) {
  if from == into or not @rates.has(from) or not @rates.has(into) { return }
  var merged = copy self
  merged.tickets.sort_by(it => {
    leads =
      @line(it.person, it.day)[0].booked_rate is not none or @dispute(it.person, it.day) is not none
    (not leads, it.person == from)
  })

  pair = [from, into]
  for edit debt in merged.debts {
    booked = @tickets.filter(it => it.booked_rate is not none and pair.has(it.person))
    if pair.has(debt.person) and booked.any(it => (it.job, it.day) == (debt.job, debt.day)) {
      debt.is_credited = true
    }
  }

  // A debt is the latest for its day for as long as it's owed.
  merged.debts.sort_by(it => {
    twin = if it.person == from { into } else if it.person == into { from } else { 0 }
    not it.is_credited
      and @debts.any(other => (other.job, other.person, other.day) == (it.job, twin, it.day))
  })

  for edit it in merged.tickets {
    if it.person == from { it.person = into }
  }

  for edit it in merged.disputes {
    if it.person == from { it.person = into }
  }

  for edit it in merged.debts {
    if it.person == from { it.person = into }
  }

  _ = merged.rates.swap_remove(from)
  merged.end_settled_disputes()
  if merged.disputes.size == @disputes.size and all_days.all(day => merged.is_sound(into, day)) {
    self = merged
  }
}

fn Model.is_sound(self, person: Int, day: Int) -> Bool {
  line = @line(person, day)
  line.all(it => it.booked_rate is none or it == line[0]) and all_jobs.all(job => {
    tickets = line.filter(it => it.job == job)
    owed = @owed().count(it => (it.job, it.person, it.day) == (job, person, day))
    tickets.size <= 1 and owed + tickets.count(it => it.booked_rate is not none) <= 1
  })
}

fn Model.roles_still_needed(self, job: Int) -> List<Text> {
  @posts.filter(it => it.job == job and not @days_to_fill(it).is_empty()).map(it => it.role)
}

pub fn Model.days_to_fill(self, post: Post) -> List<Int> {
  @days[post.job].filter(day => day >= @today and not post.days_off.has(day))
}

pub fn Model.set_needed(edit self, job: Int, role: Str, day: Int, is_needed: Bool) {
  if not @days[job].has(day) { return }
  for edit post in @posts {
    if post.job != job or post.role != role { continue }
    post.days_off.retain(it => it != day)
    if not is_needed { post.days_off.push(day) }
  }
}

pub fn Model.remove_role(edit self, job: Int, role: Str) {
  if @tickets.any(it => it.job == job and it.role == role) { return }
  @posts.retain(it => it.job != job or it.role != role)
}

pub fn Model.rank(self, ticket: Ticket) -> Int {
  1 + (@line(ticket.person, ticket.day).find(ticket) else panic("it's one of the tickets"))
}

pub fn Model.tickets_for(self, post: Post, day: Int) -> List<Ticket> {
  @tickets.filter(it => (it.job, it.role, it.day) == (post.job, post.role, day))
}

// From worst to best.
const standings: List<Text> = ["unfilled", "blocked", "waiting", "challenged", "first", "booked"]

pub fn Model.standing(self, ticket: Ticket) -> Text {
  if ticket.booked_rate is not none { return "booked" }
  if @line(ticket.person, ticket.day).any(it => it.booked_rate is not none) { return "blocked" }
  if @rank(ticket) > 1 { return "waiting" }
  if @dispute(ticket.person, ticket.day) is none { "first" } else { "challenged" }
}

// The best standing that the role has, or betters, on every day that counts.
pub fn Model.rating(self, post: Post) -> Text? {
  has_wrapped = @days[post.job].all(day => day < @today)
  days =
    @days[post.job].filter(day => (has_wrapped or day >= @today) and not post.days_off.has(day))
  if days.is_empty() { return none }
  for level in reverse 1..standings.size {
    if days.all(day => @tickets_for(post, day).any(it => standings[level..].has(@standing(it)))) {
      return standings[level]
    }
  }

  "unfilled"
}

// The tickets that "Book first holds" would book for this role.
pub fn Model.bookable(self, post: Post) -> List<Ticket> {
  days = @days_to_fill(post)
  firsts = days.flat_map(day => @tickets_for(post, day)).filter(it => @rank(it) == 1)
  [only] =
    all_people.filter(person => firsts.count(it => it.person == person) == days.size) else return []
  if firsts.any(it => it.person != only and it.booked_rate is not none) { return [] }
  firsts.filter(it => it.person == only and it.booked_rate is none)
}

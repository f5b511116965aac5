// Adding, editing and removing jobs and their roles.
part of book

pub fn Book.add_job(
  edit self,
  title: Str,
  company: Str,
  days: [Day],
  is_outside: Bool = false,
) -> JobId {
  claim keeps_holds_and_fees(old self, self)
  claim not (old @jobs).has(result) and @jobs.has(result)

  id = JobId(@next_job)
  @next_job += 1
  @jobs[id] = Job { id, title, company, is_outside, days: in_order(days) }
  id
}

pub fn Book.rename_job(edit self, id: JobId, title: Str, company: Str) {
  claim keeps_holds_and_fees(old self, self) and keeps_all_but(id, old self, self)
  claim if (old @jobs).get(id) is some(was) { @jobs.get(id) == Job { ..was, title, company } }

  edit job = @jobs.get(id) else return
  job.title = title
  job.company = company
}

pub fn Book.can_remove_job(self, id: JobId, today: Day) -> Bool {
  spec has_holds = any spot: Spot { @diary.at(spot).has(id) }
  spec has_fees = any fee in @fees { fee.job == id }
  spec has_news = any topic: Topic { topic.job == id and @has_news(topic, today) }
  claim result == not (has_holds or has_fees or has_news)

  @diary.spots_of(id).is_empty()
    and not @fees.any(fee => fee.job == id)
    and not @untold(today).any(it => it.topic.job == id)
}

pub fn Book.remove_job(edit self, id: JobId, today: Day) {
  claim keeps_holds_and_fees(old self, self) and forgets_only_the_past(old self, self, today)
  claim every other: JobId {
    is_removed = other == id and (old self).can_remove_job(id, today)
    @jobs.get(other) == if is_removed { none } else { (old @jobs).get(other) }
  }

  if not @can_remove_job(id, today) { return }
  @jobs.retain((other, _) => other != id)
  @last_told.retain((topic, _) => topic.job != id)
}

pub fn Book.add_role(edit self, id: JobId, role: Str) {
  claim keeps_holds_and_fees(old self, self) and changes_only_roles(id, old self, self)
  claim if (old @jobs).has(id) { has_room_for(@jobs, id, role) }

  if edit @jobs.get(id) is some(job) and not job.is_outside and job.role(role) is none {
    job.roles.push(Role { name: role })
  }
}

pub fn Book.can_remove_role(self, id: JobId, name: Str) -> Bool {
  claim result == not any spot: Spot { @diary.at(spot).hold_of(id)?.role == name }

  not @diary.lines.any((_, line) => line.hold_of(id)?.role == name)
}

pub fn Book.remove_role(edit self, id: JobId, name: Str) {
  claim keeps_holds_and_fees(old self, self) and changes_only_roles(id, old self, self)

  if not @can_remove_role(id, name) { return }
  edit job = @jobs.get(id) else return
  job.roles.retain(role => role.name != name)
}

pub fn Book.set_needed(edit self, id: JobId, name: Str, day: Day, is_needed: Bool) {
  claim keeps_holds_and_fees(old self, self) and changes_only_roles(id, old self, self)

  if not shoots_on(@jobs, id, day) { return }
  edit job = @jobs[id]
  edit role = job.roles[job.roles.find_where(it => it.name == name) else return]
  role.days_off.retain(other => other != day)
  if not is_needed { role.days_off.push(day) }
}

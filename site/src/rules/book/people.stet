// Adding, editing and removing people.
part of book

pub fn Book.add_person(
  edit self,
  name: Str,
  role: Str,
  rate: Cents,
  contact: Str = "",
) -> PersonId {
  claim keeps_holds_and_fees(old self, self)
  claim not (old @people).has(result) and @people.has(result)

  id = PersonId(@next_person)
  @next_person += 1
  @people[id] = Person { id, name, role, rate, contact }
  id
}

pub fn Book.update_person(edit self, person: Person) {
  claim keeps_holds_and_fees(old self, self) and identical(@jobs, old @jobs)
  claim every id: PersonId {
    was = (old @people).get(id)
    @people.get(id) == if id == person.id and was is not none { some(person) } else { was }
  }

  if @people.has(person.id) { @people[person.id] = person }
}

pub fn Book.can_remove_person(self, id: PersonId, today: Day) -> Bool {
  spec is_held = any spot: Spot { spot.person == id and @diary.at(spot).holds.size > 0 }
  spec is_owed = any fee in @fees { fee.spot.person == id }
  spec has_news = any topic: Topic { topic.spot.person == id and @has_news(topic, today) }
  claim result == not (is_held or is_owed or has_news)

  not @diary.lines.any((spot, _) => spot.person == id)
    and not @fees.any(fee => fee.spot.person == id)
    and not @untold(today).any(it => it.topic.spot.person == id)
}

pub fn Book.remove_person(edit self, id: PersonId, today: Day) {
  claim keeps_holds_and_fees(old self, self) and forgets_only_the_past(old self, self, today)
  claim every other: PersonId {
    is_removed = other == id and (old self).can_remove_person(id, today)
    @people.get(other) == if is_removed { none } else { (old @people).get(other) }
  }

  if not @can_remove_person(id, today) { return }
  @people.retain((other, _) => other != id)
  @last_told.retain((topic, _) => topic.spot.person != id)
}

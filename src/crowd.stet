// The waiting moves that look alike at one level, with a running count of the people who made them.
must only panic explicitly

import sorted { SortedMap }
import ./report { Id, Person }

pub data Member { person: Person, arrived: MonotonicTime }

pub type Crowd {
  members: SortedMap<Id, Member> = SortedMap.new(),
  moves_by_person: Map<Person, Int> = Map(),
}
  claim @members.is_valid()
  // The count is never out of date, so it can't pass a few people off as a crowd.
  claim every person: Person {
    (@moves_by_person.get(person) else 0)
      == @members.entries().count(entry => entry.value.person == person)
  }
  claim every _, moves in @moves_by_person { moves > 0 }

pub spec fn Crowd.member(self, id: Id) -> Member? { @members.value_of(id) }

pub spec fn Crowd.people_among(self, ids: [Id]) -> [Person] {
  ids.map(id => @member(id)?.person else 0)
}

pub fn Crowd.new() -> Crowd {
  claim every id: Id { result.member(id) is none }

  Crowd {}
}

pub fn Crowd.add(edit self, id: Id, member: Member) {
  proved require @member(id) is none
  claim every other: Id {
    @member(other) == if other == id { some(member) } else { (old self).member(other) }
  }

  _ = @members.put(id, member)
  @moves_by_person.increment(member.person)
}

pub fn Crowd.remove(edit self, id: Id) {
  proved require @member(id) is not none
  claim every other: Id {
    @member(other) == if other == id { none } else { (old self).member(other) }
  }

  Member { person, .. } = @members.remove(id) else never
  @moves_by_person[person] -= 1
  if @moves_by_person[person] == 0 { @moves_by_person.swap_remove(person) }
}

pub fn Crowd.oldest(self) -> Member? {
  claim (result is none) == every id: Id { @member(id) is none }

  @members.first()?.value
}

// Chooses a group, or returns none if there are too few people. The group takes every member that
// has waited for `wait`. It takes younger ones, oldest first, only while it's short of people,
// since those may yet go out with more detail.
pub fn Crowd.choose(self, min_people: Int, wait: Duration, now: MonotonicTime) -> List<Id>? {
  claim if result is some(ids) {
    ids.all_distinct(id => id) and every id in ids { @member(id) is not none }
  }

  claim if result is some(ids) { SpecSet.of(@people_among(ids)).size() >= min_people }

  if @moves_by_person.size < min_people { return none }

  var ids = List<Id>(), people = Set<Person>()
  spec entries = @members.entries()
  for entry in @members.iter() {
    invariant _rest.is_valid() and not _rest.is_reversed()
    invariant ids.size <= entries.size and _rest.entries() == entries[ids.size..]
    invariant every at, id in ids { id == entries[at].key }
    invariant every at in 0..ids.size { people.has(entries[at].value.person) }
    invariant every person in people {
      any at in 0..ids.size { entries[at].value.person == person }
    }

    if people.size >= min_people and now < entry.value.arrived + wait { break }
    ids.push(entry.key)
    people.add(entry.value.person)
  }

  prove every at, id in ids { @member(id) == entries[at].value }
  prove people.size >= min_people by {
    if ids.size == entries.size {
      pigeonhole(@moves_by_person.keys(), person => person, people.keys())
    }
  }

  prove every person in people { @people_among(ids).has(person) }
  proof pigeonhole(people.keys(), person => person, SpecSet.of(@people_among(ids)).keys())
  ids
}

// The waiting moves that look alike at one level, with running counts of the people and the
// households who made them.
must only panic explicitly

import sorted { SortedMap }
import ./report { Household, Id, Person }

pub data Member { person: Person, household: Household, arrived: MonotonicTime }

pub type Crowd {
  members: SortedMap<Id, Member> = SortedMap.new(),
  moves_by_person: Map<Person, Int> = Map(),
  moves_by_household: Map<Household, Int> = Map(),
}
  claim @members.is_valid()
  // The counts are never out of date, so they can't pass a few people or households off as a crowd.
  claim every person: Person {
    (@moves_by_person.get(person) else 0)
      == @members.entries().count(entry => entry.value.person == person)
  }
  claim every _, moves in @moves_by_person { moves > 0 }
  claim every household: Household {
    (@moves_by_household.get(household) else 0)
      == @members.entries().count(entry => entry.value.household == household)
  }
  claim every _, moves in @moves_by_household { moves > 0 }

pub spec fn Crowd.member(self, id: Id) -> Member? { @members.value_of(id) }

pub spec fn Crowd.people_among(self, ids: [Id]) -> [Person] {
  ids.map(id => @member(id)?.person else 0)
}

pub spec fn Crowd.households_among(self, ids: [Id]) -> [Household] {
  ids.map(id => @member(id)?.household else report.placeholder(id).household)
}

pub fn Crowd.new() -> Crowd {
  claim every id: Id { result.member(id) is none }

  Crowd {}
}

pub fn Crowd.add(edit self, id: Id, member: Member) {
  proved require @member(id) is none
  claim every other: Id {
    @member(other) == if other == id { some(member) } else { (old self).member(other) }
  }

  _ = @members.put(id, member)
  @moves_by_person.increment(member.person)
  @moves_by_household.increment(member.household)
}

pub fn Crowd.remove(edit self, id: Id) {
  proved require @member(id) is not none
  claim every other: Id {
    @member(other) == if other == id { none } else { (old self).member(other) }
  }

  Member { person, household, .. } = @members.remove(id) else never
  @moves_by_person[person] -= 1
  if @moves_by_person[person] == 0 { @moves_by_person.swap_remove(person) }
  @moves_by_household[household] -= 1
  if @moves_by_household[household] == 0 { @moves_by_household.swap_remove(household) }
}

pub fn Crowd.oldest(self) -> Member? {
  claim (result is none) == every id: Id { @member(id) is none }

  @members.first()?.value
}

// Chooses a group, or returns none if there are too few people or households. The group takes every
// member that has waited for `wait`. It takes younger ones, oldest first, only while it's short of
// either, since those may yet go out with more detail.
pub fn Crowd.choose(self, min_people: Int, wait: Duration, now: MonotonicTime) -> List<Id>? {
  claim if result is some(ids) {
    ids.all_distinct(id => id) and every id in ids { @member(id) is not none }
  }

  claim if result is some(ids) { SpecSet.of(@people_among(ids)).size() >= min_people }
  claim if result is some(ids) { SpecSet.of(@households_among(ids)).size() >= min_people }

  if @moves_by_person.size < min_people or @moves_by_household.size < min_people { return none }

  var ids = List<Id>(), people = Set<Person>(), households = Set<Household>()
  spec entries = @members.entries()
  for entry in @members.iter() {
    invariant _rest.is_valid() and not _rest.is_reversed()
    invariant ids.size <= entries.size and _rest.entries() == entries[ids.size..]
    invariant every at, id in ids { id == entries[at].key }
    invariant every at in 0..ids.size { people.has(entries[at].value.person) }
    invariant every person in people {
      any at in 0..ids.size { entries[at].value.person == person }
    }

    invariant every at in 0..ids.size { households.has(entries[at].value.household) }
    invariant every household in households {
      any at in 0..ids.size { entries[at].value.household == household }
    }

    has_enough = people.size >= min_people and households.size >= min_people
    if has_enough and now < entry.value.arrived + wait { break }
    ids.push(entry.key)
    people.add(entry.value.person)
    households.add(entry.value.household)
  }

  prove every at, id in ids { @member(id) == entries[at].value }
  prove people.size >= min_people by {
    if ids.size == entries.size {
      pigeonhole(@moves_by_person.keys(), person => person, people.keys())
    }
  }

  prove every person in people { @people_among(ids).has(person) }
  proof pigeonhole(people.keys(), person => person, SpecSet.of(@people_among(ids)).keys())

  prove households.size >= min_people by {
    if ids.size == entries.size {
      prove every household, _ in @moves_by_household {
        entries.count(entry => entry.value.household == household) > 0
      }

      prove every household, _ in @moves_by_household { households.has(household) }
      pigeonhole(@moves_by_household.keys(), household => household, households.keys())
    }
  }

  prove every household in households { @households_among(ids).has(household) }
  proof pigeonhole(households.keys(), each => each, SpecSet.of(@households_among(ids)).keys())
  ids
}

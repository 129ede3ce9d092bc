// The moves that are waiting for company, each filed with its lookalikes at every level.
must only panic explicitly

import sorted { SortedMap }
import ./blur { Level, Profile }
import ./crowd { Crowd, Member }
import ./report { Id, Move, Person }

pub type Room {
  waiting: SortedMap<Id, Move>,
  layers: List<Layer>,  // One for each level.
  ids_by_person: Map<Person, Set<Id>> = Map(),
}
  claim @waiting.is_valid() and @layers.size == Level.all.size
  claim every id: Id {
    if @waiting.value_of(id) is some(move) { move.id == id }
  }
  // Each crowd has all of the waiting moves that have its profile, and no others.
  claim every level: Level { @layers[Int(level)].is_index_of(@waiting, level) }
  // Each person is listed with just their own waiting moves, and only while there are any.
  claim every person: Person {
    every id: Id {
      (@ids_by_person.get(person) is some(ids) and ids.has(id))
        == (@waiting.value_of(id)?.person == person)
    }
  }
  claim every _, ids in @ids_by_person { ids.size > 0 }

// The crowds at one level.
type Layer { crowds: Map<Profile, Crowd> = Map() }
  // A crowd that has gone takes no memory.
  claim every _, crowd in @crowds { crowd.oldest() is not none }

spec fn Layer.member(self, profile: Profile, id: Id) -> Member? {
  if @crowds.get(profile) is some(crowd) { crowd.member(id) } else { none }
}

spec fn Layer.is_index_of(self, all: SortedMap<Id, Move>, level: Level) -> Bool {
  every profile: Profile {
    every id: Id {
      if all.value_of(id) is some(move) and level.profile(move) == profile {
        @member(profile, id)
          == Member { person: move.person, household: move.household, arrived: move.arrived }
      } else {
        @member(profile, id) is none
      }
    }
  }
}

fn Layer.add(edit self, profile: Profile, id: Id, member: Member) {
  proved require @member(profile, id) is none
  claim every other_profile: Profile {
    every other: Id {
      @member(other_profile, other)
        == if other_profile == profile and other == id {
          some(member)
        } else {
          (old self).member(other_profile, other)
        }
    }
  }

  @crowds.get_or_insert(profile, Crowd.new()).add(id, member)
}

fn Layer.remove(edit self, profile: Profile, id: Id) {
  proved require @member(profile, id) is not none
  claim every other_profile: Profile {
    every other: Id {
      @member(other_profile, other)
        == if other_profile == profile and other == id {
          none
        } else {
          (old self).member(other_profile, other)
        }
    }
  }

  edit crowd = @crowds.get(profile) else never
  crowd.remove(id)
  if crowd.oldest() is none { @crowds.swap_remove(profile) }
}

pub fn Room.new() -> Room {
  claim result.size() == 0 and every id: Id { result.get(id) is none }

  Room { waiting: SortedMap.new(), layers: List.filled(Level.all.size, Layer {}) }
}

pub fn Room.size(self) -> Size { @waiting.size }

pub fn Room.get(self, id: Id) -> read Move? { @waiting.get(id) }

// The moves with these ids, which only means something if they're all waiting.
pub spec fn Room.moves(self, ids: [Id]) -> [Move] {
  ids.map(id => @get(id) else report.placeholder(id))
}

// Moves may have left since `earlier`, but none has come or changed.
pub spec fn Room.is_part_of(self, earlier: Room) -> Bool {
  @size() <= earlier.size() and every id: Id { @get(id) is none or @get(id) == earlier.get(id) }
}

// A move with a lower id never arrived later.
pub spec fn Room.is_oldest_first(self) -> Bool {
  every low: Id {
    every high: Id {
      if low <= high and @get(low) is some(older) and @get(high) is some(younger) {
        older.arrived <= younger.arrived
      }
    }
  }
}

pub spec fn Room.has_arrived_by(self, time: MonotonicTime) -> Bool {
  every id: Id {
    if @get(id) is some(waiting) { waiting.arrived <= time }
  }
}

// The waiting move with the lowest id.
pub fn Room.first(self) -> read Move? {
  claim (result is none) == (@size() == 0)
  claim if result is some(first) { @get(first.id) == first }
  claim every id: Id {
    if @get(id) is not none { result is some(first) and first.id <= id }
  }

  @waiting.first()?.value
}

pub fn Room.first_after(self, id: Id) -> read Move? {
  claim if result is some(first) { @get(first.id) == first and first.id > id }

  @waiting.iter().greater_than(id).first()?.value
}

pub fn Room.ids_of(self, person: Person) -> List<Id> {
  claim result.all_distinct(id => id)
  claim every id: Id { result.has(id) == (@get(id)?.person == person) }

  ids = @ids_by_person.get(person) else return []
  ids.keys()
}

pub fn Room.add(edit self, move: Move) {
  require @get(move.id) is none
  claim @size() == old @size() + 1
  claim every id: Id {
    @get(id) == if id == move.id { some(move) } else { (old self).get(id) }
  }

  member = Member { person: move.person, household: move.household, arrived: move.arrived }
  _ = @waiting.put(move.id, move)
  @ids_by_person.get_or_insert(move.person, Set()).add(move.id)
  for at, level in Level.all {
    invariant @layers.size == Level.all.size
    invariant every each: Level {
      @layers[Int(each)].is_index_of(if Int(each) < at { @waiting } else { old @waiting }, each)
    }

    @layers[Int(level)].add(level.profile(move), move.id, member)
  }
}

pub fn Room.remove(edit self, id: Id) {
  require @get(id) is not none
  claim @size() == old @size() - 1
  claim every other: Id {
    @get(other) == if other == id { none } else { (old self).get(other) }
  }

  move = @waiting.remove(id) else never
  edit ids = @ids_by_person.get(move.person) else never
  ids.swap_remove(id)
  if ids.is_empty() { @ids_by_person.swap_remove(move.person) }
  for at, level in Level.all {
    invariant @layers.size == Level.all.size
    invariant every each: Level {
      @layers[Int(each)].is_index_of(if Int(each) < at { @waiting } else { old @waiting }, each)
    }

    @layers[Int(level)].remove(level.profile(move), id)
  }
}

// A waiting move and its lookalikes.
pub fn Room.crowd_of(self, id: Id, level: Level) -> read Crowd {
  require @get(id) is not none
  claim result.member(id) is not none
  claim every other: Id {
    if result.member(other) is some(member) {
      @get(other) is some(lookalike)
        and lookalike.person == member.person
        and lookalike.household == member.household
        and @get(id) is some(own)
        and level.profile(lookalike) == level.profile(own)
    }
  }

  move = @waiting.get(id) else never
  @layers[Int(level)].crowds.get(level.profile(move)) else never
}

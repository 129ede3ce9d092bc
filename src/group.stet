// A crowd of lookalikes, which is the only thing that's ever published.
import json { Json }
import ./blur { Level, Profile, is_blurred, is_true_of }
import ./report { Age, Area, Move }

pub type MinPeople = Int where it >= 2

pub type Group {
  pub readonly min_people: MinPeople,
  pub readonly level: Level,
  pub readonly profile: Profile,
  pub readonly members: List<Move>,
  pub readonly people: Size,
}
  claim @people == different_people(@members) and @people >= @min_people
  claim different_households(@members) >= @min_people
  claim every move in @members { is_true_of(@profile, move) }
  // The profile is what each member would get alone, so it tells nothing about any one of them.
  claim any level: Level {
    every move in @members { level.profile(move) == @profile }
  }
  claim is_blurred(@profile)

pub spec fn different_people(moves: [Move]) -> Int {
  SpecSet.of(moves.map(move => move.person)).size()
}

pub spec fn different_households(moves: [Move]) -> Int {
  SpecSet.of(moves.map(move => move.household)).size()
}

// The moves all look alike at this level, and enough people and households made them.
pub spec fn is_crowd(min_people: MinPeople, level: Level, moves: [Move]) -> Bool {
  different_people(moves) >= min_people
    and different_households(moves) >= min_people
    and every move in moves { level.profile(move) == level.profile(moves[0]) }
}

pub fn Group.form(min_people: MinPeople, level: Level, take members: List<Move>) -> Group? {
  claim (result is not none) == is_crowd(min_people, level, old members)
  claim if result is some(group) {
    group.members == old members and group.min_people == min_people
  }

  profile = level.profile(try members.first())
  if not members.all(move => level.profile(move) == profile) { return none }
  people = count_different(members.map(move => move.person))
  households = count_different(members.map(move => move.household))
  if people < min_people or households < min_people { return none }
  Group { min_people, level, profile, members, people }
}

fn count_different<T: Key + Copy + Owned>(items: [T]) -> Size {
  claim result == SpecSet.of(items).size()

  Set.of(items).size
}

// A group as the public sees it.
pub data Release {
  id: Text,
  people: Size,
  moves: Size,
  min_age: Age,
  max_age: Age,
  origin: Area,
  destination: Area,
}

pub Release is Json { is_saved = true }

pub fn Group.release(self, id: Str) -> Release {
  claim result.id == id and result.moves == @members.size
  claim result.min_age == @profile.min_age and result.max_age == @profile.max_age
  claim result.origin == @profile.origin and result.destination == @profile.destination
  claim result.people == different_people(@members) and result.people >= @min_people
  claim every move in @members {
    result.min_age <= move.age <= result.max_age
      and result.origin.is_prefix_of(move.origin)
      and result.destination.is_prefix_of(move.destination)
  }

  Profile { min_age, max_age, origin, destination } = @profile
  Release { id, people: @people, moves: @members.size, min_age, max_age, origin, destination }
}

// A publisher's answer to a release, which names its id.
pub data Acknowledgment is Json { ack: Text }

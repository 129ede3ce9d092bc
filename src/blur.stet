// The steps by which a move loses detail.
import ./report { Age, Area, Move, max_age }

type Span = Int where 1 <= it <= max_age + 1

// From the sharpest to the widest. `years` is the width of an age range, and `depth` is how many
// of an area's names are kept. The ranges are fixed in advance, since ones that were fitted to a
// group would give away the ages of its youngest and oldest members.
pub table Level   | years: Span | depth: Size {
  district_5      | 5           | 3
  municipality_5  | 5           | 2
  municipality_10 | 10          | 2
  county_10       | 10          | 1
  county_20       | 20          | 1
  county_40       | 40          | 1
  county_any_age  | max_age + 1 | 1
  country         | max_age + 1 | 0
}

// What may be said in public about a move. Moves with the same profile are lookalikes.
pub data Profile { min_age: Age, max_age: Age, origin: Area, destination: Area }

// Everything that the profile says is true of the move.
pub spec fn is_true_of(profile: Profile, move: Move) -> Bool {
  profile.min_age <= move.age <= profile.max_age
    and profile.origin.is_prefix_of(move.origin)
    and profile.destination.is_prefix_of(move.destination)
}

// The profile names nothing below a district, and no age more closely than the five years from
// a multiple of five. The last of those ranges is cut off at the highest age.
pub spec fn is_blurred(profile: Profile) -> Bool {
  profile.origin.size <= 3
    and profile.destination.size <= 3
    and profile.min_age % 5 == 0
    and (profile.max_age % 5 == 4 or profile.max_age == max_age)
}

pub fn Level.profile(self, move: Move) -> Profile {
  claim is_true_of(result, move)
  claim is_blurred(result)

  min_age = move.age - move.age % @years
  Profile {
    min_age,
    max_age: min(min_age + @years - 1, max_age),
    origin: move.origin.first_items(@depth),
    destination: move.destination.first_items(@depth),
  }
}

pub proof fn profile_ignores_who_moved(level: Level, a: Move, b: Move) {
  require a.age == b.age and a.origin == b.origin and a.destination == b.destination
  claim level.profile(a) == level.profile(b)
}

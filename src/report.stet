// A move as the register reports it, and the same move once its addresses are resolved.
import json { Json }

pub const max_age = 130

pub type Age = Int where 0 <= it <= max_age

// A person is a number, so that nobody can pass for two people by being spelled in two ways.
pub type Person = Int where it >= 0

pub type Address = Text where not it.is_blank(), "can't be blank"

pub data Report is Json { person: Person, age: Age, origin: Address, destination: Address }

// One line of input. A withdrawal takes back the person's earlier reports.
pub type Line = report(Report) | withdrawal(Person)

// A null is refused, so that a line with this field can never pass for a report.
data WithdrawField { withdraw: Person? }
WithdrawField is Json { null_is_none = false }

// Reports with exactly the same origin and destination are one household. Other modules can tell
// households apart, but can't read their addresses. Copies share the text, since a waiting move is
// filed at every level.
pub type Household { addresses: Frozen<(Text, Text)> }

pub fn Household.new(origin: Str, destination: Str) -> Household {
  Household { addresses: Frozen.of((origin, destination)) }
}

pub proof fn both_addresses_make_a_household(a: Report, b: Report) {
  claim (Household(a.origin, a.destination) == Household(b.origin, b.destination))
    == (a.origin == b.origin and a.destination == b.destination)
}

// The names of nested areas, from the outside in: county, municipality, district. With no names,
// it's the whole country.
pub type Area = List<Text>

// Reports are numbered from 0, in the order of their arrival.
pub type Id = Size

// A number of reports, or an id, that was worked out from others.
pub fn count(number: Int) -> Size {
  claim result == number

  Size.of(number) else panic("there aren't that many reports")
}

pub data Move {
  id: Id,
  person: Person,
  household: Household,
  age: Age,
  origin: Area,
  destination: Area,
  arrived: MonotonicTime,  // When its lookup began, which its deadline counts from.
}

// What a spec function gives for an id that it can't find.
pub spec fn placeholder(id: Id) -> Move {
  (household, arrived) = (Household("", ""), MonotonicTime.distant_past())
  Move { id, person: 0, household, age: 0, origin: [], destination: [], arrived }
}

pub fn parse(line: [u8]) -> Report { json.decode<Report>(line) }

pub fn parse_line(line: [u8]) -> Line {
  if json.decode<WithdrawField>(line).withdraw is some(person) { return :withdrawal(person) }
  :report(parse(line))
}

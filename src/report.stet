// A move as the register reports it, and the same move once its addresses are resolved.
import json { Json }

pub const max_age = 130

pub type Age = Int where 0 <= it <= max_age

// A person is a number, so that nobody can pass for two people by being spelled in two ways.
pub type Person = Int where it >= 0

pub type Address = Text where not it.is_blank(), "can't be blank"

// One line of input.
pub data Report is Json { person: Person, age: Age, origin: Address, destination: Address }

// The names of nested areas, from the outside in: county, municipality, district. With no names,
// it's the whole country.
pub type Area = List<Text>

// Reports are numbered from 0, in the order of their arrival.
pub type Id = Size

pub data Move { id: Id, person: Person, age: Age, origin: Area, destination: Area }

pub fn parse(line: [u8]) -> Report { json.decode<Report>(line) }

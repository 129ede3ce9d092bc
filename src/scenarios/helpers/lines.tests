// Lines of input for the scenarios.
import json
import ../../report { Age, Person, Report }

// Streets that the resolver "atlas" knows, named for their districts.
pub const vaksala = "C/Uppsala/Vaksala/Storgatan"
pub const gottsunda = "C/Uppsala/Gottsunda/Storgatan"
pub const dalby = "M/Lund/Dalby/Skolgatan"
pub const jukkasjarvi = "BD/Kiruna/Jukkasjärvi/Storgatan"

// Postal towns that the resolver "towns" knows.
pub const uppsala = "754 00 Uppsala"
pub const kiruna = "981 00 Kiruna"

pub fn exact_line(person: Person, age: Age, origin: Str, destination: Str) -> Text {
  json.encode(Report { person, age, origin, destination }) + "\n"
}

// A report of someone who lives alone, in a house of their own on the street `origin`.
pub fn line_for(person: Person, age: Age, origin: Str = vaksala, destination: Str = dalby) -> Text {
  exact_line(person, age, "{origin} {person}", destination)
}

// Someone moves from their own house in a town, to one in Lund.
pub fn town_line(person: Person, age: Age, town: Str = uppsala, house: Int? = none) -> Text {
  number = house else person
  exact_line(person, age, "Storgatan {number}, {town}", "Skolgatan {number}, 247 00 Lund")
}

pub fn withdrawal(person: Person) -> Text { `{"withdraw":` + "{person}}\n" }

// Reports that pair off at once.
pub fn lookalikes(count: Size) -> Text {
  List.filled_by(count, person => line_for(person, 30)).join("")
}

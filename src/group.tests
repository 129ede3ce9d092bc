import ./report { Household, Person }

fn move_by(person: Person, age: Age = 31, district: Str = "Luthagen", house: Int? = none) -> Move {
  Move {
    id: 0,
    person,
    household: Household("Storgatan {house else person}", "Skolgatan 1"),
    age,
    origin: ["Uppsala län", "Uppsala", district],
    destination: ["Skåne län", "Lund", "Linero"],
    arrived: MonotonicTime.distant_past(),
  }
}

test "a release has counts and ranges, and nothing about any one member" {
  moves: List<Move> = [move_by(1), move_by(2, 34, "Gottsunda"), move_by(1)]
  group = Group.form(2, :municipality_5, moves) else panic("they look alike")
  expect json.encode(group.release("g"))
    == `{"id":"g","people":2,"moves":3,"min_age":30,"max_age":34,`
      + `"origin":["Uppsala län","Uppsala"],"destination":["Skåne län","Lund"]}`
}

test "one person's many moves aren't a crowd" {
  moves: List<Move> = [move_by(1), move_by(2), move_by(1, house: 3), move_by(1, house: 4)]
  expect Group.form(3, :country, moves) is none
  expect Group.form(3, :country, [move_by(1), move_by(2), move_by(3)]) is not none
  expect Group.form(2, :country, []) is none
}

test "one household's many people aren't a crowd" {
  family: List<Move> = [move_by(1), move_by(2, house: 1), move_by(3, house: 1)]
  expect Group.form(3, :country, family + [move_by(4)]) is none
  expect Group.form(3, :country, family + [move_by(4), move_by(5)])?.people == 5
}

test "moves that differ at the level aren't a group" {
  expect Group.form(2, :district_5, [move_by(1, 34), move_by(2, 35)]) is none
  expect Group.form(2, :district_5, [move_by(1), move_by(2, district: "Gottsunda")]) is none
}

import ./report { Household }

const luthagen: Area = ["Uppsala län", "Uppsala", "Luthagen"]
const majorna: Area = ["Västra Götalands län", "Göteborg", "Majorna"]

fn move_at(age: Age) -> Move {
  Move {
    id: 0,
    person: 1,
    household: Household("a", "b"),
    age,
    origin: luthagen,
    destination: majorna,
    arrived: MonotonicTime.distant_past(),
  }
}

fn Profile.summary(self) -> Text {
  "{@min_age}-{@max_age} {@origin.last() else "Sweden"} to {@destination.last() else "Sweden"}"
}

test "a move loses detail a step at a time" {
  expect Level.all.map(level => level.profile(move_at(57)).summary()) == [
    "55-59 Luthagen to Majorna",
    "55-59 Uppsala to Göteborg",
    "50-59 Uppsala to Göteborg",
    "50-59 Uppsala län to Västra Götalands län",
    "40-59 Uppsala län to Västra Götalands län",
    "40-79 Uppsala län to Västra Götalands län",
    "0-130 Uppsala län to Västra Götalands län",
    "0-130 Sweden to Sweden",
  ]
}

test "lookalikes at one level are lookalikes at the next" {
  for step in 1..Level.all.size {
    (sharper, wider) = (Level.all[step - 1], Level.all[step])
    for age in 1..=max_age {
      (younger, older) = (move_at(age - 1), move_at(age))
      if sharper.profile(younger) == sharper.profile(older) {
        expect wider.profile(younger) == wider.profile(older)
      }
    }
  }
}

test "an area is kept as far as it's known, and never below the district" {
  move = Move { ..move_at(0), origin: ["Gotlands län"], destination: luthagen + ["Block 4"] }
  expect Level.district_5.profile(move).summary() == "0-4 Gotlands län to Luthagen"
}

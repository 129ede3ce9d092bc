// Who counts as a crowd, and what its group says.
import json
import random
import server/scenarios { wait }
import ../group { Release }
import ../report { Age, Person, Report }
import ../tally { Withheld }
import ./helpers/lines {
  dalby, exact_line, gottsunda, jukkasjarvi, line_for, lookalikes, town_line, vaksala,
}
import ./helpers/runs { Run, in_towns, on_folder }
import ./helpers/scene { FakeFeed, Feed, routes, summaries, tally_in, with_helpers }

with scenarios, Feed = FakeFeed {}

fn family() -> Text {
  ages: List<Age> = [38, 36, 9, 7, 3]
  List.filled_by(ages.size, at => exact_line(at + 1, ages[at], "{jukkasjarvi} 1", dalby)).join("")
}

// These people make the same move as the family, each from a house of their own.
fn singles_aged(ages: [Age]) -> Text {
  List.filled_by(ages.size, at => line_for(10 + at, ages[at], jukkasjarvi)).join("")
}

// Someone moves between two houses on one street.
fn local_move(person: Person, from: Int, to: Int) -> Text {
  exact_line(person, 29 + person, "{dalby} {from}", "{dalby} {to}")
}

// Runs the reports in order, and gives each group's counts and ages, and how many found no company.
fn outcome_of(input: Str, min_people: Int, max_waiting: Int? = none) -> (List<Text>, Int) {
  tally = Run { resolvers: 1, deadline: 1h, min_people, max_waiting }.complete_well(input)
  expect tally.received == input.lines().size
  expect tally.published == Feed.groups().sum(group => group.moves)
  expect tally.withheld == tally.withheld_because.no_company
  groups = Feed.groups().map(group => {
    "{group.people} people, {group.moves} moves, {group.min_age}-{group.max_age}"
  })

  (groups, tally.withheld)
}

fn could_be_in(move: Report, group: Release) -> Bool {
  group.min_age <= move.age <= group.max_age
    and move.origin.starts_with(group.origin.join("/"))
    and move.destination.starts_with(group.destination.join("/"))
}

test "--min-people sets the size of a crowd, in the drain too" {
  with_helpers(() => {
    min_people = each(3, 6, 10)
    result = Run { min_people }.complete(lookalikes(min_people * 2 - 1))
    expect summaries() == ["{min_people} aged 30-34 from Vaksala"]
    expect tally_in(result.stdout).withheld_because == Withheld { no_company: min_people - 1 }
  })
}

test "a family is no crowd" {
  with_helpers(() => {
    result = Run { min_people: 5 }.complete(family())
    expect summaries() == [] and result.exit_code == 0
    expect tally_in(result.stdout).withheld_because == Withheld { no_company: 5 }
  })
}

test "a family and three other households are no crowd of five" {
  with_helpers(() => {
    expect outcome_of(family() + singles_aged([25, 31, 33]), 5) == ([], 8)
  })
}

test "a family goes out whole with four other households" {
  with_helpers(() => {
    input = family() + singles_aged([19, 25, 31, 33])
    expect outcome_of(input, 5) == (["9 people, 9 moves, 0-39"], 0)
  })
}

test "parents may be published while their children are withheld" {
  with_helpers(() => {
    input = family() + singles_aged([22, 25, 31, 33])
    expect outcome_of(input, 5) == (["6 people, 6 moves, 20-39"], 3)
  })
}

test "sharing one address, or moving the opposite way, makes another household" {
  with_helpers(() => {
    input = local_move(1, 1, 2) + local_move(2, 1, 3) + local_move(3, 4, 2) + local_move(4, 2, 1)
    expect outcome_of(input, 4) == (["4 people, 4 moves, 30-34"], 0)
  })
}

test "enough households don't make up for too few people" {
  with_helpers(() => {
    input = local_move(1, 1, 2) + local_move(1, 2, 3) + local_move(1, 3, 4) + local_move(2, 5, 6)
    expect outcome_of(input, 3) == ([], 4)
  })
}

test "addresses are compared as exact text, once the JSON is decoded" {
  with_helpers(() => {
    (spelling, expected) = each<(Str, (List<Text>, Int))>(
      (`\u00c4ngsv\u00e4gen`, ([], 2)),
      ("ängsvägen", (["2 people, 2 moves, 30-34"], 0)),
      ("Ängsvägen ", (["2 people, 2 moves, 30-34"], 0)),
    )
    origin = "C/Uppsala/Vaksala/Ängsvägen"
    second = exact_line(2, 31, origin, dalby).replace("Ängsvägen", spelling)
    expect outcome_of(exact_line(1, 30, origin, dalby) + second, 2) == expected
  })
}

test "a report that --max-waiting hurries needs other households too" {
  with_helpers(() => {
    input = local_move(1, 1, 2) + local_move(2, 1, 2) + local_move(3, 1, 2) + local_move(4, 3, 4)
    expect outcome_of(input, 2, max_waiting: 2) == (["3 people, 3 moves, 30-34"], 1)
  })
}

test "people and households are recognized across runs" {
  with_helpers(() => {
    _ = on_folder.complete_well(line_for(1, 30))
    again = each(exact_line(1, 30, "{vaksala} 9", dalby), exact_line(2, 30, "{vaksala} 1", dalby))
    expect on_folder.complete_well(again).waiting == 2 and summaries() == []
  })
}

test "the youngest and the oldest are published in their own ranges" {
  with_helpers(() => {
    input = line_for(0, 0) + line_for(1, 4) + line_for(2, 130) + line_for(Int.max_value(), 130)
    expect Run { resolvers: 1 }.complete(input).exit_code == 0
    expect summaries() == ["2 aged 0-4 from Vaksala", "2 aged 130-130 from Vaksala"]
  })
}

test "a group has the resolver's areas, if it gives few, and only the first three if it gives more" {
  with_helpers(() => {
    (short, long) = ("I/Visborgsgatan", "C/Uppsala/Vaksala/Block 4/Storgatan")
    outward = line_for(1, 30, long, short) + line_for(2, 30, long, short)
    homeward = line_for(3, 30, short, long) + line_for(4, 30, short, long)
    expect Run { resolvers: 1 }.complete(outward + homeward).exit_code == 0
    routes = Feed.groups().map(group => "{group.origin.join("/")} to {group.destination.join("/")}")
    expect routes == ["C/Uppsala/Vaksala to I", "I to C/Uppsala/Vaksala"]
  })
}

// This looks only at what goes in and what comes out.
test "the feed can be explained by the input, using no report twice" (seed: u32) {
  set_time_limit(120s)
  with_helpers(() => {
    var rng = random.new(seed), reports = List<Report>()
    worker = Run { resolvers: 3, max_waiting: rng.between(2, 9) }.start()
    places = [vaksala, gottsunda, dalby]
    for _ in 0..rng.below(16) {
      origin = "{places[rng.below(3)]} {rng.below(2)}"
      destination = places[rng.below(2)]
      move = Report { person: rng.below(5), age: rng.between(30, 45), origin, destination }
      worker.type_text("{json.encode(move)}\n")
      reports.push(move)
      if rng.chance(0.3) { wait(1s * rng.below(30)) }
    }

    worker.close_input()
    expect worker.wait_for_exit(1m) == 0
    tally = tally_in(worker.stdout())
    expect tally.received == reports.size

    // Ranges nest, so giving the sharpest groups first pick never starves a wider one.
    groups = Feed.groups().sorted_by(group => (group.max_age - group.min_age, -group.origin.size))
    var unused = copy reports
    for group in groups {
      candidates = reports.filter(move => could_be_in(move, group))
      expect Set.of(candidates.map(move => move.person)).size >= group.people
      expect Set.of(candidates.map(move => "{move.origin} to {move.destination}")).size >= 2
      for _ in 0..group.moves {
        unused.remove(unused.find_where(move => could_be_in(move, group)) else panic("none fits"))
      }
    }

    expect unused.size == tally.withheld
  })
}

test "someone who moves twice is one of a group's people, and two of its moves" {
  with_helpers(() => {
    input = town_line(1, 130)
      + town_line(1, 130, house: 9)
      + town_line(3, 130, "000 00 Atlantis")
      + town_line(2, 130)
    tally = Run { ..in_towns, min_people: 2 }.complete_well(input)
    expect tally.published == 3 and tally.withheld_because == Withheld { unknown_address: 1 }
    expect routes()
      == ["2 people, 3 moves, 130-130, Uppsala län/Uppsala/Vaksala to Skåne län/Lund/Dalby"]
  })
}

// These tests run the real main on a simulated machine, with fake helpers as its children.
import random
import server/scenarios { CommandResult, wait }
import ./ledger { Withheld }
import ./report { Age, Person, Report }
import ./scenarios/helpers/runs { Run, in_memory }
import ./scenarios/helpers/scene { FakeFeed, Feed, routes, summaries, tally_in, with_helpers }
import ./scenarios/helpers/lines {
  dalby, exact_line, gottsunda, jukkasjarvi, line_for, lookalikes, vaksala,
}

with scenarios, Feed = FakeFeed {}

test "each report is published or counted, and the end of the input drains the rest" {
  with_helpers(() => {
    input = line_for(1, 30)
      + line_for(2, 31)
      + "\n"
      + line_for(3, 52)
      + line_for(4, 57, gottsunda)
      + line_for(5, 90)
      + line_for(6, 30, "Atlantis").trim()
    expect in_memory.complete(input) == CommandResult {
      stdout: `{"received":6,"published":4,"withheld":2,"withheld_because":{"invalid":0,`
        + `"unknown_address":1,"lookup_failed":0,"no_company":1,"stopped":0}}`
        + "\n",
    }

    expect summaries() == ["2 aged 30-34 from Vaksala", "2 aged 50-59 from Uppsala"]
  })
}

test "a bad line is counted, and logged without its contents" {
  with_helpers(() => {
    bad_line = each(
      `{"person":19850101,"age":985,"origin":"Hemliga","destination":"Hemliga"}`,
      `{"person":"Hemliga","age":3,"origin":"a","destination":"b"}`,
      `{"person":-19850101,"age":3,"origin":"a","destination":"b"}`,
      `{"Hemliga":[19850101`,
      `{"19850101":{"Hemliga":tru}}`,
      `{"person":19850101,"person":19850101,"age":3,"origin":"a","destination":"b"}`,
      `{"person":1,"age":3,"origin":{"Hemliga":19850101},"destination":"b"}`,
      "Hemliga 19850101",
      `{"withdraw":-19850101}`,
      `{"withdraw":"19850101 Hemliga"}`,
      `{"withdraw":19850101,"withdraw":19850101}`,
    )
    result = in_memory.complete("{bad_line}\n{lookalikes(2)}")
    expect result.exit_code == 1 and result.stderr.starts_with("moves: line 1 is withheld")
    expect not result.stderr.contains("Hemliga") and not result.stderr.contains("985")
    expect tally_in(result.stdout).withheld_because == Withheld { invalid: 1 }
    expect Feed.groups().size == 1
  })
}

test "a resolver's crash doesn't put the address in the log" {
  with_helpers(() => {
    result = Run { resolver: "crashing" }.complete(lookalikes(1))
    expect result.stderr.contains("resolver failed") and not result.stderr.contains("Storgatan")
  })
}

test "the publisher's own errors are in the log, since it only sees what's public" {
  with_helpers(() => {
    result = Run { publisher: "crashing" }.complete(lookalikes(2))
    expect result.stderr.starts_with("KeyError")
  })
}

test "whoever moved, and from whichever street, the feed, the tally and the log are the same" {
  with_helpers(() => {
    verbosity = each("", "verbose-")
    resolver = verbosity + each("atlas", "stuck", "silent", "garbled", "crashing")
    publisher = each("feed", "forgetful")
    runs = [(19850101, "Hemliga"), (20020202, "Annorst")].map(((person, street)) => {
      earlier = Feed.groups().size
      origin = "C/Uppsala/Vaksala/{street}"
      input = line_for(person, 30, origin)
        + line_for(person + 1, 31, origin)
        + line_for(person + 2, 90, origin)
        + line_for(person + 3, 30, street)
      result = Run { resolvers: 1, resolver, publisher }.complete(input)
      (result, Feed.groups()[earlier..].map(group => Release { ..group, id: "" }))
    })

    expect runs[0] == runs[1] and tally_in(runs[0].0.stdout).received == 4
  })
}

test "the youngest and the oldest are published in their own ranges" {
  with_helpers(() => {
    input = line_for(0, 0) + line_for(1, 4) + line_for(2, 130) + line_for(Int.max_value(), 130)
    expect Run { resolvers: 1 }.complete(input).exit_code == 0
    expect summaries() == ["2 aged 0-4 from Vaksala", "2 aged 130-130 from Vaksala"]
  })
}

test "a group has the resolver's areas, if it gives few, and only the first three if it gives more" {
  with_helpers(() => {
    (short, long) = ("I/Visborgsgatan", "C/Uppsala/Vaksala/Block 4/Storgatan")
    outward = line_for(1, 30, long, short) + line_for(2, 30, long, short)
    homeward = line_for(3, 30, short, long) + line_for(4, 30, short, long)
    expect Run { resolvers: 1 }.complete(outward + homeward).exit_code == 0
    routes = Feed.groups().map(group => "{group.origin.join("/")} to {group.destination.join("/")}")
    expect routes == ["C/Uppsala/Vaksala to I", "I to C/Uppsala/Vaksala"]
  })
}

test "--min-people sets the size of a crowd, in the drain too" {
  with_helpers(() => {
    min_people = each(3, 6, 10)
    result = Run { min_people }.complete(lookalikes(min_people * 2 - 1))
    expect summaries() == ["{min_people} aged 30-34 from Vaksala"]
    expect tally_in(result.stdout).withheld_because == Withheld { no_company: min_people - 1 }
  })
}

fn family() -> Text {
  ages: List<Age> = [38, 36, 9, 7, 3]
  List.filled_by(ages.size, at => exact_line(at + 1, ages[at], "{jukkasjarvi} 1", dalby)).join("")
}

test "a family is no crowd" {
  with_helpers(() => {
    result = Run { min_people: 5 }.complete(family())
    expect summaries() == [] and result.exit_code == 0
    expect tally_in(result.stdout).withheld_because == Withheld { no_company: 5 }
  })
}

// Runs the reports in order, and gives each group's counts and ages, and how many found no company.
fn outcome_of(input: Str, min_people: Int, max_waiting: Int? = none) -> (List<Text>, Int) {
  tally = Run { resolvers: 1, deadline: 1h, min_people, max_waiting }.complete_well(input)
  expect tally.received == input.lines().size
  expect tally.published == Feed.groups().sum(group => group.moves)
  expect tally.withheld == tally.withheld_because.no_company
  groups = Feed.groups().map(group => {
    "{group.people} people, {group.moves} moves, {group.min_age}-{group.max_age}"
  })

  (groups, tally.withheld)
}

// These people make the same move as the family, each from a house of their own.
fn singles_aged(ages: [Age]) -> Text {
  List.filled_by(ages.size, at => line_for(10 + at, ages[at], jukkasjarvi)).join("")
}

test "a family and three other households are no crowd of five" {
  with_helpers(() => {
    expect outcome_of(family() + singles_aged([25, 31, 33]), 5) == ([], 8)
  })
}

test "a family goes out whole with four other households" {
  with_helpers(() => {
    input = family() + singles_aged([19, 25, 31, 33])
    expect outcome_of(input, 5) == (["9 people, 9 moves, 0-39"], 0)
  })
}

test "parents may be published while their children are withheld" {
  with_helpers(() => {
    input = family() + singles_aged([22, 25, 31, 33])
    expect outcome_of(input, 5) == (["6 people, 6 moves, 20-39"], 3)
  })
}

// Someone moves between two houses on one street.
fn local_move(person: Person, from: Int, to: Int) -> Text {
  exact_line(person, 29 + person, "{dalby} {from}", "{dalby} {to}")
}

test "sharing one address, or moving the opposite way, makes another household" {
  with_helpers(() => {
    input = local_move(1, 1, 2) + local_move(2, 1, 3) + local_move(3, 4, 2) + local_move(4, 2, 1)
    expect outcome_of(input, 4) == (["4 people, 4 moves, 30-34"], 0)
  })
}

test "enough households don't make up for too few people" {
  with_helpers(() => {
    input = local_move(1, 1, 2) + local_move(1, 2, 3) + local_move(1, 3, 4) + local_move(2, 5, 6)
    expect outcome_of(input, 3) == ([], 4)
  })
}

test "addresses are compared as exact text, once the JSON is decoded" {
  with_helpers(() => {
    (spelling, expected) = each<(Str, (List<Text>, Int))>(
      (`\u00c4ngsv\u00e4gen`, ([], 2)),
      ("ängsvägen", (["2 people, 2 moves, 30-34"], 0)),
      ("Ängsvägen ", (["2 people, 2 moves, 30-34"], 0)),
    )
    origin = "C/Uppsala/Vaksala/Ängsvägen"
    second = exact_line(2, 31, origin, dalby).replace("Ängsvägen", spelling)
    expect outcome_of(exact_line(1, 30, origin, dalby) + second, 2) == expected
  })
}

test "a report that --max-waiting hurries needs other households too" {
  with_helpers(() => {
    input = local_move(1, 1, 2) + local_move(2, 1, 2) + local_move(3, 1, 2) + local_move(4, 3, 4)
    expect outcome_of(input, 2, max_waiting: 2) == (["3 people, 3 moves, 30-34"], 1)
  })
}

test "a group whose acknowledgment is lost or wrong is sent again unchanged" {
  with_helpers(() => {
    result = Run { publisher: "forgetful" }.complete(lookalikes(4))
    expect result.exit_code == 0 and tally_in(result.stdout).published == 4
    expect Feed.groups().size == 2 and Feed.deliveries() == 8
  })
}

test "no two groups have the same id, even in different runs into one feed" {
  with_helpers(() => {
    for _ in 0..2 {
      expect tally_in(in_memory.complete(lookalikes(4)).stdout).published == 4
    }

    expect Feed.groups().size == 4
  })
}

test "a run that ends with only an unconfirmed group exits with 1" {
  with_helpers(() => {
    result = Run { publisher: "silent" }.complete(lookalikes(2))
    tally = tally_in(result.stdout)
    expect result.exit_code == 1 and tally.withheld == 0 and tally.unconfirmed?.moves == 2
  })
}

test "a publisher that's down stops the reading, and in the end the worker" {
  set_time_limit(120s)
  with_helpers(() => {
    result = Run { publisher: "silent" }.complete(lookalikes(600))
    tally = tally_in(result.stdout)
    expect result.exit_code == 1 and result.stderr.contains("giving up")
    expect desk.max_backlog * 2 <= tally.received < 300
    expect tally.unconfirmed?.moves == 2 and tally.withheld == tally.received - 2
  })
}

test "whatever fails, the tally agrees with the feed" {
  set_time_limit(120s)
  with_helpers(() => {
    input = lookalikes(3) + line_for(7, 57, gottsunda) + line_for(8, 90)
    result = simulate(() => Run { resolvers: 2 }.complete(input))
    in_feed = Feed.groups().sum(group => group.moves)
    expect in_feed <= 5

    // A worker that was killed prints nothing.
    if result.stdout.is_empty() {
      expect result.exit_code != 0
      return
    }

    tally = tally_in(result.stdout)
    in_doubt = tally.unconfirmed?.moves else 0
    expect tally.published + tally.withheld + in_doubt == tally.received
    expect in_feed == tally.published or in_feed == tally.published + in_doubt
  })
}

fn could_be_in(move: Report, group: Release) -> Bool {
  group.min_age <= move.age <= group.max_age
    and move.origin.starts_with(group.origin.join("/"))
    and move.destination.starts_with(group.destination.join("/"))
}

// This looks only at what goes in and what comes out.
test "the feed can be explained by the input, using no report twice" (seed: u32) {
  set_time_limit(120s)
  with_helpers(() => {
    var rng = random.new(seed), reports = List<Report>()
    worker = Run { resolvers: 3, max_waiting: rng.between(2, 9) }.start()
    places = [vaksala, gottsunda, dalby]
    for _ in 0..rng.below(16) {
      origin = "{places[rng.below(3)]} {rng.below(2)}"
      destination = places[rng.below(2)]
      move = Report { person: rng.below(5), age: rng.between(30, 45), origin, destination }
      worker.type_text("{json.encode(move)}\n")
      reports.push(move)
      if rng.chance(0.3) { wait(1s * rng.below(30)) }
    }

    worker.close_input()
    expect worker.wait_for_exit(1m) == 0
    tally = tally_in(worker.stdout())
    expect tally.received == reports.size

    // Ranges nest, so giving the sharpest groups first pick never starves a wider one.
    groups = Feed.groups().sorted_by(group => (group.max_age - group.min_age, -group.origin.size))
    var unused = copy reports
    for group in groups {
      candidates = reports.filter(move => could_be_in(move, group))
      expect Set.of(candidates.map(move => move.person)).size >= group.people
      expect Set.of(candidates.map(move => "{move.origin} to {move.destination}")).size >= 2
      for _ in 0..group.moves {
        unused.remove(unused.find_where(move => could_be_in(move, group)) else panic("none fits"))
      }
    }

    expect unused.size == tally.withheld
  })
}

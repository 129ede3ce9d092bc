// The limits' defaults, what --max-waiting does, and how a folder remembers the limits.
import random
import server/scenarios { CommandResult, wait }
import ../report { Age }
import ../tally { Withheld }
import ./helpers/checks { counts_after, expect_refusal, tally_line }
import ./helpers/lines { dalby, kiruna, line_for, lookalikes, town_line, withdrawal }
import ./helpers/runs { Run, in_towns, no_limits, on_folder, towns_on_folder }
import ./helpers/scene { FakeFeed, Feed, routes, summaries, tally_in, with_helpers }

with scenarios, Feed = FakeFeed {}

fn sometimes<T: Plain>(edit rng: random.Rng, choices: [T]) -> T? {
  if rng.chance(0.4) { choices[rng.below(choices.size)] } else { none }
}

test "without options, a crowd is five people, and a report waits for a minute" {
  with_helpers(() => {
    worker = no_limits.start()
    worker.type_text(lookalikes(4) + line_for(9, 90, dalby))
    wait(52s)  // The last level is reached at 52.5 s.
    expect summaries() == []
    wait(1s)
    expect summaries() == ["5 aged 0-130 from Sweden"]
  })
}

test "without options, a helper gets 10 s to answer, and 10,000 reports may wait" {
  with_helpers(() => {
    worker = Run { resolver: "silent" }.start(lookalikes(1))
    wait(9500ms)
    expect worker.stderr() == ""
    wait(1s)
    expect worker.stderr().starts_with("moves: the resolver failed")

    // A crowd has to fit in the room.
    expect Run { min_people: 10_000 }.complete().exit_code == 0
    expect Run { min_people: 10_001 }.complete().exit_code == 2
  })
}

test "--max-waiting reports may wait, and one more makes the oldest go out at once" {
  with_helpers(() => {
    max_waiting = each(2, 7)
    worker = Run { max_waiting }.start()
    worker.type_text(line_for(1, 30).repeat(max_waiting))
    wait(5s)
    worker.type_text(line_for(1, 30))  // The oldest has no company, so it's withheld.
    wait(5s)
    worker.type_text(line_for(2, 90))  // The oldest now has company, at a level that isn't due.
    wait(5s)
    expect summaries() == ["2 aged 0-130 from C"]
    expect Feed.groups()[0].moves == max_waiting + 1

    worker.close_input()
    expect worker.wait_for_exit(5s) == 0
    expect tally_in(worker.stdout()).withheld_because == Withheld { no_company: 1 }
  })
}

test "a lower --max-waiting hurries the oldest at once" {
  with_helpers(() => {
    ages: List<Age> = [90, 52, 5, 57, 115]
    input = List.filled_by(ages.size, at => line_for(at, ages[at])).join("")
    expect Run { ..on_folder, resolvers: 5 }.complete_well(input).waiting == 5
    expect Run { ..on_folder, max_waiting: 2 }.complete_well().waiting == 1
    expect summaries() == ["2 aged 80-119 from C", "2 aged 50-59 from Uppsala"]
  })
}

test "a run that leaves out the nightly options keeps the reports waiting" {
  with_helpers(() => {
    input = List.filled_by(5, at => town_line(at, 20 * at)).join("")
    expect counts_after(Run { ..towns_on_folder, deadline: 168h }, input) == (0, [5, 0, 0, 0, 5])
    wait(1m)
    by_hand = Run { ..no_limits, resolver: "towns", state: "held" }.complete_well(withdrawal(1))
    expect routes() == [] and by_hand.waiting == 4
  })
}

test "--min-people and --max-waiting are as in the last run, if they're left out" {
  with_helpers(() => {
    input = town_line(1, 30) + town_line(2, 37)
    expect counts_after(Run { ..towns_on_folder, min_people: 2, max_waiting: 2 }, input)
      == (0, [2, 0, 0, 0, 2])
    expect counts_after(Run { ..towns_on_folder, deadline: none }, town_line(3, 70, kiruna))
      == (0, [3, 2, 0, 0, 1])
    expect routes() == ["2 people, 2 moves, 30-39, Uppsala län/Uppsala to Skåne län/Lund"]
  })
}

test "a run's limits are remembered though it's killed, and apply to lookups too" {
  with_helpers(() => {
    _ = on_folder.complete_well()
    worker = Run { ..on_folder, deadline: 7s }.start()
    wait(1s)
    worker.signal(:kill)
    run = Run { ..no_limits, resolver: "silent", state: "held" }
    next = run.start(lookalikes(1))
    expect next.wait_for_exit(6500ms) is none and next.wait_for_exit(1s) == 1
  })
}

// One folder is told every limit each night, and the other only some.
test "leaving a limit out is the same as giving it as in the last run that wasn't refused" (
  seed: u32,
) {
  set_time_limit(120s)
  with_helpers(() => {
    var rng = random.new(seed)
    var in_force = Run { ..in_towns, min_people: 5, deadline: 1m, max_waiting: 10_000 }
    for day in 0..6 {
      brief = Run {
        ..in_towns,
        min_people: sometimes(edit rng, [2, 3, 5]),
        deadline: sometimes(edit rng, [1m, 8m, 168h]),
        max_waiting: sometimes(edit rng, [2, 4, 10_000]),
        drain: rng.chance(0.2),
        state: "brief",
      }

      full = Run {
        ..brief,
        min_people: brief.min_people else in_force.min_people,
        deadline: brief.deadline else in_force.deadline,
        max_waiting: brief.max_waiting else in_force.max_waiting,
        state: "full",
      }

      input = List.filled_by(rng.below(5), at => town_line(day * 5 + at, rng.below(131))).join("")
      results = [full, brief].map(run => {
        earlier = routes().size
        result = run.complete(input)
        (result.exit_code, result.stdout, copy routes()[earlier..])
      })

      expect results[1] == results[0]
      if results[0].0 == 0 { in_force = full }
      wait(100s * rng.below(3))
    }
  })
}

test "a folder keeps its limits through a withdrawal and a drain, and a run has to fit them" {
  with_helpers(() => {
    input = town_line(1, 30) + town_line(2, 37) + town_line(3, 70, kiruna)
    expect counts_after(Run { ..towns_on_folder, min_people: 2 }, input) == (0, [3, 0, 0, 0, 3])

    later = Run { ..towns_on_folder, deadline: none }
    expect Run { ..later, max_waiting: 2 }.complete(withdrawal(1)) == CommandResult {
      stdout: tally_line(received: 3, published: 0, withdrawn: 1, waiting: 2),
      stderr: "moves: line 1 withdrew 1\n",
    }

    expect Run { ..later, drain: true }.complete()
      == CommandResult { stdout: tally_line(received: 3, published: 2, withdrawn: 1, waiting: 0) }

    expect summaries() == ["2 aged 0-130 from Sweden"]
    expect_refusal(Run { ..later, min_people: 3 }, "--max-waiting is below --min-people")
  })
}

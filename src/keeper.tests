// These tests run workers one after another on a folder, on a simulated machine.
import random
import sim
import server/scenarios {
  CommandResult, count_files_containing, move_clock, power_loss, set_disk_fault, wait,
}
import ./ledger { Tally, Withheld }
import ./report { Age }
import ./scenarios/helpers/runs { Run, in_towns, towns_on_folder, repeated, no_limits, on_folder }
import ./scenarios/helpers/checks { counts_after }
import ./scenarios/helpers/scene { FakeFeed, Feed, routes, summaries, tally_in, with_helpers }
import ./scenarios/helpers/lines {
  dalby, exact_line, kiruna, line_for, lookalikes, town_line, vaksala, withdrawal,
}

with scenarios, Feed = FakeFeed {}

test "the end of the input drains nothing, and old and new reports form groups together" {
  with_helpers(() => {
    expect on_folder.complete(line_for(1, 30) + line_for(2, 90)) == CommandResult {
      stdout: `{"received":2,"published":0,"withheld":0,"withheld_because":{"invalid":0,`
        + `"unknown_address":0,"lookup_failed":0,"no_company":0,"stopped":0},"waiting":2}`
        + "\n",
    }

    tally = on_folder.complete_well(line_for(3, 31))
    expect (tally.received, tally.published, tally.waiting) == (3, 2, 1)
    expect summaries() == ["2 aged 30-34 from Vaksala"]
  })
}

test "people and households are recognized across runs" {
  with_helpers(() => {
    _ = on_folder.complete_well(line_for(1, 30))
    again = each(exact_line(1, 30, "{vaksala} 9", dalby), exact_line(2, 30, "{vaksala} 1", dalby))
    expect on_folder.complete_well(again).waiting == 2 and summaries() == []
  })
}

test "a group that wasn't acknowledged is sent first, unchanged and under its old id" {
  with_helpers(() => {
    input = lookalikes(2) + line_for(7, 50) + line_for(8, 50) + line_for(9, 90)
    down = Run { ..on_folder, resolvers: 1, patience: 20s, publisher: "silent" }
    first = down.complete(input)
    tally = tally_in(first.stdout)
    expect first.exit_code == 1 and first.stdout.contains(`"waiting":3,"unconfirmed":`)
    expect tally.withheld == 0 and tally.unconfirmed?.moves == 2

    second = down.complete()
    expect second.exit_code == 1 and tally_in(second.stdout) == tally

    expect on_folder.complete_well(line_for(10, 90)).published == 6
    expect Feed.groups()[0] == tally.unconfirmed
  })
}

test "the exit code speaks for this run alone" {
  with_helpers(() => {
    expect on_folder.complete("nonsense\n").exit_code == 1
    expect on_folder.complete_well().withheld_because == Withheld { invalid: 1 }
    expect on_folder.complete("nonsense\n").exit_code == 1
  })
}

test "the time between runs counts, unless the clock went back" {
  with_helpers(() => {
    _ = on_folder.complete_well(line_for(1, 52) + line_for(2, 57))  // They look alike at 20 s.
    (shift, time_left) = each((0s, 18s), (10s, 8s), (-24h, 18s))
    move_clock(shift)
    _ = on_folder.start()
    wait(time_left - 500ms)
    expect summaries() == []
    wait(1s)
    expect summaries() == ["2 aged 50-59 from Uppsala"]
  })
}

test "what's overdue goes out at its sharpest level or is withheld, before a new report is read" {
  with_helpers(() => {
    _ = on_folder.complete_well(line_for(1, 90) + line_for(2, 52) + line_for(3, 57))
    wait(24h)
    tally = on_folder.complete_well(line_for(4, 90))
    expect summaries() == ["2 aged 50-59 from Uppsala"]
    expect tally.withheld_because == Withheld { no_company: 1 } and tally.waiting == 1
  })
}

test "a longer deadline saves what would have been overdue" {
  with_helpers(() => {
    _ = on_folder.complete_well(line_for(1, 52) + line_for(2, 57))
    wait(1h)
    expect Run { ..on_folder, deadline: 24h }.complete_well().waiting == 2
  })
}

test "a lower --max-waiting hurries the oldest at once" {
  with_helpers(() => {
    ages: List<Age> = [90, 52, 5, 57, 115]
    input = List.filled_by(ages.size, at => line_for(at, ages[at])).join("")
    expect Run { ..on_folder, resolvers: 5 }.complete_well(input).waiting == 5
    expect Run { ..on_folder, max_waiting: 2 }.complete_well().waiting == 1
    expect summaries() == ["2 aged 80-119 from C", "2 aged 50-59 from Uppsala"]
  })
}

test "a stopping worker acts on deadlines while a group is still unacknowledged" {
  with_helpers(() => {
    result = Run { ..on_folder, publisher: "silent" }.complete(lookalikes(2) + line_for(9, 90))
    expect tally_in(result.stdout).withheld_because == Withheld { no_company: 1 }
  })
}

test "what happened a second before a kill or a power cut is kept" {
  with_helpers(() => {
    worker = on_folder.start()
    worker.type_text("nonsense\n" + lookalikes(2) + line_for(8, 90) + line_for(9, 30, "Atlantis"))
    wait(3s)
    if each(true, false) { worker.signal(:kill) } else { power_loss() }
    tally = Run { ..on_folder, resolver: "silent", publisher: "silent" }.complete_well()
    expect (tally.received, tally.published, tally.withheld, tally.waiting) == (5, 2, 2, 1)
  })
}

test "if saving fails, the worker says why, sends nothing and exits with no tally" {
  with_helpers(() => {
    fault = each<scenarios.DiskFault>(:full, :error)
    is_running = each(true, false)
    if not is_running { set_disk_fault(fault) }
    worker = on_folder.start()
    worker.type_text(lookalikes(2))
    wait(1s)
    if is_running { set_disk_fault(fault) }
    expect worker.wait_for_exit(5s) == 1 and worker.stdout() == ""
    expect worker.stderr().starts_with("moves: saving failed: ") and summaries() == []
  })
}

test "no group is sent while its save is slow" {
  with_helpers(() => {
    worker = on_folder.start()
    worker.type_text(lookalikes(2))
    wait(1s)
    set_disk_fault(:slow(5s))
    wait(5s)
    expect summaries() == []
    wait(10s)
    expect summaries().size == 1
  })
}

test "an address leaves the folder within a minute of its report, and before the tally" {
  with_helpers(() => {
    worker = Run { ..on_folder, deadline: 1h }.start()
    worker.type_text(line_for(1, 30, "C/U/V/Hemliga") + line_for(2, 90, "C/U/V/Kvarvarande"))
    wait(each(5s, 29s, 31s, 5m))
    expect count_files_containing("Hemliga") > 0
    worker.type_text(line_for(3, 30, "C/U/V/Hemliga") + line_for(4, 30, "Hemliga"))
    wait(3s)
    match each("goes on", "ends", "is killed") {
      "goes on" => wait(58s)
      "ends" => {
        worker.close_input()
        expect worker.wait_for_exit(1s) == 0
      }
      else => {
        worker.signal(:kill)
        _ = Run { ..on_folder, deadline: 1h }.complete_well()
      }
    }

    expect count_files_containing("Hemliga") == 0 and count_files_containing("Kvarvarande") > 0
  })
}

test "a run's limits are remembered though it's killed, and apply to lookups too" {
  with_helpers(() => {
    _ = on_folder.complete_well()
    worker = Run { ..on_folder, deadline: 7s }.start()
    wait(1s)
    worker.signal(:kill)
    run = Run { ..no_limits, resolver: "silent", state: "held" }
    next = run.start(lookalikes(1))
    expect next.wait_for_exit(6500ms) is none and next.wait_for_exit(1s) == 1
  })
}

fn pairs(count: Size) -> Text {
  List.filled_by(count * 2, at => line_for(at, 5 * (at % count), "C/U/V/Hemliga")).join("")
    + "nonsense\n"
    + line_for(99, 130)
}

// Repeats the command, which has to leave each pair in the feed once, and none in the folder.
fn expect_each_pair_once(count: Size) {
  result = repeated.complete(pairs(count))
  expect tally_in(result.stdout) == Tally {
    received: count * 2 + 2,
    published: count * 2,
    withheld: 1,
    withheld_because: Withheld { invalid: 1 },
    waiting: 1,
    unconfirmed: none,
  }

  groups = Feed.groups().map(group => (Int(group.min_age), Int(group.moves)))
  expect groups.sorted() == List.filled_by(count, at => (5 * at, 2))
  expect count_files_containing("Hemliga") == 0 and not result.stderr.contains("Hemliga")
}

test "whatever fails, repeating the command publishes each report once" {
  set_time_limit(120s)
  with_helpers(() => {
    if each(false, true) { _ = repeated.complete_well(pairs(2).lines()[0]) }
    _ = simulate(() => repeated.complete(pairs(2)))
    if each(false, true) { power_loss() }
    expect_each_pair_once(2)
  })
}

test "a worker may be killed at any file operation, and lose power after the next one's kill" {
  set_time_limit(120s)
  with_helpers(() => {
    operation = each(1..=90)
    (_, killed) = sim.pause_at_file_operation(
      operation,
      1m,
      () => repeated.complete(pairs(2)),
      caller => sim.kill(caller),
    )
    if operation == 90 { expect killed is none }  // So no operation was left out.

    _ = repeated.start(pairs(2))
    wait(each(10ms, 2100ms))
    power_loss()
    expect_each_pair_once(2)
  })
}

test "however often a worker is stopped, repeating the command publishes each report once" (
  seed: u32,
) {
  set_time_limit(120s)
  with_helpers(() => {
    var rng = random.new(seed)
    input = pairs(5)
    for _ in 0..rng.between(1, 8) {
      publisher = ["feed", "forgetful", "silent"][rng.below(3)]
      worker = Run { ..repeated, publisher, grace: 3s }.start()
      worker.type_text(input[..min(rng.below(input.size * 2), input.size)])
      wait(100ms * rng.below(if rng.chance(0.1) { 400 } else { 50 }))
      match rng.below(3) {
        0 => power_loss()
        1 => worker.signal(:kill)
        else => worker.signal(:term)
      }

      wait(5s)
      expect not worker.stderr().contains("Hemliga")
      move_clock(1h * rng.between(-24, 24))
    }

    expect_each_pair_once(5)
  })
}

test "a shorter deadline applies at once to everything that waits" {
  with_helpers(() => {
    ages: List<Age> = [30, 33, 35, 37, 39]
    input = List.filled_by(5, at => town_line(at + 1, ages[at])).join("") + town_line(6, 70, kiruna)
    expect counts_after(towns_on_folder, input) == (0, [6, 0, 0, 0, 6])
    expect counts_after(Run { ..towns_on_folder, deadline: 1ms }, "") == (0, [6, 5, 0, 1, 0])
    expect routes() == ["5 people, 5 moves, 30-39, Uppsala län/Uppsala to Skåne län/Lund"]
  })
}

test "a run that leaves out the nightly options keeps the reports waiting" {
  with_helpers(() => {
    input = List.filled_by(5, at => town_line(at, 20 * at)).join("")
    expect counts_after(Run { ..towns_on_folder, deadline: 168h }, input) == (0, [5, 0, 0, 0, 5])
    wait(1m)
    by_hand = Run { ..no_limits, resolver: "towns", state: "held" }.complete_well(withdrawal(1))
    expect routes() == [] and by_hand.waiting == 4
  })
}

test "--min-people and --max-waiting are as in the last run, if they're left out" {
  with_helpers(() => {
    input = town_line(1, 30) + town_line(2, 37)
    expect counts_after(Run { ..towns_on_folder, min_people: 2, max_waiting: 2 }, input)
      == (0, [2, 0, 0, 0, 2])
    expect counts_after(Run { ..towns_on_folder, deadline: none }, town_line(3, 70, kiruna))
      == (0, [3, 2, 0, 0, 1])
    expect routes() == ["2 people, 2 moves, 30-39, Uppsala län/Uppsala to Skåne län/Lund"]
  })
}

fn sometimes<T: Plain>(edit rng: random.Rng, choices: [T]) -> T? {
  if rng.chance(0.4) { choices[rng.below(choices.size)] } else { none }
}

// One folder is told every limit each night, and the other only some.
test "leaving a limit out is the same as giving it as in the last run that wasn't refused" (
  seed: u32,
) {
  set_time_limit(120s)
  with_helpers(() => {
    var rng = random.new(seed)
    var in_force = Run { ..in_towns, min_people: 5, deadline: 1m, max_waiting: 10_000 }
    for day in 0..6 {
      brief = Run {
        ..in_towns,
        min_people: sometimes(edit rng, [2, 3, 5]),
        deadline: sometimes(edit rng, [1m, 8m, 168h]),
        max_waiting: sometimes(edit rng, [2, 4, 10_000]),
        drain: rng.chance(0.2),
        state: "brief",
      }

      full = Run {
        ..brief,
        min_people: brief.min_people else in_force.min_people,
        deadline: brief.deadline else in_force.deadline,
        max_waiting: brief.max_waiting else in_force.max_waiting,
        state: "full",
      }

      input = List.filled_by(rng.below(5), at => town_line(day * 5 + at, rng.below(131))).join("")
      results = [full, brief].map(run => {
        earlier = routes().size
        result = run.complete(input)
        (result.exit_code, result.stdout, copy routes()[earlier..])
      })

      expect results[1] == results[0]
      if results[0].0 == 0 { in_force = full }
      wait(100s * rng.below(3))
    }
  })
}

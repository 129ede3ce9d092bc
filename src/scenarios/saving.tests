// What a folder keeps for the next run, through failed saves, kills and power cuts.
import random
import sim
import server/scenarios {
  CommandResult, count_files_containing, move_clock, power_loss, set_disk_fault, wait,
}
import ../group
import ../tally { Tally, Withheld }
import ./helpers/lines { line_for, lookalikes }
import ./helpers/runs { Run, on_folder, repeated }
import ./helpers/scene { FakeFeed, Feed, summaries, tally_in, with_helpers }

with scenarios, Feed = FakeFeed {}

fn pairs(count: Size) -> Text {
  List.filled_by(count * 2, at => line_for(at, 5 * (at % count), "C/U/V/Hemliga")).join("")
    + "nonsense\n"
    + line_for(99, 130)
}

// Repeats the command, which has to leave each pair in the feed once, and none in the folder.
fn expect_each_pair_once(count: Size) {
  result = repeated.complete(pairs(count))
  expect tally_in(result.stdout) == Tally {
    received: count * 2 + 2,
    published: count * 2,
    withheld: 1,
    withheld_because: Withheld { invalid: 1 },
    waiting: 1,
    unconfirmed: none,
  }

  groups = Feed.groups().map(group => (Int(group.min_age), Int(group.moves)))
  expect groups.sorted() == List.filled_by(count, at => (5 * at, 2))
  expect count_files_containing("Hemliga") == 0 and not result.stderr.contains("Hemliga")
}

test "the end of the input drains nothing, and old and new reports form groups together" {
  with_helpers(() => {
    expect on_folder.complete(line_for(1, 30) + line_for(2, 90)) == CommandResult {
      stdout: `{"received":2,"published":0,"withheld":0,"withheld_because":{"invalid":0,`
        + `"unknown_address":0,"lookup_failed":0,"no_company":0,"stopped":0},"waiting":2}`
        + "\n",
    }

    tally = on_folder.complete_well(line_for(3, 31))
    expect (tally.received, tally.published, tally.waiting) == (3, 2, 1)
    expect summaries() == ["2 aged 30-34 from Vaksala"]
  })
}

test "what happened a second before a kill or a power cut is kept" {
  with_helpers(() => {
    worker = on_folder.start()
    worker.type_text("nonsense\n" + lookalikes(2) + line_for(8, 90) + line_for(9, 30, "Atlantis"))
    wait(3s)
    if each(true, false) { worker.signal(:kill) } else { power_loss() }
    tally = Run { ..on_folder, resolver: "silent", publisher: "silent" }.complete_well()
    expect (tally.received, tally.published, tally.withheld, tally.waiting) == (5, 2, 2, 1)
  })
}

test "if saving fails, the worker says why, sends nothing and exits with no tally" {
  with_helpers(() => {
    fault = each<scenarios.DiskFault>(:full, :error)
    is_running = each(true, false)
    if not is_running { set_disk_fault(fault) }
    worker = on_folder.start()
    worker.type_text(lookalikes(2))
    wait(1s)
    if is_running { set_disk_fault(fault) }
    expect worker.wait_for_exit(5s) == 1 and worker.stdout() == ""
    expect worker.stderr().starts_with("moves: saving failed: ") and summaries() == []
  })
}

test "no group is sent while its save is slow" {
  with_helpers(() => {
    worker = on_folder.start()
    worker.type_text(lookalikes(2))
    wait(1s)
    set_disk_fault(:slow(5s))
    wait(5s)
    expect summaries() == []
    wait(10s)
    expect summaries().size == 1
  })
}

test "whatever fails, repeating the command publishes each report once" {
  set_time_limit(120s)
  with_helpers(() => {
    if each(false, true) { _ = repeated.complete_well(pairs(2).lines()[0]) }
    _ = simulate(() => repeated.complete(pairs(2)))
    if each(false, true) { power_loss() }
    expect_each_pair_once(2)
  })
}

test "a worker may be killed at any file operation, and lose power after the next one's kill" {
  set_time_limit(120s)
  with_helpers(() => {
    operation = each(1..=90)
    (_, killed) = sim.pause_at_file_operation(
      operation,
      1m,
      () => repeated.complete(pairs(2)),
      caller => sim.kill(caller),
    )
    if operation == 90 { expect killed is none }  // So no operation was left out.

    _ = repeated.start(pairs(2))
    wait(each(10ms, 2100ms))
    power_loss()
    expect_each_pair_once(2)
  })
}

test "however often a worker is stopped, repeating the command publishes each report once" (
  seed: u32,
) {
  set_time_limit(120s)
  with_helpers(() => {
    var rng = random.new(seed)
    input = pairs(5)
    for _ in 0..rng.between(1, 8) {
      publisher = ["feed", "forgetful", "silent"][rng.below(3)]
      worker = Run { ..repeated, publisher, grace: 3s }.start()
      worker.type_text(input[..min(rng.below(input.size * 2), input.size)])
      wait(100ms * rng.below(if rng.chance(0.1) { 400 } else { 50 }))
      match rng.below(3) {
        0 => power_loss()
        1 => worker.signal(:kill)
        else => worker.signal(:term)
      }

      wait(5s)
      expect not worker.stderr().contains("Hemliga")
      move_clock(1h * rng.between(-24, 24))
    }

    expect_each_pair_once(5)
  })
}

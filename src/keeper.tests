// These tests run workers one after another on a folder, on a simulated machine.
import codec
import io
import random
import sim
import server/scenarios {
  CommandResult, count_files_containing, main_host, move_clock, power_loss, read_file_bytes,
  set_disk_fault, wait, write_file,
}
import ./ledger { Tally, Withheld }
import ./report { Age }
import ./scenarios/helpers/runs {
  Run, in_memory, in_towns, towns_on_folder, repeated, no_limits, on_folder,
}
import ./scenarios/helpers/checks { counts_after, expect_refusal, skipped }
import ./scenarios/helpers/scene { FakeFeed, Feed, routes, summaries, tally_in, with_helpers }
import ./scenarios/helpers/lines {
  dalby, exact_line, kiruna, line_for, lookalikes, town_line, vaksala, withdrawal,
}

with scenarios, Feed = FakeFeed {}

test "the end of the input drains nothing, and old and new reports form groups together" {
  with_helpers(() => {
    expect on_folder.complete(line_for(1, 30) + line_for(2, 90)) == CommandResult {
      stdout: `{"received":2,"published":0,"withheld":0,"withheld_because":{"invalid":0,`
        + `"unknown_address":0,"lookup_failed":0,"no_company":0,"stopped":0},"waiting":2}`
        + "\n",
    }

    tally = on_folder.complete_well(line_for(3, 31))
    expect (tally.received, tally.published, tally.waiting) == (3, 2, 1)
    expect summaries() == ["2 aged 30-34 from Vaksala"]
  })
}

test "people and households are recognized across runs" {
  with_helpers(() => {
    _ = on_folder.complete_well(line_for(1, 30))
    again = each(exact_line(1, 30, "{vaksala} 9", dalby), exact_line(2, 30, "{vaksala} 1", dalby))
    expect on_folder.complete_well(again).waiting == 2 and summaries() == []
  })
}

test "after a signal, lookups finish and groups go out, and a half-read line isn't received" {
  with_helpers(() => {
    worker = Run { ..on_folder, resolvers: 1 }.start()
    worker.type_text(line_for(7, 52) + line_for(8, 57) + lookalikes(2) + `{"person":`)
    wait(500ms)
    worker.signal(each(:term, :int, :hup))
    expect worker.wait_for_exit(10s) == 0
    tally = tally_in(worker.stdout())
    expect (tally.received, tally.published, tally.withheld, tally.waiting) == (4, 2, 0, 2)
  })
}

test "a lookup that a stop cuts short starts again, and one that finished doesn't" {
  with_helpers(() => {
    worker = Run { ..on_folder, resolvers: 1, grace: 6s }.start()
    worker.type_text(line_for(1, 30) + line_for(2, 31) + line_for(3, 90))
    wait(100ms)
    worker.signal(:term)
    expect worker.wait_for_exit(3500ms) == 0 and tally_in(worker.stdout()).waiting == 3

    // Only the two that weren't resolved can fail.
    tally = tally_in(Run { ..on_folder, resolver: "silent" }.complete().stdout)
    expect tally.withheld_because == Withheld { lookup_failed: 2, no_company: 1 }
  })
}

test "a lookup that starts again has a new deadline, and doesn't prolong a later report's" {
  with_helpers(() => {
    worker = Run { ..on_folder, grace: 2s, resolver: "picky" }.start()
    worker.type_text(line_for(1, 90, "M/Atlantis") + line_for(1, 30))
    wait(5s)
    worker.signal(:term)
    expect worker.wait_for_exit(5s) == 0 and tally_in(worker.stdout()).waiting == 2

    wait(60s)
    next = on_folder.start()
    wait(70s)
    next.close_input()
    expect next.wait_for_exit(5s) == 0 and tally_in(next.stdout()).waiting == 1
    expect next.stderr() == "moves: 2 received, 0 published, 1 withheld\n"
  })
}

test "one address that the resolver always fails on doesn't hold up a nightly run" {
  with_helpers(() => {
    run = Run { ..on_folder, resolvers: 1, patience: 3s, resolver: "picky", deadline: 168h }
    input = "{line_for(1, 30)}\n{line_for(2, 30, "Atlantis")}{line_for(3, 90)}"
    worker = run.start(input)
    expect worker.wait_for_exit(8s) == 1
    expect worker.stderr() == "moves: line 3 is withheld: its lookup failed\n"
    tally = tally_in(worker.stdout())
    expect tally.withheld_because == Withheld { lookup_failed: 1 } and tally.waiting == 2
  })
}

test "however a lookup fails, it's given up at --patience or --deadline, and logged" {
  set_time_limit(120s)
  with_helpers(() => {
    resolver = each("silent", "garbled", "stuck", "crashing")
    (deadline, patience, limit) = each((168h, 25s, 25s), (7s, 25s, 7s), (7s, 7s, 7s))
    (base, name) = each((in_memory, "line 2"), (on_folder, "line 2"), (on_folder, "a kept report"))
    run = Run { ..base, resolver, deadline, patience }
    var input = "\n{line_for(1, 30)}"
    if name == "a kept report" {
      killed = run.start(replace(edit input, ""))
      wait(1s)
      killed.signal(:kill)
    }

    worker = run.start(input)
    expect worker.wait_for_exit(limit - 500ms) is none and worker.wait_for_exit(1s) == 1
    expect tally_in(worker.stdout()).withheld_because == Withheld { lookup_failed: 1 }
    expect worker.stderr().lines().filter(line => line.contains("withheld"))
      == ["moves: {name} is withheld: its lookup failed"[..]]
  })
}

test "a group that wasn't acknowledged is sent first, unchanged and under its old id" {
  with_helpers(() => {
    input = lookalikes(2) + line_for(7, 50) + line_for(8, 50) + line_for(9, 90)
    down = Run { ..on_folder, resolvers: 1, patience: 20s, publisher: "silent" }
    first = down.complete(input)
    tally = tally_in(first.stdout)
    expect first.exit_code == 1 and first.stdout.contains(`"waiting":3,"unconfirmed":`)
    expect tally.withheld == 0 and tally.unconfirmed?.moves == 2

    second = down.complete()
    expect second.exit_code == 1 and tally_in(second.stdout) == tally

    expect on_folder.complete_well(line_for(10, 90)).published == 6
    expect Feed.groups()[0] == tally.unconfirmed
  })
}

test "the exit code speaks for this run alone" {
  with_helpers(() => {
    expect on_folder.complete("nonsense\n").exit_code == 1
    expect on_folder.complete_well().withheld_because == Withheld { invalid: 1 }
    expect on_folder.complete("nonsense\n").exit_code == 1
  })
}

test "the time between runs counts, unless the clock went back" {
  with_helpers(() => {
    _ = on_folder.complete_well(line_for(1, 52) + line_for(2, 57))  // They look alike at 20 s.
    (shift, time_left) = each((0s, 18s), (10s, 8s), (-24h, 18s))
    move_clock(shift)
    _ = on_folder.start()
    wait(time_left - 500ms)
    expect summaries() == []
    wait(1s)
    expect summaries() == ["2 aged 50-59 from Uppsala"]
  })
}

test "what's overdue goes out at its sharpest level or is withheld, before a new report is read" {
  with_helpers(() => {
    _ = on_folder.complete_well(line_for(1, 90) + line_for(2, 52) + line_for(3, 57))
    wait(24h)
    tally = on_folder.complete_well(line_for(4, 90))
    expect summaries() == ["2 aged 50-59 from Uppsala"]
    expect tally.withheld_because == Withheld { no_company: 1 } and tally.waiting == 1
  })
}

test "a longer deadline saves what would have been overdue" {
  with_helpers(() => {
    _ = on_folder.complete_well(line_for(1, 52) + line_for(2, 57))
    wait(1h)
    expect Run { ..on_folder, deadline: 24h }.complete_well().waiting == 2
  })
}

test "a lower --max-waiting hurries the oldest at once" {
  with_helpers(() => {
    ages: List<Age> = [90, 52, 5, 57, 115]
    input = List.filled_by(ages.size, at => line_for(at, ages[at])).join("")
    expect Run { ..on_folder, resolvers: 5 }.complete_well(input).waiting == 5
    expect Run { ..on_folder, max_waiting: 2 }.complete_well().waiting == 1
    expect summaries() == ["2 aged 80-119 from C", "2 aged 50-59 from Uppsala"]
  })
}

test "a stopping worker acts on deadlines while a group is still unacknowledged" {
  with_helpers(() => {
    result = Run { ..on_folder, publisher: "silent" }.complete(lookalikes(2) + line_for(9, 90))
    expect tally_in(result.stdout).withheld_because == Withheld { no_company: 1 }
  })
}

test "what happened a second before a kill or a power cut is kept" {
  with_helpers(() => {
    worker = on_folder.start()
    worker.type_text("nonsense\n" + lookalikes(2) + line_for(8, 90) + line_for(9, 30, "Atlantis"))
    wait(3s)
    if each(true, false) { worker.signal(:kill) } else { power_loss() }
    tally = Run { ..on_folder, resolver: "silent", publisher: "silent" }.complete_well()
    expect (tally.received, tally.published, tally.withheld, tally.waiting) == (5, 2, 2, 1)
  })
}

test "if saving fails, the worker says why, sends nothing and exits with no tally" {
  with_helpers(() => {
    fault = each<scenarios.DiskFault>(:full, :error)
    is_running = each(true, false)
    if not is_running { set_disk_fault(fault) }
    worker = on_folder.start()
    worker.type_text(lookalikes(2))
    wait(1s)
    if is_running { set_disk_fault(fault) }
    expect worker.wait_for_exit(5s) == 1 and worker.stdout() == ""
    expect worker.stderr().starts_with("moves: saving failed: ") and summaries() == []
  })
}

test "no group is sent while its save is slow" {
  with_helpers(() => {
    worker = on_folder.start()
    worker.type_text(lookalikes(2))
    wait(1s)
    set_disk_fault(:slow(5s))
    wait(5s)
    expect summaries() == []
    wait(10s)
    expect summaries().size == 1
  })
}

test "an address leaves the folder within a minute of its report, and before the tally" {
  with_helpers(() => {
    worker = Run { ..on_folder, deadline: 1h }.start()
    worker.type_text(line_for(1, 30, "C/U/V/Hemliga") + line_for(2, 90, "C/U/V/Kvarvarande"))
    wait(each(5s, 29s, 31s, 5m))
    expect count_files_containing("Hemliga") > 0
    worker.type_text(line_for(3, 30, "C/U/V/Hemliga") + line_for(4, 30, "Hemliga"))
    wait(3s)
    match each("goes on", "ends", "is killed") {
      "goes on" => wait(58s)
      "ends" => {
        worker.close_input()
        expect worker.wait_for_exit(1s) == 0
      }
      else => {
        worker.signal(:kill)
        _ = Run { ..on_folder, deadline: 1h }.complete_well()
      }
    }

    expect count_files_containing("Hemliga") == 0 and count_files_containing("Kvarvarande") > 0
  })
}

test "a folder that another worker is using is refused, unless that one was killed" {
  with_helpers(() => {
    first = on_folder.start()
    first.type_text(line_for(1, 90))
    wait(5s)
    expect_refusal(on_folder, "another worker is using it")
    first.signal(:kill)
    expect on_folder.complete_well().waiting == 1
  })
}

test "of workers that start at once, one gets the folder" {
  with_helpers(() => {
    workers = List.filled_by(3, at => on_folder.start(line_for(at, 30)))
    expect workers.map(worker => worker.wait_for_exit(10s) else -1).sorted() == [0, 2, 2]
    expect on_folder.complete_well().received == 1
  })
}

test "a folder that isn't a worker's is refused" {
  with_helpers(() => {
    (path, reason) = each(
      ("held/letter.txt", "isn't a worker's"),
      ("held/.hidden", "isn't a worker's"),
      ("held/moves.state", "damaged"),
      ("held/moves.state/letter.txt", "folder"),
      ("held", "isn't a folder"),
    )
    write_file(path, "Not a worker's.\n")
    expect_refusal(on_folder, reason)
    expect on_folder.complete().stderr.lines().size == 1  // It gives no advice about modes.
  })
}

test "a damaged folder is refused, though its worker was killed" {
  with_helpers(() => {
    worker = on_folder.start()
    worker.type_text(lookalikes(3))
    wait(5s)
    worker.signal(each(:kill, :term))
    wait(1s)
    saved = read_file_bytes("held/moves.state") else panic("the worker saved it")
    kept = saved[..each(0, saved.size / 2, saved.size - 1)]
    write_file("held/moves.state", concat([kept, each("", "?".repeat(saved.size - kept.size))]))
    expect_refusal(on_folder, "damaged")
  })
}

test "--min-people may change only while no report is kept" {
  with_helpers(() => {
    // The report is left waiting, resolving, or in a group that's unconfirmed.
    (first, input) = each(
      (Run { ..on_folder, min_people: 3 }, lookalikes(2)),
      (Run { ..on_folder, grace: 1s, resolver: "silent", min_people: 3 }, lookalikes(2)),
      (Run { ..on_folder, grace: 1s, publisher: "silent", min_people: 3 }, lookalikes(3)),
    )
    worker = first.start(input)
    wait(5s)
    worker.signal(:term)
    wait(2s)
    expect_refusal(Run { ..on_folder, min_people: each(2, 4) }, "--min-people 3")

    expect Run { ..on_folder, min_people: 3 }.complete_well(lookalikes(3)[input.size..]).waiting
      == 0
    expect Run { ..on_folder, min_people: 4 }.complete_well(lookalikes(3)).waiting == 3
    expect_refusal(Run { ..on_folder, min_people: 3 }, "--min-people 4")
  })
}

test "a crowd has to fit in the room, whether the limits are given, remembered or the defaults" {
  with_helpers(() => {
    run = Run { ..no_limits, state: "held" }
    no_room = "--max-waiting is below --min-people"
    too_tight = each(Run { ..run, max_waiting: 4 }, Run { ..run, min_people: 10_001 })
    expect_refusal(too_tight, no_room)
    expect main_host().run_function(() => not io.exists("held"))

    _ = Run { ..run, min_people: 2 }.complete_well()
    _ = Run { ..run, max_waiting: 3 }.complete_well()
    expect_refusal(Run { ..run, min_people: 4 }, no_room)

    _ = Run { ..run, max_waiting: 20_000 }.complete_well()
    _ = Run { ..run, min_people: 20_000 }.complete_well()
    expect_refusal(Run { ..run, max_waiting: 19_999 }, no_room)
  })
}

test "a run's limits are remembered though it's killed, and apply to lookups too" {
  with_helpers(() => {
    _ = on_folder.complete_well()
    worker = Run { ..on_folder, deadline: 7s }.start()
    wait(1s)
    worker.signal(:kill)
    run = Run { ..no_limits, resolver: "silent", state: "held" }
    next = run.start(lookalikes(1))
    expect next.wait_for_exit(6500ms) is none and next.wait_for_exit(1s) == 1
  })
}

test "with --drain, the end of the input drains what earlier runs left too" {
  with_helpers(() => {
    _ = on_folder.complete_well(line_for(1, 52) + line_for(2, 90))
    tally = Run { ..on_folder, drain: true }.complete_well(line_for(3, 57).trim())
    expect summaries() == ["2 aged 50-59 from Uppsala"]
    expect tally.withheld_because == Withheld { no_company: 1 } and tally.waiting == 0
  })
}

test "with --drain, a signal still doesn't drain, even one that also ends the input" {
  with_helpers(() => {
    worker = Run { ..on_folder, drain: true }.start()
    worker.type_text(line_for(1, 52) + line_for(2, 57) + `{"person":`)
    wait(each(1s, 5s))
    if each(true, false) { worker.close_input() }
    wait(each(0s, 10ms))
    worker.signal(:int)
    expect worker.wait_for_exit(5s) == 0
    tally = tally_in(worker.stdout())
    expect tally.received == 2 and tally.waiting == 2 and summaries() == []
  })
}

test "with --drain, a worker that gives up on its publisher or its input doesn't drain" {
  with_helpers(() => {
    worker = Run { ..on_folder, drain: true, patience: 5s, publisher: "silent" }.start()
    worker.type_text(line_for(9, 90) + each(lookalikes(2), ""))
    wait(8s)
    if worker.exit_code() is none {
      Stdin.read.answer_next(:failed(:other))
      worker.type_text("\n")
    }

    expect worker.wait_for_exit(1s) == 1 and tally_in(worker.stdout()).waiting == 1
  })
}

test "--drain and --batch are refused without --state" {
  with_helpers(() => {
    (run, name) = each((Run { drain: true }, "--drain"), (Run { batch: "mon" }, "--batch"))
    expect_refusal(run, "{name} needs --state")
  })
}

test "a batch skips as many lines as were received, whatever they say, and not blank ones" {
  with_helpers(() => {
    _ = Run { ..on_folder, batch: "mon" }.complete("\n{line_for(1, 90)} \nnonsense")
    again = Run { ..on_folder, batch: "mon" }.complete("a\n\n\nb\n{line_for(2, 30)}")
    expect again.exit_code == 0 and again.stderr == skipped(2)
    expect tally_in(again.stdout).received == 3 and tally_in(again.stdout).waiting == 2

    shorter = Run { ..on_folder, batch: "mon" }.complete("a\n")
    expect shorter == CommandResult { stdout: again.stdout, stderr: skipped(1) }
    longer = Run { ..on_folder, batch: "mon" }.complete("a\nb\nc\n\nd\n")
    expect longer.stderr.starts_with(skipped(3) + "moves: line 5 is withheld")
  })
}

test "each batch has a count of its own, and without one every line is new" {
  with_helpers(() => {
    batches: List<Text?> = ["mon", none, "tue", none, "mon", "tue"]
    received =
      batches.map(batch => Run { ..on_folder, batch }.complete_well(lookalikes(2)).received)
    expect received == [2, 4, 6, 8, 8, 8]
  })
}

test "the next batch is refused until one that was cut short has been repeated" {
  with_helpers(() => {
    monday = line_for(1, 30) + line_for(2, 90) + withdrawal(3)
    tuesday = withdrawal(2) + line_for(3, 60)
    worker = Run { ..on_folder, batch: "mon" }.start()
    worker.type_text(line_for(1, 30))
    wait(3s)
    worker.signal(:term)
    expect worker.wait_for_exit(1s) == 0
    expect_refusal(Run { ..on_folder, batch: "tue" }, "--batch mon is unfinished")

    _ = Run { ..on_folder, batch: "mon" }.complete_well(monday)
    expect Run { ..on_folder, batch: "tue" }.complete(tuesday).stderr
      == "moves: line 1 withdrew 1\n"
  })
}

test "a run is refused just while another batch's latest run didn't reach the end of its input" (
  seed: u32,
) {
  set_time_limit(120s)
  with_helpers(() => {
    var rng = random.new(seed), unfinished: Text? = none
    batches: List<Text?> = ["mon", "tue", none]
    for _ in 0..8 {
      batch = batches[rng.below(3)]
      run = Run { ..on_folder, resolver: "towns", batch, drain: rng.below(2) == 1 }
      if unfinished is some(name) and batch != name {
        expect_refusal(run, "--batch {name} is unfinished")
        continue
      }

      // An input that ends may be empty, or shorter than what was received.
      worker = run.start()
      worker.type_text(withdrawal(1).repeat(rng.below(3)) + line_for(1, 30).repeat(rng.below(2)))
      has_ended = rng.chance(0.5)
      if has_ended { worker.close_input() }
      wait(1500ms)
      match rng.below(5) {
        0 => worker.signal(:term)
        1 => worker.signal(:kill)
        2 => power_loss()
        3 => if not has_ended {
          worker.close_input()  // Ctrl-C also ends the program that writes the input.
          worker.signal(:int)
        }
        else => if not has_ended {
          Stdin.read.answer_next(:failed(:other))
          worker.type_text("\n")
        }
      }

      wait(1s)
      expect worker.exit_code() != 2
      unfinished = if has_ended { none } else { batch }
    }
  })
}

test "whatever fails, no other batch gets in between a batch's lines" {
  set_time_limit(120s)
  with_helpers(() => {
    monday = line_for(1, 30) + "\n".repeat(5000) + line_for(2, 60) + line_for(3, 90)
    _ = simulate(() => Run { ..on_folder, batch: "mon", resolvers: 1 }.complete(monday))
    if each(false, true) { power_loss() }
    tuesday = Run { ..on_folder, batch: "tue" }.complete()
    if tuesday.exit_code == 2 {
      expect Run { ..on_folder, batch: "mon" }.complete_well(monday).received == 3
      _ = Run { ..on_folder, batch: "tue" }.complete_well()
    } else {
      expect tally_in(tuesday.stdout).received is 0 | 3
    }
  })
}

test "a batch is unfinished if its run gave up or failed to save, until empty input finishes it" {
  with_helpers(() => {
    _ = Run { ..on_folder, batch: "last night" }.complete_well()
    worker = Run { ..on_folder, batch: "last night", patience: 5s, publisher: "silent" }.start()
    worker.type_text(lookalikes(2))
    wait(1s)
    if each(true, false) { set_disk_fault(:error) }
    expect worker.wait_for_exit(10s) == 1
    set_disk_fault(:ok)

    other = each(on_folder, Run { ..on_folder, drain: true }, Run { ..on_folder, batch: "last" })
    expect_refusal(other, `"last night" is unfinished`)
    _ = Run { ..on_folder, batch: "last night" }.complete_well()
    expect Run { ..on_folder, batch: "tue" }.complete_well().published == 2
  })
}

test "a batch is finished once its input has ended, though its lookups were cut short" {
  with_helpers(() => {
    run = Run { ..on_folder, batch: "mon", grace: 1s, resolver: "silent" }
    worker = run.start(lookalikes(2))
    wait(1s)
    worker.signal(each(:term, :kill))
    wait(1s)
    expect Run { ..on_folder, batch: "tue" }.complete_well().published == 2
  })
}

test "an empty or blank name for a batch is refused" {
  with_helpers(() => {
    if each(true, false) { _ = on_folder.complete_well(line_for(9, 90)) }
    expect_refusal(Run { ..on_folder, batch: each("", " ", "\t \u{b}", "\u{a0}") }, "blank")
  })
}

test "wherever a signal stops the input, repeating the command receives the rest" {
  set_time_limit(120s)
  with_helpers(() => {
    input = "{line_for(1, 30)}\n{line_for(2, 31)}"
    worker = Run { ..on_folder, batch: "mon" }.start()
    worker.type_text(input[..each(0..=input.size)])
    wait(1s)
    worker.signal(:term)
    expect worker.wait_for_exit(5s) == 0
    tally = Run { ..on_folder, batch: "mon" }.complete_well(input)
    expect tally.received == 2 and tally.published == 2 and Feed.deliveries() == 1
  })
}

fn pairs(count: Size) -> Text {
  List.filled_by(count * 2, at => line_for(at, 5 * (at % count), "C/U/V/Hemliga")).join("")
    + "nonsense\n"
    + line_for(99, 130)
}

// Repeats the command, which has to leave each pair in the feed once, and none in the folder.
fn expect_each_pair_once(count: Size) {
  result = repeated.complete(pairs(count))
  expect tally_in(result.stdout) == Tally {
    received: count * 2 + 2,
    published: count * 2,
    withheld: 1,
    withheld_because: Withheld { invalid: 1 },
    waiting: 1,
    unconfirmed: none,
  }

  groups = Feed.groups().map(group => (Int(group.min_age), Int(group.moves)))
  expect groups.sorted() == List.filled_by(count, at => (5 * at, 2))
  expect count_files_containing("Hemliga") == 0 and not result.stderr.contains("Hemliga")
}

test "whatever fails, repeating the command publishes each report once" {
  set_time_limit(120s)
  with_helpers(() => {
    if each(false, true) { _ = repeated.complete_well(pairs(2).lines()[0]) }
    _ = simulate(() => repeated.complete(pairs(2)))
    if each(false, true) { power_loss() }
    expect_each_pair_once(2)
  })
}

test "a worker may be killed at any file operation, and lose power after the next one's kill" {
  set_time_limit(120s)
  with_helpers(() => {
    operation = each(1..=90)
    (_, killed) = sim.pause_at_file_operation(
      operation,
      1m,
      () => repeated.complete(pairs(2)),
      caller => sim.kill(caller),
    )
    if operation == 90 { expect killed is none }  // So no operation was left out.

    _ = repeated.start(pairs(2))
    wait(each(10ms, 2100ms))
    power_loss()
    expect_each_pair_once(2)
  })
}

test "however often a worker is stopped, repeating the command publishes each report once" (
  seed: u32,
) {
  set_time_limit(120s)
  with_helpers(() => {
    var rng = random.new(seed)
    input = pairs(5)
    for _ in 0..rng.between(1, 8) {
      publisher = ["feed", "forgetful", "silent"][rng.below(3)]
      worker = Run { ..repeated, publisher, grace: 3s }.start()
      worker.type_text(input[..min(rng.below(input.size * 2), input.size)])
      wait(100ms * rng.below(if rng.chance(0.1) { 400 } else { 50 }))
      match rng.below(3) {
        0 => power_loss()
        1 => worker.signal(:kill)
        else => worker.signal(:term)
      }

      wait(5s)
      expect not worker.stderr().contains("Hemliga")
      move_clock(1h * rng.between(-24, 24))
    }

    expect_each_pair_once(5)
  })
}

test "a week of nights: a batch that grows, another, and a drain" {
  with_helpers(() => {
    monday = "{town_line(1, 30)}\n{town_line(2, 31)}not a report\n{town_line(3, 32)}"
    expect counts_after(Run { ..towns_on_folder, batch: "mon" }, monday) == (1, [4, 0, 1, 0, 3])
    longer = monday + town_line(4, 33, house: 1)
    expect counts_after(Run { ..towns_on_folder, batch: "mon" }, longer) == (0, [5, 0, 1, 0, 4])

    tuesday = town_line(5, 34) + town_line(6, 30) + town_line(7, 70, kiruna)
    expect counts_after(Run { ..towns_on_folder, batch: "tue", min_people: 3 }, tuesday) == (2, [])
    expect counts_after(Run { ..towns_on_folder, batch: "tue" }, tuesday) == (0, [8, 6, 1, 0, 1])

    last = town_line(8, 41, kiruna)
      + town_line(9, 50, kiruna)
      + town_line(10, 60, kiruna)
      + town_line(11, 79, kiruna)
      + exact_line(12, 20, "Storgatan 12, 247 00 Lund", "Skolgatan 12, 754 00 Uppsala")
    expect counts_after(Run { ..towns_on_folder, drain: true }, last) == (0, [13, 11, 1, 1, 0])
    expect routes() == [
      "6 people, 6 moves, 30-34, Uppsala län/Uppsala/Vaksala to Skåne län/Lund/Dalby",
      "5 people, 5 moves, 40-79, Norrbottens län to Skåne län",
    ]
  })
}

test "an address that crashes the resolver costs only its own report" {
  with_helpers(() => {
    input = "{town_line(1, 30)}\n{town_line(2, 31, "621 00 Visby")}{town_line(3, 32)}"
    worker = Run { ..towns_on_folder, deadline: 168h, patience: 2s }.start(input)
    expect worker.wait_for_exit(3s) == 1 and tally_in(worker.stdout()).waiting == 2
    expect worker.stderr().ends_with("moves: line 3 is withheld: its lookup failed\n")
  })
}

test "a shorter deadline applies at once to everything that waits" {
  with_helpers(() => {
    ages: List<Age> = [30, 33, 35, 37, 39]
    input = List.filled_by(5, at => town_line(at + 1, ages[at])).join("") + town_line(6, 70, kiruna)
    expect counts_after(towns_on_folder, input) == (0, [6, 0, 0, 0, 6])
    expect counts_after(Run { ..towns_on_folder, deadline: 1ms }, "") == (0, [6, 5, 0, 1, 0])
    expect routes() == ["5 people, 5 moves, 30-39, Uppsala län/Uppsala to Skåne län/Lund"]
  })
}

test "a run that leaves out the nightly options keeps the reports waiting" {
  with_helpers(() => {
    input = List.filled_by(5, at => town_line(at, 20 * at)).join("")
    expect counts_after(Run { ..towns_on_folder, deadline: 168h }, input) == (0, [5, 0, 0, 0, 5])
    wait(1m)
    by_hand = Run { ..no_limits, resolver: "towns", state: "held" }.complete_well(withdrawal(1))
    expect routes() == [] and by_hand.waiting == 4
  })
}

test "--min-people and --max-waiting are as in the last run, if they're left out" {
  with_helpers(() => {
    input = town_line(1, 30) + town_line(2, 37)
    expect counts_after(Run { ..towns_on_folder, min_people: 2, max_waiting: 2 }, input)
      == (0, [2, 0, 0, 0, 2])
    expect counts_after(Run { ..towns_on_folder, deadline: none }, town_line(3, 70, kiruna))
      == (0, [3, 2, 0, 0, 1])
    expect routes() == ["2 people, 2 moves, 30-39, Uppsala län/Uppsala to Skåne län/Lund"]
  })
}

fn sometimes<T: Plain>(edit rng: random.Rng, choices: [T]) -> T? {
  if rng.chance(0.4) { choices[rng.below(choices.size)] } else { none }
}

// One folder is told every limit each night, and the other only some.
test "leaving a limit out is the same as giving it as in the last run that wasn't refused" (
  seed: u32,
) {
  set_time_limit(120s)
  with_helpers(() => {
    var rng = random.new(seed)
    var in_force = Run { ..in_towns, min_people: 5, deadline: 1m, max_waiting: 10_000 }
    for day in 0..6 {
      brief = Run {
        ..in_towns,
        min_people: sometimes(edit rng, [2, 3, 5]),
        deadline: sometimes(edit rng, [1m, 8m, 168h]),
        max_waiting: sometimes(edit rng, [2, 4, 10_000]),
        drain: rng.chance(0.2),
        state: "brief",
      }

      full = Run {
        ..brief,
        min_people: brief.min_people else in_force.min_people,
        deadline: brief.deadline else in_force.deadline,
        max_waiting: brief.max_waiting else in_force.max_waiting,
        state: "full",
      }

      input = List.filled_by(rng.below(5), at => town_line(day * 5 + at, rng.below(131))).join("")
      results = [full, brief].map(run => {
        earlier = routes().size
        result = run.complete(input)
        (result.exit_code, result.stdout, copy routes()[earlier..])
      })

      expect results[1] == results[0]
      if results[0].0 == 0 { in_force = full }
      wait(100s * rng.below(3))
    }
  })
}

// The last release without withdrawals left this, after two runs and a kill. People 1 and 2 (aged
// 30) are in a group that was sent. 3 and 4 (50) are in one that wasn't, from late in the first
// run, and 6 and 7 (70) in another. 5 (90) is waiting, 8 (10) is resolving, and a line was invalid.
const old_folder = """
  bW92ZXMgc3RhdGUgMQo4AgAAAAAAAB3CD5IMWHRjJgEAAAAAAAD1KUKA016lWIoxFA4dwTukbvd4GJ02wfjFRtJy6IIr
  CKqNHqbLUoufZAYYMGAAheE+sUKsncCoObYBAAAAAAKiAkR88n/ALbGiBFAtMENh1iD9hDBDF2HdZWHWQ0MvMQEYHkND
  L2JhQUNhQUMZywGEMEMXYd1lYdZDQy8yAhgeQ0MvYmFBQ2FBQxl3CcAtsaIEUC0wQ2HWIP2EMEMXYd1lYdZDQy8zAxgy
  Q0MvYmFBQ2FBQxr4xy2EMEMXYd1lYdZDQy80BBgyQ0MvYmFBQ2FBQxrgyC1iQ21vbgZDdHVlWCRlNjI4NWE2Ny02M2Zj
  LTRjMmUtYjVkNC04OGE4ZTc2Y2FkNmRiBYRQLTBDYdYg/YQwQxdh3WVh1kNDLzUFGFpDQy9iYUFDYUFDOqTuMD8AAAAA
  AAAAU1/QOyCLSZyCMRRj7IIrCKqNHgvPUoufZAYZlQNhwc66WCRlNjI4NWE2Ny02M2ZjLTRjMmUtYjVkNC04OGE4ZTc2
  Y2FkNmSFAAAAAAAAABv9+6PdxU14gjEUY+yCKwiqjR6w4VWLn2QGGjoWA2bCug0GhDBDF2HdZWHWQ0MvNgYYRkNDL2LC
  ug0HhDBDF2HdZWHWQ0MvNwcYRkNDL2LCug0IhDBDF2HdZWHWR0Mvc2xvdzgICkNDL2LEkLIGYUFDYUFDGQAExJCyB2FB
  Q2FBQxkyC8IPhMAtsUIGBw==
  """

fn write_old_folder() {
  write_file("held/moves.state", codec.from_base64(old_folder) else panic("it's base64"))
}

// Nothing comes due, whatever the date.
const timeless = Run { ..on_folder, deadline: 1000000h }

test "a folder from before withdrawals goes on as it would have" {
  with_helpers(() => {
    write_old_folder()
    expect Run { ..timeless, batch: "tue" }.complete(lookalikes(3)) == CommandResult {
      stdout: `{"received":9,"published":6,"withheld":1,"withheld_because":{"invalid":1,`
        + `"unknown_address":0,"lookup_failed":0,"no_company":0,"stopped":0},"waiting":2}`
        + "\n",
      stderr: skipped(3),
    }

    expect summaries() == ["2 aged 30-34 from C", "2 aged 50-54 from C", "2 aged 70-74 from C"]
    expect Feed.groups()[0].id == "e6285a67-63fc-4c2e-b5d4-88a8e76cad6d"
    expect Run { ..timeless, drain: true }.complete_well().published == 8
  })
}

test "reports in a folder from before withdrawals can be withdrawn, unless they were sent" {
  with_helpers(() => {
    write_old_folder()
    input = List.filled_by(4, at => withdrawal([1, 3, 5, 8][at])).join("")
    result = Run { ..timeless, drain: true, publisher: "forgetful" }.complete(input)
    expect result.stderr.lines()
        .filter(line => line.contains("withdrew"))
        .map(line => line.last_bytes(1))
      == ["0", "1", "1", "1"]
    tally = tally_in(result.stdout)
    expect tally.withheld_because == Withheld { invalid: 1, no_company: 1, withdrawn: 3 }
    expect tally.waiting == 0 and summaries() == ["2 aged 30-34 from C", "2 aged 70-74 from C"]
  })
}

test "an older folder's batches count as finished, and it only remembers --min-people" {
  with_helpers(() => {
    write_old_folder()
    worker = Run { ..no_limits, resolver: "silent", state: "held", batch: "wed" }.start()
    worker.close_input()

    // The lookup that it left gets the default deadline.
    expect worker.wait_for_exit(59s) is none and worker.wait_for_exit(2s) == 1
    expect Feed.groups().size == 3
  })
}

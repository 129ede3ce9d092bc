// When the top of the input ends, and what waits for that.
import random
import server/scenarios { move_clock, wait }
import ../desk
import ../report { Age }
import ./helpers/checks { tally_line }
import ./helpers/lines {
  dalby, exact_line, kiruna, line_for, lookalikes, town_line, vaksala, withdrawal,
}
import ./helpers/runs { Run, no_limits, on_folder, stall_with, towns_on_folder }
import ./helpers/scene { FakeFeed, Feed, routes, summaries, tally_in, with_helpers }

with scenarios, Feed = FakeFeed {}

// Leaves the reports of people 1 and 2 in the folder, overdue.
fn leave_overdue_pair() {
  _ = on_folder.complete(line_for(1, 52) + line_for(2, 57))
  move_clock(1h)
}

test "the top ends at a new report, at the input's end, or after a second of waiting in all" {
  with_helpers(() => {
    leave_overdue_pair()
    worker = on_folder.start()
    for _ in 0..3 {
      wait(200ms)
      worker.type_text(withdrawal(9) + "\nnonsense\n")
    }

    wait(100ms)
    expect summaries() == []
    match each("report", "end", "time") {
      "report" => worker.type_text(line_for(9, 90))
      "end" => worker.close_input()
      else => {
        wait(250ms)
        worker.type_text(`{"withdraw":`)
        expect summaries() == []
      }
    }

    wait(200ms)
    expect summaries() == ["2 aged 50-59 from Uppsala"]
  })
}

test "a withdrawal is at the top even with no line ending, but not after a new report" {
  with_helpers(() => {
    leave_overdue_pair()
    (earlier, withdrawn) = each(("", 1), (line_for(9, 90), 0))
    result = on_folder.complete(earlier + withdrawal(1).trim())
    expect result.stderr.ends_with("withdrew {withdrawn}\n")
  })
}

test "a line that's half read when the top's time is up is still read whole" {
  with_helpers(() => {
    worker = on_folder.start()
    worker.type_text(withdrawal(1)[..5])
    wait(2s)
    worker.type_text(withdrawal(1)[5..])
    wait(1s)
    expect worker.stderr() == "moves: line 1 withdrew 0\n"
  })
}

test "a run that's stopped at the top leaves the reports for the withdrawals that it didn't read" {
  with_helpers(() => {
    leave_overdue_pair()
    run = Run { ..on_folder, batch: "tue" }
    worker = run.start()
    worker.type_text(withdrawal(9))
    wait(500ms)
    match each("signal", "signal and end", "failed read") {
      "signal" => worker.signal(:term)
      "signal and end" => {
        worker.close_input()
        wait(10ms)
        worker.signal(:int)
      }
      else => {
        Stdin.read.answer_next(:failed(:other))
        worker.type_text("\n")
      }
    }

    expect worker.wait_for_exit(200ms) is not none and tally_in(worker.stdout()).waiting == 2
    expect run.complete(withdrawal(9) + withdrawal(1)).stdout == tally_line(
      received: 2,
      published: 0,
      withdrawn: 1,
      withdrawals: 2,
      no_company: 1,
      waiting: 0,
    )
  })
}

test "at the top, an unconfirmed group is sent again at once, and the one behind it waits" {
  with_helpers(() => {
    stall_with(line_for(7, 50) + line_for(8, 50))
    worker = on_folder.start()
    wait(800ms)
    expect summaries() == ["2 aged 30-34 from Vaksala"]
    if each(true, false) {
      worker.signal(:term)
      expect worker.wait_for_exit(100ms) == 0 and tally_in(worker.stdout()).waiting == 2
    } else {
      wait(400ms)
      expect summaries().size == 2
    }
  })
}

test "the top is read however many groups an earlier run left" {
  set_time_limit(120s)
  with_helpers(() => {
    stalled = Run { ..on_folder, patience: 2m, publisher: "silent" }
    earlier = tally_in(stalled.complete(lookalikes(300)).stdout)
    expect (earlier.waiting else 0) >= desk.max_backlog * 2
    result = stalled.complete(List.filled_by(300, at => withdrawal(at)).join(""))
    later = tally_in(result.stdout)
    expect later.waiting == 0 and later.withheld_because.withdrawn == earlier.waiting
  })
}

test "withdrawals at the top of the input act before what has come due" {
  with_helpers(() => {
    ages: List<Age> = [30, 31, 33, 35, 37, 39]
    monday =
      List.filled_by(6, at => town_line(at + 1, ages[at])).join("") + town_line(7, 70, kiruna)
    expect Run { ..towns_on_folder, batch: "mon" }.complete_well(monday).waiting == 7

    tuesday = "{withdrawal(1)}\nnot a report\n{withdrawal(7)}"
    result = Run { ..towns_on_folder, deadline: 1ms, batch: "tue" }.complete(tuesday)
    expect result.exit_code == 1
      and result.stdout == tally_line(
        received: 8,
        published: 5,
        withdrawn: 2,
        withdrawals: 2,
        invalid: 1,
        waiting: 0,
      )
    expect routes() == ["5 people, 5 moves, 30-39, Uppsala län/Uppsala to Skåne län/Lund"]

    // The deadline of 1 ms is remembered, and ends a lookup long before --patience.
    broken = Run { ..no_limits, resolver: "crashing", state: "held", batch: "wed" }
    wednesday = broken.start(town_line(8, 40))
    expect wednesday.wait_for_exit(1s) == 1 and tally_in(wednesday.stdout()).withheld == 4
    expect wednesday.stderr().contains("moves: line 1 is withheld: its lookup failed")
  })
}

test "no canceled move is published, though more crowds have come due than the backlog holds" {
  set_time_limit(120s)
  with_helpers(() => {
    pairs = List.filled_by(220, at => line_for(at, 50 + 5 * (at % 2), "County {at / 2}/U/V/S"))
    run = Run { ..on_folder, resolvers: 50, deadline: 168h }
    expect tally_in(run.complete(pairs.join("")).stdout).waiting == 220
    move_clock(48h)
    result = run.complete(List.filled_by(110, at => withdrawal(2 * at)).join(""))
    expect Feed.groups().size == 0
    expect result.stdout
      == tally_line(received: 220, published: 0, withdrawn: 110, withdrawals: 110, waiting: 110)
  })
}

// The first run withholds nothing and only sends people 0 and 1. It leaves everyone else's reports
// waiting, in groups or in their lookups, so the answers don't depend on how groups are chosen.
test "a withdrawal at the top takes back every report that no earlier run sent or withheld" (
  seed: u32,
) {
  set_time_limit(120s)
  with_helpers(() => {
    var rng = random.new(seed), open = List.filled(8, 0), earlier = ""
    first = Run {
      ..on_folder,
      batch: "mon",
      resolvers: 20,
      resolver: "picky",
      publisher: "silent",
      deadline: 1h,
    }.start()

    first.type_text(lookalikes(2))
    wait(3s)
    for house in 0..rng.below(16) {
      person = rng.between(2, 7)
      origin = if rng.chance(0.2) { "Atlantis" } else { "{vaksala} {house}" }
      earlier += exact_line(person, rng.between(40, 69), origin, dalby)
      open[person] += 1
    }

    first.type_text(earlier)
    wait(3s)
    first.signal(:kill)
    move_clock(20m * rng.below(5))

    again = Run { ..no_limits, resolver: "towns", state: "held", batch: "mon" }
    choices = [again, Run { ..again, max_waiting: 2 }, Run { ..again, deadline: 1ms }]
    next = choices[rng.below(3)].start()
    next.type_text(lookalikes(2) + earlier)
    var line_number = 2 + earlier.lines().size, receipts = List<Text>()
    for _ in 0..rng.below(8) {
      (person, filler) = (rng.below(8), ["", "\n", "nonsense\n"][rng.below(3)])
      wait(1ms * rng.below(120))
      next.type_text(filler + withdrawal(person))
      line_number += filler.count("\n") + 1
      receipts.push("moves: line {line_number} withdrew {replace(edit open[person], 0)}")
    }

    next.type_text(["", line_for(2, 50)][rng.below(2)])
    wait(1s * rng.below(3))
    next.close_input()
    expect next.wait_for_exit(5s) is not none
    expect next.stderr().lines().filter(line => line.contains("withdrew")).map(line => copy line)
      == receipts
  })
}

// What comes due and when, within a run and between runs.
import server/scenarios { move_clock, wait }
import ../report { Age }
import ../tally { Withheld }
import ./helpers/checks { counts_after }
import ./helpers/lines { kiruna, line_for, lookalikes, town_line }
import ./helpers/runs { Run, in_memory, on_folder, towns_on_folder }
import ./helpers/scene { FakeFeed, Feed, routes, summaries, tally_in, with_helpers }

with scenarios, Feed = FakeFeed {}

test "while the input is quiet, reports blur on time, and are withheld at their deadline" {
  with_helpers(() => {
    worker = in_memory.start()
    worker.type_text(line_for(1, 52) + line_for(2, 57) + line_for(3, 90))
    wait(19s)
    expect summaries() == []
    wait(2s)
    expect summaries() == ["2 aged 50-59 from Uppsala"]

    wait(100s)
    expect worker.stderr().lines() == [
      "moves: 3 received, 2 published, 0 withheld",
      "moves: 3 received, 2 published, 1 withheld",
    ]
    worker.type_text(line_for(4, 90))
    worker.close_input()
    expect worker.wait_for_exit(5s) == 0
    expect tally_in(worker.stdout()).withheld_because == Withheld { no_company: 2 }
  })
}

test "the time between runs counts, unless the clock went back" {
  with_helpers(() => {
    _ = on_folder.complete_well(line_for(1, 52) + line_for(2, 57))  // They look alike at 20 s.
    (shift, time_left) = each((0s, 18s), (10s, 8s), (-24h, 18s))
    move_clock(shift)
    _ = on_folder.start()
    wait(time_left - 500ms)
    expect summaries() == []
    wait(1s)
    expect summaries() == ["2 aged 50-59 from Uppsala"]
  })
}

test "what's overdue goes out at its sharpest level or is withheld, before a new report is read" {
  with_helpers(() => {
    _ = on_folder.complete_well(line_for(1, 90) + line_for(2, 52) + line_for(3, 57))
    wait(24h)
    tally = on_folder.complete_well(line_for(4, 90))
    expect summaries() == ["2 aged 50-59 from Uppsala"]
    expect tally.withheld_because == Withheld { no_company: 1 } and tally.waiting == 1
  })
}

test "a longer deadline saves what would have been overdue" {
  with_helpers(() => {
    _ = on_folder.complete_well(line_for(1, 52) + line_for(2, 57))
    wait(1h)
    expect Run { ..on_folder, deadline: 24h }.complete_well().waiting == 2
  })
}

test "a shorter deadline applies at once to everything that waits" {
  with_helpers(() => {
    ages: List<Age> = [30, 33, 35, 37, 39]
    input = List.filled_by(5, at => town_line(at + 1, ages[at])).join("") + town_line(6, 70, kiruna)
    expect counts_after(towns_on_folder, input) == (0, [6, 0, 0, 0, 6])
    expect counts_after(Run { ..towns_on_folder, deadline: 1ms }, "") == (0, [6, 5, 0, 1, 0])
    expect routes() == ["5 people, 5 moves, 30-39, Uppsala län/Uppsala to Skåne län/Lund"]
  })
}

test "a stopping worker acts on deadlines while a group is still unacknowledged" {
  with_helpers(() => {
    result = Run { ..on_folder, publisher: "silent" }.complete(lookalikes(2) + line_for(9, 90))
    expect tally_in(result.stdout).withheld_because == Withheld { no_company: 1 }
  })
}

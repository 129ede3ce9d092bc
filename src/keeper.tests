// These tests run workers one after another on a folder, on a simulated machine.
import server/scenarios { count_files_containing, wait }
import ./ledger { Withheld }
import ./scenarios/helpers/runs { Run, on_folder }
import ./scenarios/helpers/scene { FakeFeed, Feed, summaries, tally_in, with_helpers }
import ./scenarios/helpers/lines { dalby, exact_line, line_for, lookalikes, vaksala }

with scenarios, Feed = FakeFeed {}

test "people and households are recognized across runs" {
  with_helpers(() => {
    _ = on_folder.complete_well(line_for(1, 30))
    again = each(exact_line(1, 30, "{vaksala} 9", dalby), exact_line(2, 30, "{vaksala} 1", dalby))
    expect on_folder.complete_well(again).waiting == 2 and summaries() == []
  })
}

test "a group that wasn't acknowledged is sent first, unchanged and under its old id" {
  with_helpers(() => {
    input = lookalikes(2) + line_for(7, 50) + line_for(8, 50) + line_for(9, 90)
    down = Run { ..on_folder, resolvers: 1, patience: 20s, publisher: "silent" }
    first = down.complete(input)
    tally = tally_in(first.stdout)
    expect first.exit_code == 1 and first.stdout.contains(`"waiting":3,"unconfirmed":`)
    expect tally.withheld == 0 and tally.unconfirmed?.moves == 2

    second = down.complete()
    expect second.exit_code == 1 and tally_in(second.stdout) == tally

    expect on_folder.complete_well(line_for(10, 90)).published == 6
    expect Feed.groups()[0] == tally.unconfirmed
  })
}

test "the exit code speaks for this run alone" {
  with_helpers(() => {
    expect on_folder.complete("nonsense\n").exit_code == 1
    expect on_folder.complete_well().withheld_because == Withheld { invalid: 1 }
    expect on_folder.complete("nonsense\n").exit_code == 1
  })
}

test "an address leaves the folder within a minute of its report, and before the tally" {
  with_helpers(() => {
    worker = Run { ..on_folder, deadline: 1h }.start()
    worker.type_text(line_for(1, 30, "C/U/V/Hemliga") + line_for(2, 90, "C/U/V/Kvarvarande"))
    wait(each(5s, 29s, 31s, 5m))
    expect count_files_containing("Hemliga") > 0
    worker.type_text(line_for(3, 30, "C/U/V/Hemliga") + line_for(4, 30, "Hemliga"))
    wait(3s)
    match each("goes on", "ends", "is killed") {
      "goes on" => wait(58s)
      "ends" => {
        worker.close_input()
        expect worker.wait_for_exit(1s) == 0
      }
      else => {
        worker.signal(:kill)
        _ = Run { ..on_folder, deadline: 1h }.complete_well()
      }
    }

    expect count_files_containing("Hemliga") == 0 and count_files_containing("Kvarvarande") > 0
  })
}

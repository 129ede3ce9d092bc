// Nobody's number or address gets into the feed or the log, or stays in the folder.
import server/scenarios { count_files_containing, wait }
import ../group { Release }
import ../tally { Withheld }
import ./helpers/lines { line_for, lookalikes }
import ./helpers/runs { Run, in_memory, on_folder }
import ./helpers/scene { FakeFeed, Feed, tally_in, with_helpers }

with scenarios, Feed = FakeFeed {}

test "a bad line is counted, and logged without its contents" {
  with_helpers(() => {
    bad_line = each(
      `{"person":19850101,"age":985,"origin":"Hemliga","destination":"Hemliga"}`,
      `{"person":"Hemliga","age":3,"origin":"a","destination":"b"}`,
      `{"person":-19850101,"age":3,"origin":"a","destination":"b"}`,
      `{"Hemliga":[19850101`,
      `{"19850101":{"Hemliga":tru}}`,
      `{"person":19850101,"person":19850101,"age":3,"origin":"a","destination":"b"}`,
      `{"person":1,"age":3,"origin":{"Hemliga":19850101},"destination":"b"}`,
      "Hemliga 19850101",
      `{"withdraw":-19850101}`,
      `{"withdraw":"19850101 Hemliga"}`,
      `{"withdraw":19850101,"withdraw":19850101}`,
    )
    result = in_memory.complete("{bad_line}\n{lookalikes(2)}")
    expect result.exit_code == 1 and result.stderr.starts_with("moves: line 1 is withheld")
    expect not result.stderr.contains("Hemliga") and not result.stderr.contains("985")
    expect tally_in(result.stdout).withheld_because == Withheld { invalid: 1 }
    expect Feed.groups().size == 1
  })
}

test "a resolver's crash doesn't put the address in the log" {
  with_helpers(() => {
    result = Run { resolver: "crashing" }.complete(lookalikes(1))
    expect result.stderr.contains("resolver failed") and not result.stderr.contains("Storgatan")
  })
}

test "the publisher's own errors are in the log, since it only sees what's public" {
  with_helpers(() => {
    result = Run { publisher: "crashing" }.complete(lookalikes(2))
    expect result.stderr.starts_with("KeyError")
  })
}

test "whoever moved, and from whichever street, the feed, the tally and the log are the same" {
  with_helpers(() => {
    verbosity = each("", "verbose-")
    resolver = verbosity + each("atlas", "stuck", "silent", "garbled", "crashing")
    publisher = each("feed", "forgetful")
    runs = [(19850101, "Hemliga"), (20020202, "Annorst")].map(((person, street)) => {
      earlier = Feed.groups().size
      origin = "C/Uppsala/Vaksala/{street}"
      input = line_for(person, 30, origin)
        + line_for(person + 1, 31, origin)
        + line_for(person + 2, 90, origin)
        + line_for(person + 3, 30, street)
      result = Run { resolvers: 1, resolver, publisher }.complete(input)
      (result, Feed.groups()[earlier..].map(group => Release { ..group, id: "" }))
    })

    expect runs[0] == runs[1] and tally_in(runs[0].0.stdout).received == 4
  })
}

test "an address leaves the folder within a minute of its report, and before the tally" {
  with_helpers(() => {
    worker = Run { ..on_folder, deadline: 1h }.start()
    worker.type_text(line_for(1, 30, "C/U/V/Hemliga") + line_for(2, 90, "C/U/V/Kvarvarande"))
    wait(each(5s, 29s, 31s, 5m))
    expect count_files_containing("Hemliga") > 0
    worker.type_text(line_for(3, 30, "C/U/V/Hemliga") + line_for(4, 30, "Hemliga"))
    wait(3s)
    match each("goes on", "ends", "is killed") {
      "goes on" => wait(58s)
      "ends" => {
        worker.close_input()
        expect worker.wait_for_exit(1s) == 0
      }
      else => {
        worker.signal(:kill)
        _ = Run { ..on_folder, deadline: 1h }.complete_well()
      }
    }

    expect count_files_containing("Hemliga") == 0 and count_files_containing("Kvarvarande") > 0
  })
}

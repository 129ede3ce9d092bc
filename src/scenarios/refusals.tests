// The options and the folders that a run refuses. batches.tests has the unfinished batch.
import io
import server/scenarios { main_host, read_file_bytes, wait, write_file }
import ./helpers/checks { expect_refusal }
import ./helpers/lines { line_for, lookalikes }
import ./helpers/runs { Run, no_limits, on_folder }
import ./helpers/scene { FakeFeed, Feed, with_helpers }

with scenarios, Feed = FakeFeed {}

test "options that would defeat the purpose are refused" {
  with_helpers(() => {
    run = each(
      Run { ..no_limits, min_people: 1 },
      Run { ..no_limits, max_waiting: 4 },
      Run { ..no_limits, resolvers: 0 },
      Run { ..no_limits, resolvers: 999999 },
      Run { ..no_limits, deadline: 0s },
    )
    expect run.complete().exit_code == 2
  })
}

test "--drain and --batch are refused without --state" {
  with_helpers(() => {
    (run, name) = each((Run { drain: true }, "--drain"), (Run { batch: "mon" }, "--batch"))
    expect_refusal(run, "{name} needs --state")
  })
}

test "an empty or blank name for a batch is refused" {
  with_helpers(() => {
    if each(true, false) { _ = on_folder.complete_well(line_for(9, 90)) }
    expect_refusal(Run { ..on_folder, batch: each("", " ", "\t \u{b}", "\u{a0}") }, "blank")
  })
}

test "a crowd has to fit in the room, whether the limits are given, remembered or the defaults" {
  with_helpers(() => {
    run = Run { ..no_limits, state: "held" }
    no_room = "--max-waiting is below --min-people"
    too_tight = each(Run { ..run, max_waiting: 4 }, Run { ..run, min_people: 10_001 })
    expect_refusal(too_tight, no_room)
    expect main_host().run_function(() => not io.exists("held"))

    _ = Run { ..run, min_people: 2 }.complete_well()
    _ = Run { ..run, max_waiting: 3 }.complete_well()
    expect_refusal(Run { ..run, min_people: 4 }, no_room)

    _ = Run { ..run, max_waiting: 20_000 }.complete_well()
    _ = Run { ..run, min_people: 20_000 }.complete_well()
    expect_refusal(Run { ..run, max_waiting: 19_999 }, no_room)
  })
}

test "--min-people may change only while no report is kept" {
  with_helpers(() => {
    // The report is left waiting, resolving, or in a group that's unconfirmed.
    (first, input) = each(
      (Run { ..on_folder, min_people: 3 }, lookalikes(2)),
      (Run { ..on_folder, grace: 1s, resolver: "silent", min_people: 3 }, lookalikes(2)),
      (Run { ..on_folder, grace: 1s, publisher: "silent", min_people: 3 }, lookalikes(3)),
    )
    worker = first.start(input)
    wait(5s)
    worker.signal(:term)
    wait(2s)
    expect_refusal(Run { ..on_folder, min_people: each(2, 4) }, "--min-people 3")

    expect Run { ..on_folder, min_people: 3 }.complete_well(lookalikes(3)[input.size..]).waiting
      == 0
    expect Run { ..on_folder, min_people: 4 }.complete_well(lookalikes(3)).waiting == 3
    expect_refusal(Run { ..on_folder, min_people: 3 }, "--min-people 4")
  })
}

test "a folder that another worker is using is refused, unless that one was killed" {
  with_helpers(() => {
    first = on_folder.start()
    first.type_text(line_for(1, 90))
    wait(5s)
    expect_refusal(on_folder, "another worker is using it")
    first.signal(:kill)
    expect on_folder.complete_well().waiting == 1
  })
}

test "of workers that start at once, one gets the folder" {
  with_helpers(() => {
    workers = List.filled_by(3, at => on_folder.start(line_for(at, 30)))
    expect workers.map(worker => worker.wait_for_exit(10s) else -1).sorted() == [0, 2, 2]
    expect on_folder.complete_well().received == 1
  })
}

test "a folder that isn't a worker's is refused" {
  with_helpers(() => {
    (path, reason) = each(
      ("held/letter.txt", "isn't a worker's"),
      ("held/.hidden", "isn't a worker's"),
      ("held/moves.state", "damaged"),
      ("held/moves.state/letter.txt", "folder"),
      ("held", "isn't a folder"),
    )
    write_file(path, "Not a worker's.\n")
    expect_refusal(on_folder, reason)
    expect on_folder.complete().stderr.lines().size == 1  // It gives no advice about modes.
  })
}

test "a damaged folder is refused, though its worker was killed" {
  with_helpers(() => {
    worker = on_folder.start()
    worker.type_text(lookalikes(3))
    wait(5s)
    worker.signal(each(:kill, :term))
    wait(1s)
    saved = read_file_bytes("held/moves.state") else panic("the worker saved it")
    kept = saved[..each(0, saved.size / 2, saved.size - 1)]
    write_file("held/moves.state", concat([kept, each("", "?".repeat(saved.size - kept.size))]))
    expect_refusal(on_folder, "damaged")
  })
}

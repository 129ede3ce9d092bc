// What a signal or the end of the input does, with and without --state and --drain.
import unix
import server/scenarios { wait }
import ../tally { Withheld }
import ./helpers/lines { dalby, line_for, lookalikes }
import ./helpers/runs { Run, in_memory, on_folder }
import ./helpers/scene { FakeFeed, Feed, summaries, tally_in, with_helpers }

with scenarios, Feed = FakeFeed {}

test "a signal drains all that was read, and still publishes no small group" {
  with_helpers(() => {
    worker = Run { resolvers: 1 }.start()
    twice = line_for(3, 5, dalby) + line_for(3, 5, "M/Lund/Dalby/Kyrkogatan")
    worker.type_text(line_for(1, 52) + line_for(2, 57) + twice)
    wait(1s)
    worker.signal(each(:term, :int, :hup))
    expect worker.wait_for_exit(10s) == 0
    expect summaries() == ["2 aged 50-59 from Uppsala"]
    expect tally_in(worker.stdout()).withheld_because == Withheld { no_company: 2 }
  })
}

test "input that comes after a signal isn't read" {
  with_helpers(() => {
    worker = Run { resolvers: 1 }.start()
    worker.type_text(lookalikes(4))
    wait(500ms)
    worker.signal(:term)
    wait(500ms)
    worker.type_text(lookalikes(2))
    expect worker.wait_for_exit(10s) == 0 and tally_in(worker.stdout()).received == 4
  })
}

test "a blank line that a signal cuts in two isn't received" {
  with_helpers(() => {
    worker = in_memory.start()
    worker.type_text(lookalikes(2) + "\r")
    wait(5s)
    worker.signal(:term)
    expect worker.wait_for_exit(10s) is not none and tally_in(worker.stdout()).received == 2
    expect worker.exit_code() == 0
  })
}

test "after a signal, lookups that take too long leave time to publish the rest" {
  with_helpers(() => {
    worker = Run { resolvers: 1, grace: 10s }.start()
    worker.type_text(line_for(1, 52) + line_for(2, 57) + lookalikes(10) + `{"person":`)
    wait(500ms)
    worker.signal(:term)
    expect worker.wait_for_exit(6s) == 1
    expect summaries() == ["2 aged 50-59 from Uppsala"]
    expect tally_in(worker.stdout()).withheld_because == Withheld { stopped: 11 }
  })
}

test "--grace is how long the publisher gets after a signal" {
  with_helpers(() => {
    grace = each(4s, 50s)
    worker = Run { grace, publisher: "silent" }.start()
    worker.type_text(lookalikes(2))
    wait(5s)
    worker.signal(:term)
    expect worker.wait_for_exit(grace - 500ms) is none
    expect worker.wait_for_exit(1s) == 1
  })
}

test "a second signal, or the end of the grace period, cuts the drain short with a full tally" {
  with_helpers(() => {
    worker = Run { publisher: "silent" }.start()
    worker.type_text(lookalikes(6))
    wait(5s)
    worker.signal(:term)
    worker.signal(:hup)
    expect worker.wait_for_exit(5s) is none
    if each(true, false) { worker.signal(:int) } else { wait(25s) }
    expect worker.wait_for_exit(1s) == 1
    tally = tally_in(worker.stdout())
    expect tally.published == 0 and tally.unconfirmed?.moves == 2
    expect tally.withheld_because == Withheld { stopped: 4 }
  })
}

// The shell passes its own SIGHUP on, and the system sends another when the shell exits.
test "closing the terminal drains what's waiting" {
  with_helpers(() => {
    worker = in_memory.start()
    worker.type_text(line_for(1, 52) + line_for(2, 57))
    wait(1s)
    worker.signal(:hup)
    wait(1ms)
    worker.signal(:hup)
    expect worker.wait_for_exit(10s) == 0
    expect summaries() == ["2 aged 50-59 from Uppsala"]
  })
}

test "only a deliberate second signal costs a report, and no signal prolongs the drain" {
  set_time_limit(120s)
  with_helpers(() => {
    gap = each(0s, 1ms, 400ms, 600ms, 3s)
    publisher = each("feed", "silent")
    worker = Run { resolvers: 1, grace: 20s, publisher }.start()
    worker.type_text(lookalikes(4))  // These take 8 s to look up.
    wait(100ms)
    worker.signal(each(:term, :int, :hup))
    wait(gap)
    second = each<unix.SignalKind>(:term, :int, :hup)
    is_deliberate = second is not :hup and gap > 500ms
    for _ in 0..2 { worker.signal(second) }  // It may be repeated too.

    if is_deliberate {
      expect worker.wait_for_exit(100ms) == 1
    } else if publisher == "feed" {
      expect worker.wait_for_exit(10s) == 0 and tally_in(worker.stdout()).published == 4
    } else {
      expect worker.wait_for_exit(19900ms - gap) is none
      expect worker.wait_for_exit(200ms) == 1
    }
  })
}

test "after a signal, lookups finish and groups go out, and a half-read line isn't received" {
  with_helpers(() => {
    worker = Run { ..on_folder, resolvers: 1 }.start()
    worker.type_text(line_for(7, 52) + line_for(8, 57) + lookalikes(2) + `{"person":`)
    wait(500ms)
    worker.signal(each(:term, :int, :hup))
    expect worker.wait_for_exit(10s) == 0
    tally = tally_in(worker.stdout())
    expect (tally.received, tally.published, tally.withheld, tally.waiting) == (4, 2, 0, 2)
  })
}

test "with --drain, the end of the input drains what earlier runs left too" {
  with_helpers(() => {
    _ = on_folder.complete_well(line_for(1, 52) + line_for(2, 90))
    tally = Run { ..on_folder, drain: true }.complete_well(line_for(3, 57).trim())
    expect summaries() == ["2 aged 50-59 from Uppsala"]
    expect tally.withheld_because == Withheld { no_company: 1 } and tally.waiting == 0
  })
}

test "with --drain, a signal still doesn't drain, even one that also ends the input" {
  with_helpers(() => {
    worker = Run { ..on_folder, drain: true }.start()
    worker.type_text(line_for(1, 52) + line_for(2, 57) + `{"person":`)
    wait(each(1s, 5s))
    if each(true, false) { worker.close_input() }
    wait(each(0s, 10ms))
    worker.signal(:int)
    expect worker.wait_for_exit(5s) == 0
    tally = tally_in(worker.stdout())
    expect tally.received == 2 and tally.waiting == 2 and summaries() == []
  })
}

test "with --drain, a worker that gives up on its publisher or its input doesn't drain" {
  with_helpers(() => {
    worker = Run { ..on_folder, drain: true, patience: 5s, publisher: "silent" }.start()
    worker.type_text(line_for(9, 90) + each(lookalikes(2), ""))
    wait(8s)
    if worker.exit_code() is none {
      Stdin.read.answer_next(:failed(:other))
      worker.type_text("\n")
    }

    expect worker.wait_for_exit(1s) == 1 and tally_in(worker.stdout()).waiting == 1
  })
}

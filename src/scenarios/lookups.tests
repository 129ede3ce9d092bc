// How addresses are looked up, and when a lookup is given up or started again.
import server/scenarios { wait }
import ../tally { Withheld }
import ./helpers/lines { dalby, line_for, lookalikes, town_line, vaksala }
import ./helpers/runs { Run, in_memory, no_limits, on_folder, towns_on_folder }
import ./helpers/scene { FakeFeed, Feed, tally_in, with_helpers }

with scenarios, Feed = FakeFeed {}

test "addresses are looked up side by side" {
  with_helpers(() => {
    worker = Run { resolvers: 10 }.start(lookalikes(20))
    expect worker.wait_for_exit(3s) is none  // Each resolver has two reports, of 2 s each.
    expect worker.wait_for_exit(3s) == 0 and Feed.groups().size == 10
  })
}

test "a long input waits its turn at a slow resolver, and doesn't expire there" {
  with_helpers(() => {
    result = Run { resolvers: 1 }.complete(lookalikes(60))
    expect tally_in(result.stdout).published == 60
  })
}

test "a move from or to an unknown address is withheld, though it has company" {
  with_helpers(() => {
    (origin, destination) = each(("Atlantis", dalby), (vaksala, "Atlantis"), ("Mu", "Atlantis"))
    input = line_for(1, 30, origin, destination) + line_for(2, 30, origin, destination)
    result = in_memory.complete(input)
    expect result.exit_code == 0 and Feed.groups().is_empty()
    expect tally_in(result.stdout).withheld_because == Withheld { unknown_address: 2 }
  })
}

test "an answer about another address is never used" {
  with_helpers(() => {
    result = Run { resolver: each("stuck", "silent") }.complete(lookalikes(2))
    expect result.exit_code == 1 and Feed.groups().is_empty()
    expect tally_in(result.stdout).withheld_because == Withheld { lookup_failed: 2 }
    expect result.stderr.contains("resolver failed") and not result.stderr.contains("Storgatan")
  })
}

test "an address that hangs the resolver doesn't use up the time of the reports behind it" {
  with_helpers(() => {
    input = line_for(9, 30, "Atlantis") + lookalikes(4)
    result = Run { resolvers: 1, resolver: "picky" }.complete(input)
    expect tally_in(result.stdout).withheld_because == Withheld { lookup_failed: 1 }
    expect Feed.groups().size == 2
  })
}

test "an address that crashes the resolver costs only its own report" {
  with_helpers(() => {
    input = "{town_line(1, 30)}\n{town_line(2, 31, "621 00 Visby")}{town_line(3, 32)}"
    worker = Run { ..towns_on_folder, deadline: 168h, patience: 2s }.start(input)
    expect worker.wait_for_exit(3s) == 1 and tally_in(worker.stdout()).waiting == 2
    expect worker.stderr().ends_with("moves: line 3 is withheld: its lookup failed\n")
  })
}

test "one address that the resolver always fails on doesn't hold up a nightly run" {
  with_helpers(() => {
    run = Run { ..on_folder, resolvers: 1, patience: 3s, resolver: "picky", deadline: 168h }
    input = "{line_for(1, 30)}\n{line_for(2, 30, "Atlantis")}{line_for(3, 90)}"
    worker = run.start(input)
    expect worker.wait_for_exit(8s) == 1
    expect worker.stderr() == "moves: line 3 is withheld: its lookup failed\n"
    tally = tally_in(worker.stdout())
    expect tally.withheld_because == Withheld { lookup_failed: 1 } and tally.waiting == 2
  })
}

test "--timeout is how long either helper may take to answer" {
  with_helpers(() => {
    timeout = each(3s, 25s)

    // The publisher is first asked once the lookups are done.
    (name, run, asked_at) = each(
      ("resolver", Run { timeout, resolver: "silent" }, 0s),
      ("publisher", Run { timeout, publisher: "silent" }, 2s),
    )
    worker = run.start()
    worker.type_text(lookalikes(2))
    wait(asked_at + timeout - 500ms)
    expect worker.stderr() == ""
    wait(1s)
    expect worker.stderr().starts_with("moves: the {name} failed")
  })
}

test "the worker gives up on a lookup at --deadline if that's sooner, and else at --patience" {
  with_helpers(() => {
    (run, gives_up_at) = each(
      (Run { resolver: "silent" }, 80s),
      (Run { ..no_limits, resolver: "silent", deadline: 7s }, 7s),
      (Run { ..no_limits, resolver: "silent", deadline: 7m }, 5m),
      (Run { ..no_limits, resolver: "silent", deadline: 7m, patience: 1h }, 7m),
      (Run { patience: 45s, publisher: "silent" }, 47s),
      (Run { patience: 7m, publisher: "silent" }, 7m + 2s),
      (Run { publisher: "silent" }, 5m + 2s),
    )
    worker = run.start(lookalikes(2))
    expect worker.wait_for_exit(gives_up_at - 500ms) is none
    expect worker.wait_for_exit(1s) == 1
  })
}

test "however a lookup fails, it's given up at --patience or --deadline, and logged" {
  set_time_limit(120s)
  with_helpers(() => {
    resolver = each("silent", "garbled", "stuck", "crashing")
    (deadline, patience, limit) = each((168h, 25s, 25s), (7s, 25s, 7s), (7s, 7s, 7s))
    (base, name) = each((in_memory, "line 2"), (on_folder, "line 2"), (on_folder, "a kept report"))
    run = Run { ..base, resolver, deadline, patience }
    var input = "\n{line_for(1, 30)}"
    if name == "a kept report" {
      killed = run.start(replace(edit input, ""))
      wait(1s)
      killed.signal(:kill)
    }

    worker = run.start(input)
    expect worker.wait_for_exit(limit - 500ms) is none and worker.wait_for_exit(1s) == 1
    expect tally_in(worker.stdout()).withheld_because == Withheld { lookup_failed: 1 }
    expect worker.stderr().lines().filter(line => line.contains("withheld"))
      == ["moves: {name} is withheld: its lookup failed"[..]]
  })
}

test "a lookup that a stop cuts short starts again, and one that finished doesn't" {
  with_helpers(() => {
    worker = Run { ..on_folder, resolvers: 1, grace: 6s }.start()
    worker.type_text(line_for(1, 30) + line_for(2, 31) + line_for(3, 90))
    wait(100ms)
    worker.signal(:term)
    expect worker.wait_for_exit(3500ms) == 0 and tally_in(worker.stdout()).waiting == 3

    // Only the two that weren't resolved can fail.
    tally = tally_in(Run { ..on_folder, resolver: "silent" }.complete().stdout)
    expect tally.withheld_because == Withheld { lookup_failed: 2, no_company: 1 }
  })
}

test "a lookup that starts again has a new deadline, and doesn't prolong a later report's" {
  with_helpers(() => {
    worker = Run { ..on_folder, grace: 2s, resolver: "picky" }.start()
    worker.type_text(line_for(1, 90, "M/Atlantis") + line_for(1, 30))
    wait(5s)
    worker.signal(:term)
    expect worker.wait_for_exit(5s) == 0 and tally_in(worker.stdout()).waiting == 2

    wait(60s)
    next = on_folder.start()
    wait(70s)
    next.close_input()
    expect next.wait_for_exit(5s) == 0 and tally_in(next.stdout()).waiting == 1
    expect next.stderr() == "moves: 2 received, 0 published, 1 withheld\n"
  })
}

// These tests run `moves publish` on a simulated machine. torn_writes.tests has more power cuts.
import sim
import tasks
import server/scenarios {
  HostProcess, becomes_true, check_concurrent, main_host, wait, power_loss, read_file,
  read_file_bytes, run_command, start_command, write_file,
}
import ../scenarios/helpers/scene { with_tool }

with scenarios

pub fn release_line(id: Str) -> Text {
  `{"id":"`
    + id
    + `","people":2,"moves":2,"min_age":0,"max_age":4,"origin":[],"destination":[]}`
    + "\n"
}

fn lines_for(ids: [Text]) -> Text { ids.map(id => release_line(id)).join("") }

fn ack_line(id: Str) -> Text { `{"ack":"` + id + `"}` + "\n" }

// Gives a group to a running publisher, which has to acknowledge it at once.
fn give(running: HostProcess, id: Str) {
  expected = running.stdout() + ack_line(id)
  running.type_text(release_line(id))
  expect becomes_true(1s, () => running.stdout() == expected)
}

// Unlike `write_file`, this leaves it the same file, as a publisher that's killed in mid-line does.
fn add_to_feed(bytes: [u8]) {
  main_host().run_function(() => io.open_to_write("feed").add(bytes))
}

test "the stand-in publisher keeps each group once, and drops a torn line" {
  with_tool(() => {
    (a, b) = (release_line("a"), release_line("b"))
    write_file("feed", a + b[..20])
    acks = run_command("publish feed", input: b + a + b).stdout
    expect acks.lines() == [`{"ack":"b"}`, `{"ack":"a"}`, `{"ack":"b"}`]
    expect read_file("feed") == a + b
  })
}

test "the stand-in publisher leaves a file that isn't a feed alone" {
  with_tool(() => {
    text = each("a letter\n", "a letter", `{"to":"Ann"}`, `{"id":"17","name":"Ann"}`, "\0\0\0 ftyp")
    write_file("letter", text)
    expect run_command("publish letter", input: release_line("a")).exit_code == 1
    expect read_file("letter") == text
  })
}

test "the stand-in publisher keeps a last group that has no line ending" {
  with_tool(() => {
    (a, b) = (release_line("a"), release_line("b"))
    write_file("feed", a.trim())
    expect run_command("publish feed", input: b).exit_code == 0
    expect read_file("feed") == a + b
  })
}

test "the stand-in publisher leaves other data alone, however like a group it starts" (
  id: u32,
  noise: List<u8>,
) {
  with_tool(() => {
    start = `{"id":"` + "{id}"
    contents = each(
      concat([start, each(`"}`, `","name":"Ann"}`, `","people":2}`, `","people":["Ann"]}`), noise]),
      concat([each("", start), "\0\0x", noise]),
    )
    write_file("other", contents)
    expect run_command("publish other", input: release_line("a")).exit_code == 1
    expect read_file_bytes("other") == contents
  })
}

test "wherever a feed is cut off, the stand-in publisher keeps just its whole groups" {
  with_tool(() => {
    earlier = each("", release_line("a"))
    (last, next) = (release_line("5f0c-b1"), release_line("c"))
    for size in 0..=last.size {
      write_file("feed", earlier + last[..size])
      expect run_command("publish feed", input: next).exit_code == 0
      kept = if last[..size].contains("}") { last } else { "" }
      expect read_file("feed") == earlier + kept + next
    }
  })
}

test "the stand-in publisher drops a last line whose start was lost in a power cut" {
  with_tool(() => {
    (a, b) = (release_line("a"), release_line("b"))
    write_file("feed", a + "\0".repeat(20) + b[20..])
    expect run_command("publish feed", input: b).exit_code == 0
    expect read_file("feed") == a + b
  })
}

test "the stand-in publisher refuses a feed that's damaged before its last line" {
  with_tool(() => {
    damaged = release_line("a") + "\0\0" + release_line("b")[2..] + release_line("c")
    write_file("feed", damaged)
    expect run_command("publish feed", input: release_line("d")).exit_code == 1
    expect read_file("feed") == damaged
  })
}

test "a group that the stand-in publisher acknowledged outlasts a power cut" {
  with_tool(() => {
    first_try = simulate(() => run_command("publish feed", input: release_line("a")))
    power_loss()
    if first_try.stdout.contains("ack") { expect read_file("feed") == release_line("a") }
    expect run_command("publish feed", input: release_line("a")).exit_code == 0
    expect read_file("feed") == release_line("a")
  })
}

test "a second publisher adds its group while the first is still running" {
  with_tool(() => {
    first = start_command("publish feed")
    first.type_text(release_line("a"))
    expect becomes_true(1s, () => first.stdout() == ack_line("a"))

    second = start_command("publish feed", piped_input: release_line("b").bytes)
    expect second.wait_for_exit(5s) == 0 and second.stdout() == ack_line("b")
    expect read_file("feed") == release_line("a") + release_line("b")
  })
}

type Sharer = first | second | third

type SharingStep =
  | give(Sharer, id: u8)
  | kill(Sharer, id: u8, bytes_written: u8)  // It's killed in mid-line, and another is started.
  | rotate

test "publishers that take turns keep each group once, and outlive each other" (
  steps: List<SharingStep>,
) {
  set_time_limit(120s)
  with_tool(() => {
    var running = List.filled_by(3, _ => start_command("publish feed")), kept = List<Text>()
    for step in steps {
      match step {
        :give(who, id) => {
          give(running[Int(who)], "{id % 8}")
          kept.push_unique("{id % 8}")
          expect read_file("feed") == lines_for(kept)
        }
        :kill(who, id, bytes_written) => {
          running[Int(who)].signal(:kill)
          running[Int(who)] = start_command("publish feed")
          wait(100ms)
          add_to_feed(release_line("{id % 8}").trim_suffix("}\n").first_bytes(bytes_written))
        }
        :rotate => {
          write_file("feed", "")
          kept.clear()
        }
      }
    }
  })
}

test "two publishers that are given the same group at once both acknowledge one line" {
  with_tool(() => {
    write_file("feed", release_line("a") + each("", release_line("b")[..20]))
    check_concurrent(
      "publish feed",
      "publish feed",
      first_input: release_line("b"),
      second_input: lines_for(["b", "c"]),
    )
  })
}

test "wherever a publisher is killed, one that's running goes on" {
  with_tool(() => {
    (survivor, victim) = (start_command("publish feed"), start_command("publish feed"))
    give(survivor, "a")
    operation = each(1..=40)
    (_, killed) = sim.pause_at_file_operation(
      operation,
      1m,
      () => {
        victim.type_text(release_line("b"))
        wait(1s)
      },
      caller => sim.kill(caller),
    )

    if operation == 40 { expect killed is none }  // So no operation was left out.
    if victim.stdout() != "" { expect read_file("feed") == lines_for(["a", "b"]) }
    for id in ["b", "c"] { give(survivor, id) }
    power_loss()
    expect read_file("feed") == lines_for(["a", "b", "c"])
  })
}

fn check_three_publishers(except: [sim.FaultKind] = [], replay: Str = "") {
  acks = simulate(except: except, replay: replay, () => {
    inputs = [lines_for(["a", "b"]), lines_for(["b", "c"]), lines_for(["c", "a"])]
    tasks.map(inputs, input => run_command("publish feed", input: input).stdout).join("")
  })

  power_loss()
  expect run_command("publish feed").exit_code == 0
  feed = read_file("feed") else ""
  kept = ["a", "b", "c"].filter(id => feed.contains(release_line(id)))
  expect feed.size == kept.size * release_line("a").size
  expect every ack in acks.lines() { kept.any(id => ack_line(id).trim() == ack) }
}

// Kills and disk errors are tried apart. If a sync loses a killed publisher's line, the next one to
// read it can't tell it from a line that's safe (see README.md's limits).
test "through kills, or disk errors, three publishers keep each acknowledged group once" {
  set_time_limit(120s)
  left_out = each<sim.FaultKind>(:crash, :error)
  with_tool(() => check_three_publishers(except: [left_out]))
}

test "a line whose sync failed isn't left for others to trust, though the disk fails again" {
  failed_cuts = each(
    "error(Disk.size, 1, failed(other))",
    "error(Disk.truncate_and_reopen, 1, failed(other)), error(Disk.truncate_and_reopen, 2, failed(other))",
  )
  with_tool(
    () => check_three_publishers(
      replay: "error(Disk.sync_yielding, 1, failed(other)), {failed_cuts}"
    )
  )
}

test "a running publisher refuses a feed that has become something else" {
  with_tool(() => {
    running = start_command("publish feed")
    give(running, "a")
    a = release_line("a")
    text = each("a letter\n", "x".repeat(a.size), a + "a letter\n", a + "a letter")
    write_file("feed", text)
    running.type_text(release_line(each("a", "b")))
    expect running.wait_for_exit(1s) == 1 and running.stdout() == ack_line("a")
    expect read_file("feed") == text
  })
}

test "the stand-in publisher refuses another kind of file before it's given a group" {
  with_tool(() => {
    write_file("letter", "a letter\n")
    expect start_command("publish letter").wait_for_exit(1s) == 1
  })
}

test "adding a group reads no more of a long shared feed than of a short one" {
  set_time_limit(120s)
  with_tool(() => {
    costs = [1, 10_000].map(length => {
      write_file("feed", lines_for(List.filled_by(length, id => "{id}")))
      pair = List.filled_by(2, _ => start_command("publish feed"))
      for id, running in pair { give(running, "early {id}") }
      earlier = Disk.read_at.calls.size
      for id in 0..4 { give(pair[id % 2], "late {id}") }
      cost =
        Disk.read_at.calls[earlier..].sum(call => if call.result is :ok(size) { size } else { 0 })
      for running in pair { running.close_input() }
      cost
    })

    expect 0 < costs[1] <= costs[0]
  })
}

test "a publisher goes on after another was killed in a line that was written by hand" {
  with_tool(() => {
    running = start_command("publish feed")
    give(running, "a")
    add_to_feed(`{"id": "b", "peop`)
    give(running, "c")
    expect read_file("feed") == lines_for(["a", "c"])
  })
}

test "whatever line a publisher accepts, it can be killed at any byte of it" {
  set_time_limit(120s)
  with_tool(() => {
    fields = `"people":2,"moves":2,"min_age":0,"max_age":4,"origin":["Å"],"destination":[]`
    line = each(
      `{"id": "b", ` + fields + " }",
      `{` + fields + `,"id":"b"}`,
      `{"id":"b}\"}\\",` + fields + `,"note":{"by":{}}}`,
      ` {"id":"b",` + fields + "}",
    )
    expect run_command("publish whole", input: line).exit_code == 0
    written = read_file_bytes("whole") else panic("it was just published")
    expect written.trim() == line.bytes.trim()

    // The feed is either known to a running publisher, or shown to be one by an earlier group.
    is_running = each(true, false)
    earlier = if is_running { "" } else { release_line("a") }
    for size in 0..written.trim_end().size {
      write_file("feed", earlier)
      if not is_running { add_to_feed(written[..size]) }
      next = start_command("publish feed")
      wait(100ms)
      if is_running { add_to_feed(written[..size]) }
      give(next, "c")
      next.close_input()
      expect read_file("feed") == earlier + release_line("c")
    }
  })
}

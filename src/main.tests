// These tests run the real main on a simulated machine.
import server/scenarios {
  CommandResult, becomes_true, power_loss, read_file, read_file_bytes, run_command, start_command,
  write_file,
}
import ./report

fn with_tool(scene: fn()) { scenarios.run(main, autostart: false, scene) }

test "a sample has valid reports of different people, and follows its seed" with scenarios {
  with_tool(() => {
    sample = run_command("sample --count 50 --seed 1").stdout
    expect Set.of(sample.lines().map(line => report.parse(line).person)).size == 50
    expect run_command("sample --count 50 --seed 1 --interval 1s").stdout == sample
    expect run_command("sample --count 50 --seed 2").stdout != sample
  })
}

test "the stand-in resolver answers each question in turn" with scenarios {
  with_tool(() => {
    questions = `{"address":"Torget 1, 904 00 Umeå"}` + "\n" + `{"address":"Atlantis"}`
    expect run_command("resolve", input: questions).stdout.lines() == [
      `{"address":"Torget 1, 904 00 Umeå","areas":["Västerbottens län","Umeå","Teg"]}`,
      `{"address":"Atlantis","areas":[]}`,
    ]
    expect run_command("resolve", input: "nonsense").exit_code == 1
  })
}

fn release_line(id: Str) -> Text {
  `{"id":"`
    + id
    + `","people":2,"moves":2,"min_age":0,"max_age":4,"origin":[],"destination":[]}`
    + "\n"
}

test "the stand-in publisher keeps each group once, and drops a torn line" with scenarios {
  with_tool(() => {
    (a, b) = (release_line("a"), release_line("b"))
    write_file("feed", a + b[..20])
    acks = run_command("publish feed", input: b + a + b).stdout
    expect acks.lines() == [`{"ack":"b"}`, `{"ack":"a"}`, `{"ack":"b"}`]
    expect read_file("feed") == a + b
  })
}

test "the stand-in publisher leaves a file that isn't a feed alone" with scenarios {
  with_tool(() => {
    text = each("a letter\n", "a letter", `{"to":"Ann"}`, `{"id":"17","name":"Ann"}`, "\0\0\0 ftyp")
    write_file("letter", text)
    expect run_command("publish letter", input: release_line("a")).exit_code == 1
    expect read_file("letter") == text
  })
}

test "the stand-in publisher keeps a last group that has no line ending" with scenarios {
  with_tool(() => {
    (a, b) = (release_line("a"), release_line("b"))
    write_file("feed", a.trim())
    expect run_command("publish feed", input: b).exit_code == 0
    expect read_file("feed") == a + b
  })
}

test "the stand-in publisher leaves other data alone, however like a group it starts" (
  id: u32,
  noise: List<u8>,
) with scenarios {
  with_tool(() => {
    start = `{"id":"` + "{id}"
    contents = each(
      concat([start, each(`"}`, `","name":"Ann"}`, `","people":2}`, `","people":["Ann"]}`), noise]),
      concat([each("", start), "\0\0x", noise]),
    )
    write_file("other", contents)
    expect run_command("publish other", input: release_line("a")).exit_code == 1
    expect read_file_bytes("other") == contents
  })
}

test "wherever a feed is cut off, the stand-in publisher keeps just its whole groups"
    with scenarios {
  with_tool(() => {
    earlier = each("", release_line("a"))
    (last, next) = (release_line("5f0c-b1"), release_line("c"))
    for size in 0..=last.size {
      write_file("feed", earlier + last[..size])
      expect run_command("publish feed", input: next).exit_code == 0
      kept = if last[..size].contains("}") { last } else { "" }
      expect read_file("feed") == earlier + kept + next
    }
  })
}

test "the stand-in publisher drops a last line whose start was lost in a power cut" with scenarios {
  with_tool(() => {
    (a, b) = (release_line("a"), release_line("b"))
    write_file("feed", a + "\0".repeat(20) + b[20..])
    expect run_command("publish feed", input: b).exit_code == 0
    expect read_file("feed") == a + b
  })
}

test "the stand-in publisher refuses a feed that's damaged before its last line" with scenarios {
  with_tool(() => {
    damaged = release_line("a") + "\0\0" + release_line("b")[2..] + release_line("c")
    write_file("feed", damaged)
    expect run_command("publish feed", input: release_line("d")).exit_code == 1
    expect read_file("feed") == damaged
  })
}

test "a group that the stand-in publisher acknowledged outlasts a power cut" with scenarios {
  with_tool(() => {
    first_try = simulate(() => run_command("publish feed", input: release_line("a")))
    power_loss()
    if first_try.stdout.contains("ack") { expect read_file("feed") == release_line("a") }
    expect run_command("publish feed", input: release_line("a")).exit_code == 0
    expect read_file("feed") == release_line("a")
  })
}

fn ack_line(id: Str) -> Text { `{"ack":"` + id + `"}` + "\n" }

test "a second publisher adds its group while the first is still running" with scenarios {
  with_tool(() => {
    first = start_command("publish feed")
    first.type_text(release_line("a"))
    expect becomes_true(1s, () => first.stdout() == ack_line("a"))

    second = start_command("publish feed", piped_input: release_line("b").bytes)
    expect second.wait_for_exit(5s) == 0 and second.stdout() == ack_line("b")
    expect read_file("feed") == release_line("a") + release_line("b")
  })
}

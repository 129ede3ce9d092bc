import exec { FakeExec, FakeStreams, Script, Scripts }
import system { FakeLog }

with Exec, Scripts = FakeExec.new(), Net = FakeStreams.new(), Log = FakeLog.new()

fn oracle() -> Helper {
  Helper.new(Settings { name: "oracle", command: "oracle -q", timeout: 1s })
}

fn Helper.ask_for_number(edit self) -> Int? { @ask("secret", line => line.to_int()) }

test "one program answers many questions" {
  Exec.register("sh", Script { steps: [:stdout("1\n2\n"), :read_to_end] })
  var helper = oracle()
  expect helper.ask_for_number() == 1 and helper.ask_for_number() == 2
  helper.finish()
  expect Exec.calls == [["sh", "-c", "oracle -q"]] and Exec.stdin_of(0) == "secret\nsecret\n"
}

test "a program that fails is replaced, and neither side's words are logged" {
  bad_script = each(
    Script { runnable: false },
    Script { code: 1 },
    Script { steps: [:stdout("4")] },
    Script { steps: [:stdout("secret\n"), :read_to_end] },
    Script { steps: [:sleep(2s), :stdout("5\n"), :read_to_end] },
  )
  Exec.register("sh", Script { steps: [:stdout("42\n"), :read_to_end] })
  Exec.register_once("sh", bad_script)
  var helper = oracle()
  expect helper.ask_for_number() == 42
  expect Log.lines.size == 1 and not Log.lines[0].contains("secret")
}

test "the caller's deadline ends the retries" {
  Exec.register("sh", Script { code: 1 })
  var helper = oracle()
  expect tasks.limit_waits(1m, () => helper.ask_for_number()) is none
  expect 10 <= Exec.calls.size <= 20
}

test "an answer that comes after the caller's deadline isn't taken for the next question's" {
  Exec.register("sh", Script { steps: [:stdout("42\n"), :read_to_end] })
  Exec.register_once("sh", Script { steps: [:sleep(500ms), :stdout("5\n"), :read_to_end] })
  var helper = oracle()
  expect tasks.limit_waits(200ms, () => helper.ask_for_number()) is none
  expect helper.ask_for_number() == 42
}

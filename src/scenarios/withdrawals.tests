// What a withdrawal takes back, and when it is logged. top.tests has those at the top of the input.
import random
import server/scenarios { CommandResult, count_files_containing, power_loss, set_disk_fault, wait }
import ../group
import ./helpers/checks { tally_line }
import ./helpers/lines {
  dalby, exact_line, gottsunda, kiruna, line_for, lookalikes, town_line, vaksala, withdrawal,
}
import ./helpers/runs { Run, in_memory, in_towns, on_folder, repeated, stall_with, towns_on_folder }
import ./helpers/scene { FakeFeed, Feed, routes, summaries, with_helpers }

with scenarios, Feed = FakeFeed {}

const five = "5 people, 5 moves, 30-34, Uppsala län/Uppsala/Vaksala to Skåne län/Lund/Dalby"

// These people all look alike, and live apart.
fn neighbors(people: [Size]) -> Text {
  people.map(person => town_line(person, 30 + (person + 4) % 5)).join("")
}

// For each age there's a mistaken report, its correction and a lookalike. Then come pairs whose
// withdrawals may be too late.
fn corrections(count: Size) -> Text {
  mistakes = List.filled_by(count, at => line_for(at, 5 * at, "C/U/V/Hemliga"))
  mended = List.filled_by(count, at => {
    withdrawal(at) + line_for(at, 5 * at, "C/U/V/Hemliga") + line_for(100 + at, 5 * at, "C/U/V/S")
  })

  pairs = List.filled_by(count * 2, at => line_for(200 + at, 100 + 5 * (at / 2)))
  (mistakes + mended + pairs + List.filled_by(count, at => withdrawal(200 + 2 * at))).join("")
}

// Repeats the command. `logs` is what the earlier tries logged.
fn expect_no_withdrawn_report_in_feed(count: Size, logs: Str) {
  result = repeated.complete(corrections(count))
  ages = Feed.groups().map(group => Int(group.min_age))
  expect Feed.groups().all(group => group.moves == 2) and Set.of(ages).size == ages.size
  expect every at in 0..count { ages.has(5 * at) }

  in_time = count * 2 - ages.size
  expect result.stdout == tally_line(
    received: count * 5,
    published: ages.size * 2,
    withdrawn: count + in_time,
    withdrawals: count * 2,
    waiting: in_time,
  )
  for at in 0..count {
    is_published = ages.has(100 + 5 * at)
    wrong = "line {count * 6 + at + 1} withdrew {Int(is_published)}"
    expect not logs.contains(wrong) and not result.stderr.contains(wrong)
  }

  expect count_files_containing("Hemliga") == 0
}

test "a withdrawn report is no company for others" {
  with_helpers(() => {
    input = neighbors([1, 2, 3, 4]) + withdrawal(4) + neighbors([5])
    expect in_towns.complete(input) == CommandResult {
      stdout: tally_line(received: 5, published: 0, withdrawn: 1, no_company: 4),
      stderr: "moves: line 5 withdrew 1\n",
    }

    expect routes() == []
  })
}

test "the rest of the household isn't withdrawn" {
  with_helpers(() => {
    input = neighbors([1]) + town_line(2, 31, house: 1) + neighbors([3, 4])
    result = in_towns.complete(input + withdrawal(1) + neighbors([5, 6]))
    expect result.exit_code == 0
      and result.stdout == tally_line(received: 6, published: 5, withdrawn: 1)
    expect routes() == [five]
  })
}

test "a withdrawal takes all of a person's earlier reports, and not the correction" {
  with_helpers(() => {
    onward = exact_line(1, 30, "Storgatan 1, 247 00 Lund", "Skolgatan 1, {kiruna}")
    mistaken = town_line(1, 30, kiruna) + neighbors([2]) + onward + neighbors([3])
    expect in_towns.complete("{mistaken}\n{withdrawal(1)}{neighbors([1, 4, 5])}") == CommandResult {
      stdout: tally_line(received: 7, published: 5, withdrawn: 2),
      stderr: "moves: line 6 withdrew 2\n",
    }

    expect routes() == [five]
  })
}

test "a withdrawal that matches nobody is counted, and spares a later report" {
  with_helpers(() => {
    expect in_towns.complete(withdrawal(5) + neighbors([1, 2, 3, 4, 5])) == CommandResult {
      stdout: tally_line(received: 5, published: 5, withdrawn: 0),
      stderr: "moves: line 1 withdrew 0\n",
    }
  })
}

test "a bad withdrawal is invalid, and a good one's other fields are ignored" {
  with_helpers(() => {
    bad = [`{"withdraw":"1"}`, `{"withdraw":-1}`, `{"withdraw":null}`].join("\n")
    mixed = neighbors([1]).replace("}", `,"withdraw":2}`)
    result = in_towns.complete("{neighbors([1, 2])}{bad}\n{mixed}")
    expect result.stdout
      == tally_line(received: 5, published: 0, withdrawn: 1, invalid: 3, no_company: 1)
    expect result.exit_code == 1 and result.stderr.ends_with("moves: line 6 withdrew 1\n")
  })
}

test "a withdrawal reaches earlier runs, and a batch that's repeated doesn't repeat it" {
  with_helpers(() => {
    monday = neighbors([1, 2, 3, 4, 5])
      + town_line(6, 70, kiruna)
      + exact_line(7, 20, "Storgatan 7, 247 00 Lund", "Skolgatan 7, 754 00 Uppsala")
    expect Run { ..towns_on_folder, batch: "mon" }.complete(monday) == CommandResult {
      stdout: `{"received":7,"published":5,"withheld":0,"withheld_because":{"invalid":0,`
        + `"unknown_address":0,"lookup_failed":0,"no_company":0,"stopped":0},"waiting":2}`
        + "\n",
    }

    correction = exact_line(6, 70, "Storgatan 6, {kiruna}", "Skolgatan 6, 754 00 Uppsala")
    tuesday = withdrawal(1) + withdrawal(6) + correction
    expect Run { ..towns_on_folder, batch: "tue" }.complete(tuesday) == CommandResult {
      stdout: tally_line(received: 8, published: 5, withdrawn: 1, withdrawals: 2, waiting: 2),
      stderr: "moves: line 1 withdrew 0\nmoves: line 2 withdrew 1\n",
    }

    longer = Run { ..towns_on_folder, batch: "tue" }.complete(tuesday + withdrawal(7))
    expect longer.stdout
      == tally_line(received: 8, published: 5, withdrawn: 2, withdrawals: 3, waiting: 1)
    expect longer.exit_code == 0 and longer.stderr.lines()[1..] == ["moves: line 4 withdrew 1"]
    expect towns_on_folder.complete().stdout == longer.stdout and routes() == [five]
  })
}

test "a report that's withdrawn during its lookup doesn't hold up the ones behind it" {
  with_helpers(() => {
    worker = Run { resolvers: 1, resolver: "picky" }.start()
    worker.type_text(line_for(9, 30, each("Atlantis", gottsunda)) + line_for(1, 30))
    wait(each(0s, 500ms, 1500ms))
    worker.type_text(withdrawal(9) + line_for(2, 30))
    worker.close_input()
    expect worker.wait_for_exit(5500ms) == 0 and worker.stderr() == "moves: line 3 withdrew 1\n"
    expect worker.stdout() == tally_line(received: 3, published: 2, withdrawn: 1)
    expect summaries() == ["2 aged 30-34 from Vaksala"]
  })
}

test "a report that's withdrawn before its turn isn't looked up, and no other lookup is cut short" {
  with_helpers(() => {
    worker = Run { resolvers: 2 }.start()
    worker.type_text(lookalikes(2) + line_for(9, 30))
    wait(1500ms)
    worker.type_text(withdrawal(9))
    worker.close_input()
    expect worker.wait_for_exit(1s) == 0
    expect worker.stdout() == tally_line(received: 3, published: 2, withdrawn: 1)
  })
}

test "a resolver that's about to answer isn't restarted for a withdrawal" {
  with_helpers(() => {
    worker = Run { resolvers: 1 }.start()
    worker.type_text(line_for(9, 30))
    wait(1500ms)
    worker.type_text(withdrawal(9) + line_for(9, 31))
    worker.close_input()
    expect worker.wait_for_exit(3s) == 0 and Exec.start_settings.size == 1
    expect worker.stdout() == tally_line(received: 2, published: 0, withdrawn: 1, no_company: 1)
  })
}

test "a lookup that an earlier run left unfinished can be withdrawn" {
  with_helpers(() => {
    run = Run { ..on_folder, grace: 1s, resolver: "silent" }
    worker = run.start()
    worker.type_text(line_for(9, 30))
    wait(2s)
    worker.signal(each(:term, :kill))
    wait(2s)
    next = run.start(withdrawal(9))
    expect next.wait_for_exit(1500ms) == 0
    expect next.stdout() == tally_line(received: 1, published: 0, withdrawn: 1, waiting: 0)
  })
}

test "once a withdrawal is logged, no kill or power cut lets its report be published" {
  with_helpers(() => {
    worker = on_folder.start()
    worker.type_text(line_for(1, 52) + line_for(2, 57))  // They look alike at 20 s.
    wait(5s)
    worker.type_text(withdrawal(1))
    for _ in 0..100 {
      if worker.stderr() == "" { wait(10ms) }
    }

    expect worker.stderr() == "moves: line 3 withdrew 1\n"
    if each(true, false) { worker.signal(:kill) } else { power_loss() }
    wait(1h)
    expect on_folder.complete().stdout
      == tally_line(received: 2, published: 0, withdrawn: 1, no_company: 1, waiting: 0)
  })
}

test "a withdrawal that comes during a slow save waits for its own" {
  with_helpers(() => {
    worker = on_folder.start()
    wait(1s)
    set_disk_fault(:slow(5s))
    for person in 0..2 {
      worker.type_text(withdrawal(person))
      wait(1s)
    }

    expect worker.stderr() == ""
    while worker.stderr() == "" { wait(100ms) }
    expect worker.stderr() == "moves: line 1 withdrew 0\n"
    wait(30s)
    expect worker.stderr() == "moves: line 1 withdrew 0\nmoves: line 2 withdrew 0\n"
  })
}

test "a withdrawal that can't be saved isn't logged" {
  with_helpers(() => {
    worker = on_folder.start()
    wait(1s)
    set_disk_fault(:error)
    worker.type_text(withdrawal(1))
    expect worker.wait_for_exit(5s) == 1 and not worker.stderr().contains("withdrew")
  })
}

test "a withdrawal is too late for an unconfirmed group, which is sent again unchanged" {
  with_helpers(() => {
    stall_with("")
    expect on_folder.complete(withdrawal(0)) == CommandResult {
      stdout: tally_line(received: 2, published: 2, withdrawn: 0, waiting: 0),
      stderr: "moves: line 1 withdrew 0\n",
    }
  })
}

test "a group that's waiting its turn breaks up, and the rest go out with the correction" {
  with_helpers(() => {
    worker = Run { ..each(in_memory, on_folder), publisher: "forgetful" }.start()
    worker.type_text(lookalikes(2))
    wait(3s)
    worker.type_text(line_for(7, 50) + line_for(8, 50))
    wait(3s)
    worker.type_text(withdrawal(7) + line_for(7, 57))
    wait(59s)
    expect worker.stderr().contains("line 5 withdrew 1")
    expect summaries() == ["2 aged 30-34 from Vaksala", "2 aged 50-59 from Uppsala"]
  })
}

test "a kept group goes out without a withdrawn report, but only if it's still a crowd" {
  with_helpers(() => {
    couple = line_for(7, 50) + exact_line(8, 50, "{vaksala} 7", dalby)
    stall_with(couple + line_for(9, 50))
    (person, moves, waiting) = each<(Size, List<Int>, Int)>((7, [2, 2], 0), (9, [2], 2))
    worker = Run { ..on_folder, publisher: "forgetful" }.start()
    worker.type_text(withdrawal(person))
    wait(1s)
    worker.signal(:kill)
    expect on_folder.complete().stdout
      == tally_line(received: 5, published: moves.sum(), withdrawn: 1, waiting: waiting)
    expect Feed.groups().map(group => Int(group.moves)) == moves
  })
}

test "whatever fails, repeating the command withdraws once, and publishes nothing withdrawn" {
  set_time_limit(120s)
  with_helpers(() => {
    first = simulate(() => repeated.complete(corrections(1)))
    if each(false, true) { power_loss() }
    expect_no_withdrawn_report_in_feed(1, first.stderr)
  })
}

test "however often a worker is stopped, nothing that's withdrawn is published" (seed: u32) {
  set_time_limit(120s)
  with_helpers(() => {
    var rng = random.new(seed), logs = ""
    input = corrections(3)
    for _ in 0..rng.between(1, 8) {
      publisher = ["feed", "forgetful", "silent"][rng.below(3)]
      worker = Run { ..repeated, publisher, grace: 3s }.start()
      worker.type_text(input[..min(rng.below(input.size * 2), input.size)])
      wait(100ms * rng.below(150))
      match rng.below(3) {
        0 => power_loss()
        1 => worker.signal(:kill)
        else => worker.signal(:term)
      }

      wait(5s)
      logs += worker.stderr()
    }

    expect_no_withdrawn_report_in_feed(3, logs)
  })
}

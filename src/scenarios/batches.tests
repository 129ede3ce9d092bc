// What --batch skips, and what an unfinished batch holds back.
import random
import server/scenarios { CommandResult, power_loss, set_disk_fault, wait }
import ./helpers/checks { counts_after, expect_refusal, skipped }
import ./helpers/lines { exact_line, kiruna, line_for, lookalikes, town_line, withdrawal }
import ./helpers/runs { Run, on_folder, towns_on_folder }
import ./helpers/scene { FakeFeed, Feed, routes, tally_in, with_helpers }

with scenarios, Feed = FakeFeed {}

test "a batch skips as many lines as were received, whatever they say, and not blank ones" {
  with_helpers(() => {
    _ = Run { ..on_folder, batch: "mon" }.complete("\n{line_for(1, 90)} \nnonsense")
    again = Run { ..on_folder, batch: "mon" }.complete("a\n\n\nb\n{line_for(2, 30)}")
    expect again.exit_code == 0 and again.stderr == skipped(2)
    expect tally_in(again.stdout).received == 3 and tally_in(again.stdout).waiting == 2

    shorter = Run { ..on_folder, batch: "mon" }.complete("a\n")
    expect shorter == CommandResult { stdout: again.stdout, stderr: skipped(1) }
    longer = Run { ..on_folder, batch: "mon" }.complete("a\nb\nc\n\nd\n")
    expect longer.stderr.starts_with(skipped(3) + "moves: line 5 is withheld")
  })
}

test "each batch has a count of its own, and without one every line is new" {
  with_helpers(() => {
    batches: List<Text?> = ["mon", none, "tue", none, "mon", "tue"]
    received =
      batches.map(batch => Run { ..on_folder, batch }.complete_well(lookalikes(2)).received)
    expect received == [2, 4, 6, 8, 8, 8]
  })
}

test "wherever a signal stops the input, repeating the command receives the rest" {
  set_time_limit(120s)
  with_helpers(() => {
    input = "{line_for(1, 30)}\n{line_for(2, 31)}"
    worker = Run { ..on_folder, batch: "mon" }.start()
    worker.type_text(input[..each(0..=input.size)])
    wait(1s)
    worker.signal(:term)
    expect worker.wait_for_exit(5s) == 0
    tally = Run { ..on_folder, batch: "mon" }.complete_well(input)
    expect tally.received == 2 and tally.published == 2 and Feed.deliveries() == 1
  })
}

test "a week of nights: a batch that grows, another, and a drain" {
  with_helpers(() => {
    monday = "{town_line(1, 30)}\n{town_line(2, 31)}not a report\n{town_line(3, 32)}"
    expect counts_after(Run { ..towns_on_folder, batch: "mon" }, monday) == (1, [4, 0, 1, 0, 3])
    longer = monday + town_line(4, 33, house: 1)
    expect counts_after(Run { ..towns_on_folder, batch: "mon" }, longer) == (0, [5, 0, 1, 0, 4])

    tuesday = town_line(5, 34) + town_line(6, 30) + town_line(7, 70, kiruna)
    expect counts_after(Run { ..towns_on_folder, batch: "tue", min_people: 3 }, tuesday) == (2, [])
    expect counts_after(Run { ..towns_on_folder, batch: "tue" }, tuesday) == (0, [8, 6, 1, 0, 1])

    last = town_line(8, 41, kiruna)
      + town_line(9, 50, kiruna)
      + town_line(10, 60, kiruna)
      + town_line(11, 79, kiruna)
      + exact_line(12, 20, "Storgatan 12, 247 00 Lund", "Skolgatan 12, 754 00 Uppsala")
    expect counts_after(Run { ..towns_on_folder, drain: true }, last) == (0, [13, 11, 1, 1, 0])
    expect routes() == [
      "6 people, 6 moves, 30-34, Uppsala län/Uppsala/Vaksala to Skåne län/Lund/Dalby",
      "5 people, 5 moves, 40-79, Norrbottens län to Skåne län",
    ]
  })
}

test "the next batch is refused until one that was cut short has been repeated" {
  with_helpers(() => {
    monday = line_for(1, 30) + line_for(2, 90) + withdrawal(3)
    tuesday = withdrawal(2) + line_for(3, 60)
    worker = Run { ..on_folder, batch: "mon" }.start()
    worker.type_text(line_for(1, 30))
    wait(3s)
    worker.signal(:term)
    expect worker.wait_for_exit(1s) == 0
    expect_refusal(Run { ..on_folder, batch: "tue" }, "--batch mon is unfinished")

    _ = Run { ..on_folder, batch: "mon" }.complete_well(monday)
    expect Run { ..on_folder, batch: "tue" }.complete(tuesday).stderr
      == "moves: line 1 withdrew 1\n"
  })
}

test "a run is refused just while another batch's latest run didn't reach the end of its input" (
  seed: u32,
) {
  set_time_limit(120s)
  with_helpers(() => {
    var rng = random.new(seed), unfinished: Text? = none
    batches: List<Text?> = ["mon", "tue", none]
    for _ in 0..8 {
      batch = batches[rng.below(3)]
      run = Run { ..on_folder, resolver: "towns", batch, drain: rng.below(2) == 1 }
      if unfinished is some(name) and batch != name {
        expect_refusal(run, "--batch {name} is unfinished")
        continue
      }

      // An input that ends may be empty, or shorter than what was received.
      worker = run.start()
      worker.type_text(withdrawal(1).repeat(rng.below(3)) + line_for(1, 30).repeat(rng.below(2)))
      has_ended = rng.chance(0.5)
      if has_ended { worker.close_input() }
      wait(1500ms)
      match rng.below(5) {
        0 => worker.signal(:term)
        1 => worker.signal(:kill)
        2 => power_loss()
        3 => if not has_ended {
          worker.close_input()  // Ctrl-C also ends the program that writes the input.
          worker.signal(:int)
        }
        else => if not has_ended {
          Stdin.read.answer_next(:failed(:other))
          worker.type_text("\n")
        }
      }

      wait(1s)
      expect worker.exit_code() != 2
      unfinished = if has_ended { none } else { batch }
    }
  })
}

test "whatever fails, no other batch gets in between a batch's lines" {
  set_time_limit(120s)
  with_helpers(() => {
    monday = line_for(1, 30) + "\n".repeat(5000) + line_for(2, 60) + line_for(3, 90)
    _ = simulate(() => Run { ..on_folder, batch: "mon", resolvers: 1 }.complete(monday))
    if each(false, true) { power_loss() }
    tuesday = Run { ..on_folder, batch: "tue" }.complete()
    if tuesday.exit_code == 2 {
      expect Run { ..on_folder, batch: "mon" }.complete_well(monday).received == 3
      _ = Run { ..on_folder, batch: "tue" }.complete_well()
    } else {
      expect tally_in(tuesday.stdout).received is 0 | 3
    }
  })
}

test "a batch is unfinished if its run gave up or failed to save, until empty input finishes it" {
  with_helpers(() => {
    _ = Run { ..on_folder, batch: "last night" }.complete_well()
    worker = Run { ..on_folder, batch: "last night", patience: 5s, publisher: "silent" }.start()
    worker.type_text(lookalikes(2))
    wait(1s)
    if each(true, false) { set_disk_fault(:error) }
    expect worker.wait_for_exit(10s) == 1
    set_disk_fault(:ok)

    other = each(on_folder, Run { ..on_folder, drain: true }, Run { ..on_folder, batch: "last" })
    expect_refusal(other, `"last night" is unfinished`)
    _ = Run { ..on_folder, batch: "last night" }.complete_well()
    expect Run { ..on_folder, batch: "tue" }.complete_well().published == 2
  })
}

test "a batch is finished once its input has ended, though its lookups were cut short" {
  with_helpers(() => {
    run = Run { ..on_folder, batch: "mon", grace: 1s, resolver: "silent" }
    worker = run.start(lookalikes(2))
    wait(1s)
    worker.signal(each(:term, :kill))
    wait(1s)
    expect Run { ..on_folder, batch: "tue" }.complete_well().published == 2
  })
}

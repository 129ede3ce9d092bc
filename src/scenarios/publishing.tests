// How groups are sent until they are acknowledged.
import server/scenarios
import ../desk
import ./helpers/lines { line_for, lookalikes }
import ./helpers/runs { Run, in_memory, on_folder }
import ./helpers/scene { FakeFeed, Feed, tally_in, with_helpers }

with scenarios, Feed = FakeFeed {}

test "a group whose acknowledgment is lost or wrong is sent again unchanged" {
  with_helpers(() => {
    result = Run { publisher: "forgetful" }.complete(lookalikes(4))
    expect result.exit_code == 0 and tally_in(result.stdout).published == 4
    expect Feed.groups().size == 2 and Feed.deliveries() == 8
    expect result.stderr.contains(
      "moves: the publisher failed: its answer doesn't fit the question"
    )
  })
}

test "no two groups have the same id, even in different runs into one feed" {
  with_helpers(() => {
    for _ in 0..2 {
      expect tally_in(in_memory.complete(lookalikes(4)).stdout).published == 4
    }

    expect Feed.groups().size == 4
  })
}

test "a publisher that's down stops the reading, and in the end the worker" {
  set_time_limit(120s)
  with_helpers(() => {
    result = Run { publisher: "silent" }.complete(lookalikes(600))
    tally = tally_in(result.stdout)
    expect result.exit_code == 1 and result.stderr.contains("giving up")
    expect desk.max_backlog * 2 <= tally.received < 300
    expect tally.unconfirmed?.moves == 2 and tally.withheld == tally.received - 2
  })
}

test "a group that wasn't acknowledged is sent first, unchanged and under its old id" {
  with_helpers(() => {
    input = lookalikes(2) + line_for(7, 50) + line_for(8, 50) + line_for(9, 90)
    down = Run { ..on_folder, resolvers: 1, patience: 20s, publisher: "silent" }
    first = down.complete(input)
    tally = tally_in(first.stdout)
    expect first.exit_code == 1 and first.stdout.contains(`"waiting":3,"unconfirmed":`)
    expect tally.withheld == 0 and tally.unconfirmed?.moves == 2

    second = down.complete()
    expect second.exit_code == 1 and tally_in(second.stdout) == tally

    expect on_folder.complete_well(line_for(10, 90)).published == 6
    expect Feed.groups()[0] == tally.unconfirmed
  })
}

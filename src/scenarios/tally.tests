// What the tally and the exit code say.
import server/scenarios { CommandResult }
import ../group
import ../tally { Withheld }
import ./helpers/lines { gottsunda, line_for, lookalikes }
import ./helpers/runs { Run, in_memory, on_folder }
import ./helpers/scene { FakeFeed, Feed, summaries, tally_in, with_helpers }

with scenarios, Feed = FakeFeed {}

test "each report is published or counted, and the end of the input drains the rest" {
  with_helpers(() => {
    input = line_for(1, 30)
      + line_for(2, 31)
      + "\n"
      + line_for(3, 52)
      + line_for(4, 57, gottsunda)
      + line_for(5, 90)
      + line_for(6, 30, "Atlantis").trim()
    expect in_memory.complete(input) == CommandResult {
      stdout: `{"received":6,"published":4,"withheld":2,"withheld_because":{"invalid":0,`
        + `"unknown_address":1,"lookup_failed":0,"no_company":1,"stopped":0}}`
        + "\n",
    }

    expect summaries() == ["2 aged 30-34 from Vaksala", "2 aged 50-59 from Uppsala"]
  })
}

test "a run that ends with only an unconfirmed group exits with 1" {
  with_helpers(() => {
    result = Run { publisher: "silent" }.complete(lookalikes(2))
    tally = tally_in(result.stdout)
    expect result.exit_code == 1 and tally.withheld == 0 and tally.unconfirmed?.moves == 2
  })
}

test "the exit code speaks for this run alone" {
  with_helpers(() => {
    expect on_folder.complete("nonsense\n").exit_code == 1
    expect on_folder.complete_well().withheld_because == Withheld { invalid: 1 }
    expect on_folder.complete("nonsense\n").exit_code == 1
  })
}

test "whatever fails, the tally agrees with the feed" {
  set_time_limit(120s)
  with_helpers(() => {
    input = lookalikes(3) + line_for(7, 57, gottsunda) + line_for(8, 90)
    result = simulate(() => Run { resolvers: 2 }.complete(input))
    in_feed = Feed.groups().sum(group => group.moves)
    expect in_feed <= 5

    // A worker that was killed prints nothing.
    if result.stdout.is_empty() {
      expect result.exit_code != 0
      return
    }

    tally = tally_in(result.stdout)
    in_doubt = tally.unconfirmed?.moves else 0
    expect tally.published + tally.withheld + in_doubt == tally.received
    expect in_feed == tally.published or in_feed == tally.published + in_doubt
  })
}

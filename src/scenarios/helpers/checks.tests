// What several scenarios expect of a run.
import server/scenarios { main_host }
import ../../tally { Tally, Withheld }
import ./lines { lookalikes }
import ./runs { Run }
import ./scene { tally_in }

// The exact line of a tally that has had a withdrawal.
pub fn tally_line(
  received: Int,
  published: Int,
  withdrawn: Int,
  withdrawals: Int = 1,
  invalid: Int = 0,
  no_company: Int = 0,
  waiting: Int? = none,
) -> Text {
  counts = "\"received\":{received},\"withdrawals\":{withdrawals},\"published\":{published}"
  withheld = "\"withheld\":{invalid + no_company + withdrawn}"
  reasons = "\"invalid\":{invalid},\"unknown_address\":0,\"lookup_failed\":0,"
    + "\"no_company\":{no_company},\"stopped\":0,\"withdrawn\":{withdrawn}"
  kept = waiting.map(count => ",\"waiting\":{count}") else ""
  "\{{counts},{withheld},\"withheld_because\":\{{reasons}}{kept}}\n"
}

// Gives the exit code, and the tally's received, published, invalid, no_company and waiting.
pub fn counts_after(run: Run, input: Str) -> (Int, List<Int>) {
  result = run.complete(input)
  if result.stdout.is_empty() { return (result.exit_code, []) }
  Tally { received, withdrawals, published, withheld, withheld_because, waiting, unconfirmed } =
    tally_in(result.stdout)
  Withheld { invalid, no_company, .. } = withheld_because
  expect withheld == invalid + no_company and unconfirmed is none and withdrawals is none
  (result.exit_code, [received, published, invalid, no_company, waiting else panic("it's kept")])
}

// The line that a repeated batch logs.
pub fn skipped(count: Int) -> Text {
  "moves: skipped {count} of the batch's lines, which an earlier run received\n"
}

// The run has to read no input, print no tally and leave the disk as it was.
pub fn expect_refusal(run: Run, reason: Str) {
  files = main_host().edit_disk(disk => copy disk.files)
  reads = Stdin.read.calls.size
  result = run.complete(lookalikes(2))
  expect result.exit_code == 2 and result.stdout == "" and result.stderr.contains(reason)
  expect main_host().edit_disk(disk => copy disk.files) == files and Stdin.read.calls.size == reads
}

// A folder that an older version left still works.
import codec
import server/scenarios { CommandResult, write_file }
import ../tally { Withheld }
import ./helpers/checks { skipped }
import ./helpers/lines { lookalikes, withdrawal }
import ./helpers/runs { Run, no_limits, on_folder }
import ./helpers/scene { FakeFeed, Feed, summaries, tally_in, with_helpers }

with scenarios, Feed = FakeFeed {}

// The last release without withdrawals left this, after two runs and a kill. People 1 and 2 (aged
// 30) are in a group that was sent. 3 and 4 (50) are in one that wasn't, from late in the first
// run, and 6 and 7 (70) in another. 5 (90) is waiting, 8 (10) is resolving, and a line was invalid.
const old_folder = """
  bW92ZXMgc3RhdGUgMQo4AgAAAAAAAB3CD5IMWHRjJgEAAAAAAAD1KUKA016lWIoxFA4dwTukbvd4GJ02wfjFRtJy6IIr
  CKqNHqbLUoufZAYYMGAAheE+sUKsncCoObYBAAAAAAKiAkR88n/ALbGiBFAtMENh1iD9hDBDF2HdZWHWQ0MvMQEYHkND
  L2JhQUNhQUMZywGEMEMXYd1lYdZDQy8yAhgeQ0MvYmFBQ2FBQxl3CcAtsaIEUC0wQ2HWIP2EMEMXYd1lYdZDQy8zAxgy
  Q0MvYmFBQ2FBQxr4xy2EMEMXYd1lYdZDQy80BBgyQ0MvYmFBQ2FBQxrgyC1iQ21vbgZDdHVlWCRlNjI4NWE2Ny02M2Zj
  LTRjMmUtYjVkNC04OGE4ZTc2Y2FkNmRiBYRQLTBDYdYg/YQwQxdh3WVh1kNDLzUFGFpDQy9iYUFDYUFDOqTuMD8AAAAA
  AAAAU1/QOyCLSZyCMRRj7IIrCKqNHgvPUoufZAYZlQNhwc66WCRlNjI4NWE2Ny02M2ZjLTRjMmUtYjVkNC04OGE4ZTc2
  Y2FkNmSFAAAAAAAAABv9+6PdxU14gjEUY+yCKwiqjR6w4VWLn2QGGjoWA2bCug0GhDBDF2HdZWHWQ0MvNgYYRkNDL2LC
  ug0HhDBDF2HdZWHWQ0MvNwcYRkNDL2LCug0IhDBDF2HdZWHWR0Mvc2xvdzgICkNDL2LEkLIGYUFDYUFDGQAExJCyB2FB
  Q2FBQxkyC8IPhMAtsUIGBw==
  """

fn write_old_folder() {
  write_file("held/moves.state", codec.from_base64(old_folder) else panic("it's base64"))
}

// Nothing comes due, whatever the date.
const timeless = Run { ..on_folder, deadline: 1000000h }

test "a folder from before withdrawals goes on as it would have" {
  with_helpers(() => {
    write_old_folder()
    expect Run { ..timeless, batch: "tue" }.complete(lookalikes(3)) == CommandResult {
      stdout: `{"received":9,"published":6,"withheld":1,"withheld_because":{"invalid":1,`
        + `"unknown_address":0,"lookup_failed":0,"no_company":0,"stopped":0},"waiting":2}`
        + "\n",
      stderr: skipped(3),
    }

    expect summaries() == ["2 aged 30-34 from C", "2 aged 50-54 from C", "2 aged 70-74 from C"]
    expect Feed.groups()[0].id == "e6285a67-63fc-4c2e-b5d4-88a8e76cad6d"
    expect Run { ..timeless, drain: true }.complete_well().published == 8
  })
}

test "reports in a folder from before withdrawals can be withdrawn, unless they were sent" {
  with_helpers(() => {
    write_old_folder()
    input = List.filled_by(4, at => withdrawal([1, 3, 5, 8][at])).join("")
    result = Run { ..timeless, drain: true, publisher: "forgetful" }.complete(input)
    expect result.stderr.lines()
        .filter(line => line.contains("withdrew"))
        .map(line => line.last_bytes(1))
      == ["0", "1", "1", "1"]
    tally = tally_in(result.stdout)
    expect tally.withheld_because == Withheld { invalid: 1, no_company: 1, withdrawn: 3 }
    expect tally.waiting == 0 and summaries() == ["2 aged 30-34 from C", "2 aged 70-74 from C"]
  })
}

test "an older folder's batches count as finished, and it only remembers --min-people" {
  with_helpers(() => {
    write_old_folder()
    worker = Run { ..no_limits, resolver: "silent", state: "held", batch: "wed" }.start()
    worker.close_input()

    // The lookup that it left gets the default deadline.
    expect worker.wait_for_exit(59s) is none and worker.wait_for_exit(2s) == 1
    expect Feed.groups().size == 3
  })
}

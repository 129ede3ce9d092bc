import codec
import ./report { Person }

const monday = Moment.from_seconds(1_800_000_000)

fn report_of(person: Person) -> Report {
  Report { person, age: 30, origin: "a {person}", destination: "b" }
}

fn resolve(id: Id, arrived: Duration) -> Change {
  :resolve(id: id, origin: ["C"], destination: ["M"], arrived: arrived)
}

// After a minute, person 0 is resolving, 1 and 4 are waiting, 2 and 3 are in a group that has been
// sent, and a line has been withheld.
fn busy() -> Kept {
  var kept = Kept.new(2, monday), changes = List<Change>()
  for id in 0..5 { changes.push(:admit(id, report_of(id))) }
  for id in reverse 1..5 { changes.push(resolve(id, 10s * id)) }
  changes.extend([:reject(:invalid), :gather(:country, [2, 3]), :send("a")])
  kept.update(Update { saved_at: Time { elapsed: 1m, date: monday + 1m }, changes })
  kept
}

test "a report is kept until it's published or withheld" {
  var kept = busy()
  expect bytes.try_decode<Kept>(bytes.encode(kept)) == kept

  last_changes: List<Change> = [
    :withhold(0, :lookup_failed),
    :withhold(1, :no_company),
    :withhold(4, :no_company),
    :send("a"),
    :acknowledge,
  ]
  for change in last_changes {
    expect kept.has_reports()
    kept.apply(change)
  }

  withheld = Counts { invalid: 1, lookup_failed: 1, no_company: 2 }
  expect kept == Kept { min_people: 2, saved_at: kept.saved_at, published: 2, withheld }
  expect not kept.has_reports()
}

test "a change that would lose a report, use one twice or rename a group doesn't fit" {
  var kept = busy()
  change = each<Change>(
    :admit(0, report_of(9)),
    resolve(1, 0s),
    resolve(2, 0s),
    :withhold(2, :no_company),
    :gather(:country, [1, 1]),
    :gather(:country, [1, 2]),
    :send("b"),
    :withdraw_from_group(at: 0, person: 2),
    :break_up(at: 0),
    :break_up(at: 1),
  )
  expect kept.apply(change) fails Misfit {}
}

test "a new run numbers grouped and waiting reports oldest first, and lookups after them" {
  var kept = busy()
  kept.start_run(monday + 1m, batch: none)
  expect kept.waiting.map((id, resolved) => (id, resolved.report.person)) == [(1, 1), (4, 4)]
  expect kept.outbox[0].members.map(member => (member.id, member.report.person)) == [(2, 2), (3, 3)]
  expect kept.resolving.map((id, report) => (id, report.person)) == [(5, 0)]
}

test "the time between runs counts, unless the clock went back" {
  var kept = busy()
  (gap, counted) = each((0s, 0s), (24h, 24h), (-1s, 0s), (-24h, 0s))
  kept.start_run(monday + 1m + gap, batch: none)
  kept.start_run(monday + 1m + gap + 5s, batch: none)
  expect kept.waiting.map((_, resolved) => -resolved.arrived) == [55s + counted, 25s + counted]
  expect kept.outbox[0].members.map(member => -member.arrived) == [45s + counted, 35s + counted]
}

test "a withdrawal is a line of the batch, and the rest of a broken group are kept as waiting" {
  var kept = Kept { ..busy(), batch: "mon" }
  changes: List<Change> = [
    :gather(:country, [1, 4]),
    :count_withdrawal,
    :withdraw_from_group(at: 1, person: 4),
    :break_up(at: 1),
  ]
  for change in changes { kept.apply(change) }
  expect kept.withdrawals == 1 and kept.lines_of_batch() == 1 and kept.withheld.withdrawn == 1
  expect kept.waiting.values() == [busy().waiting[1]] and kept.outbox == busy().outbox
}

// These are the bytes that the last version wrote, when `withdrawn` was optional everywhere.
test "the withheld counts are saved and read as they always were" {
  (withheld, saved) =
    each((Counts {}, "0000e0000000"), (Counts { invalid: 1, withdrawn: 3 }, "010003000000"))
  kept = Kept { ..Kept.new(2, Moment.epoch()), withheld }
  start = "8e31140e1d6c21c13b894ba46ef7785493189d36c1f8c546d272e87af6822b08aa8d000060e000e0"
  hex = "{start}86e13eb1429661ac9dc0a839b6{saved}02006060e0e060e0"
  expect codec.hex(bytes.encode(kept)) == hex
  expect bytes.try_decode<Kept>(codec.from_hex(hex) else panic("it's hex")) == kept
}

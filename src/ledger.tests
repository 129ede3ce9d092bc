import json
import ./report { Household }
import ./tally { Withheld }

// Two groups of two are in the outbox, one report is waiting and one is resolving.
fn busy_ledger() -> Ledger {
  var ledger = Ledger.new(2)
  arrived = MonotonicTime.distant_past()
  for person in 0..5 {
    (id, household) = (ledger.admit_kept(person), Household("a {person}", "b"))
    ledger.resolve(Move { id, person, household, age: 30, origin: [], destination: [], arrived })
  }

  _ = ledger.admit_kept(5)
  ledger.gather(:country, [0, 1])
  ledger.gather(:county_10, [2, 4])
  ledger
}

test "a group is sent unchanged until its own id is acknowledged" {
  var ledger = busy_ledger()
  expect not ledger.acknowledge("a")
  first = ledger.send("a")
  expect first?.id == "a" and ledger.send("b") == first
  expect not ledger.acknowledge("b") and ledger.published == 0

  expect ledger.acknowledge("a") and not ledger.acknowledge("a") and ledger.published == 2
  expect ledger.send("c")?.max_age == 39 and ledger.acknowledge("c")
  expect ledger.send("d") is none and ledger.published == 4
}

test "the final tally withholds all that wasn't sent" {
  var ledger = busy_ledger()
  ledger.withhold(3, :no_company)
  expect ledger.final_tally(is_kept: false) == Tally {
    received: 6,
    published: 0,
    withheld: 6,
    withheld_because: Withheld { no_company: 1, stopped: 5 },
    unconfirmed: none,
  }
}

test "a group that may have been published isn't called withheld" {
  var ledger = busy_ledger()
  sent = ledger.send("a")
  tally = ledger.final_tally(is_kept: false)
  expect tally.unconfirmed == sent and tally.withheld == 4 and tally.published == 0
}

test "if reports are kept, all that wasn't sent is waiting" {
  var ledger = busy_ledger()
  expect ledger.final_tally(is_kept: true).waiting == 6
  sent = ledger.send("a")
  tally = ledger.final_tally(is_kept: true)
  expect tally.unconfirmed == sent and tally.waiting == 4 and tally.withheld == 0
}

test "a group that loses a report goes on if it's still a crowd, and otherwise breaks up" {
  var ledger = busy_ledger()
  ledger.resolve(Move { ..ledger.waiting[3], id: 5, person: 5, household: Household("c", "d") })
  id = ledger.admit_kept(6)
  ledger.resolve(Move { ..ledger.waiting[3], id, person: 6 })
  ledger.gather(:county_20, [3, 5, 6])
  expect ledger.withdraw_from_group(2, person: 3) is none
  expect ledger.outbox[2].release("a").moves == 2 and ledger.outbox[2].profile.max_age == 39

  expect ledger.withdraw_from_group(1, person: 2)?.map(move => move.id) == [4]
  expect ledger.waiting.keys() == [4] and ledger.outbox.size == 2
  expect ledger.withheld == Counts { withdrawn: 2 }
}

test "the tally mentions withdrawals once there has been one, even if it took nothing" {
  var ledger = Ledger.new(2)
  expect not json.encode(ledger.final_tally(is_kept: false)).contains("withdraw")
  ledger.count_withdrawal()
  tally = json.encode(ledger.final_tally(is_kept: false))
  expect tally.starts_with(`{"received":0,"withdrawals":1,`)
  expect tally.ends_with(`"stopped":0,"withdrawn":0}}`)
}

import ./report { Household }

// Two groups of two are in the outbox, one report is waiting and one is resolving.
fn busy_ledger() -> Ledger {
  var ledger = Ledger.new(2)
  arrived = MonotonicTime.distant_past()
  for person in 0..5 {
    (id, household) = (ledger.admit(person), Household("a {person}", "b"))
    ledger.resolve(Move { id, person, household, age: 30, origin: [], destination: [], arrived })
  }

  _ = ledger.admit(5)
  ledger.gather(:country, [0, 1])
  ledger.gather(:county_10, [2, 4])
  ledger
}

test "a group is sent unchanged until its own id is acknowledged" {
  var ledger = busy_ledger()
  expect not ledger.acknowledge("a")
  first = ledger.send("a")
  expect first?.id == "a" and ledger.send("b") == first
  expect not ledger.acknowledge("b") and ledger.published == 0

  expect ledger.acknowledge("a") and not ledger.acknowledge("a") and ledger.published == 2
  expect ledger.send("c")?.max_age == 39 and ledger.acknowledge("c")
  expect ledger.send("d") is none and ledger.published == 4
}

test "the final tally withholds all that wasn't sent" {
  var ledger = busy_ledger()
  ledger.withhold(3, :no_company)
  expect ledger.final_tally() == Tally {
    received: 6,
    published: 0,
    withheld: 6,
    withheld_because: Withheld { no_company: 1, stopped: 5 },
    unconfirmed: none,
  }
}

test "a group that may have been published isn't called withheld" {
  var ledger = busy_ledger()
  sent = ledger.send("a")
  tally = ledger.final_tally()
  expect tally.unconfirmed == sent and tally.withheld == 4 and tally.published == 0
}

test "if reports are kept, all that wasn't sent is waiting" {
  var ledger = busy_ledger()
  expect ledger.final_tally(is_kept: true).waiting == 6
  sent = ledger.send("a")
  tally = ledger.final_tally(is_kept: true)
  expect tally.unconfirmed == sent and tally.waiting == 4 and tally.withheld == 0
}

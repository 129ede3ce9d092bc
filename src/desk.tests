import ./report { Household }

test "the desk is backed up just while 100 groups are unacknowledged" {
  now = MonotonicTime.distant_past()
  var state = State.new(Policy { min_people: 2, deadline: 1m, max_waiting: 10 })
  for person in 0..200 {
    expect not state.is_backed_up()
    household = Household("a {person}", "b")
    move = Move { id: state.admit(), person, household, age: 30, origin: ["C"], destination: ["M"] }
    state.resolve(move, now, now)
  }

  expect state.is_backed_up()
  expect state.send("a") is not none and state.is_backed_up()
  expect state.acknowledge("a") and not state.is_backed_up()
}

import ./report { Age, Area }

const start = MonotonicTime.distant_past()
const luthagen: Area = ["Uppsala län", "Uppsala", "Luthagen"]
const gottsunda: Area = ["Uppsala län", "Uppsala", "Gottsunda"]
const linero: Area = ["Skåne län", "Lund", "Linero"]

// With this deadline, a move reaches another level every 10 s.
fn planner_for(min_people: MinPeople, max_waiting: Size = 100) -> Planner {
  Planner.new(Policy { min_people, deadline: 80s, max_waiting })
}

fn Planner.arrive(
  edit self,
  at: Duration,
  id: Id,
  person: Person,
  age: Age,
  origin: Area = luthagen,
) {
  @add(Move { id, person, age, origin, destination: linero }, start + at, start + at)
}

fn Planner.decisions_at(edit self, at: Duration) -> List<Decision> {
  @advance(start + at)
  @take_decisions()
}

test "close lookalikes go out at once" {
  var planner = planner_for(2)
  planner.arrive(0s, 0, person: 1, age: 30)
  planner.arrive(1s, 1, person: 2, age: 34)
  expect planner.take_decisions() == [:gather(:district_5, [0, 1])]
  expect planner.next_due() is none
}

test "others wait for the level at which they look alike" {
  var planner = planner_for(2)
  planner.arrive(0s, 0, person: 1, age: 30)
  planner.arrive(5s, 1, person: 2, age: 35, origin: gottsunda)
  expect planner.next_due() == start + 10s
  expect planner.decisions_at(19999ms) == []
  expect planner.decisions_at(20s) == [:gather(:municipality_10, [0, 1])]
}

test "an old move borrows no more young ones than it needs" {
  var planner = planner_for(2)
  planner.arrive(0s, 0, person: 1, age: 90, origin: linero)
  planner.arrive(68s, 1, person: 2, age: 10)
  planner.arrive(69s, 2, person: 3, age: 50)
  expect planner.decisions_at(70s) == [:gather(:country, [0, 1])]
}

test "one person's moves are no company for each other, even in the drain" {
  var planner = planner_for(2)
  for id in 0..3 { planner.arrive(10s * id, id, person: 1, age: 30) }
  expect planner.decisions_at(79999ms) == [] and planner.decisions_at(80s) == [:withhold(0)]
  planner.drain(start + 80s)
  expect planner.take_decisions() == [:withhold(1), :withhold(2)]
}

test "the drain keeps as much detail as it can" {
  var planner = planner_for(2)
  planner.arrive(0s, 0, person: 1, age: 90)
  planner.arrive(0s, 1, person: 2, age: 30)
  planner.arrive(0s, 2, person: 3, age: 31, origin: gottsunda)
  planner.drain(start)
  expect planner.take_decisions() == [:gather(:municipality_5, [1, 2]), :withhold(0)]
}

test "when there's no room, the oldest move gives up detail early" {
  var planner = planner_for(2, max_waiting: 2)
  for id, age in [20, 90, 35] { planner.arrive(0s, id, person: id, age: age) }
  expect planner.take_decisions() == [:gather(:county_20, [0, 2])]
}

import random
import ./report { Age, Area, Household, Person }

const start = MonotonicTime.distant_past()
const luthagen: Area = ["Uppsala län", "Uppsala", "Luthagen"]
const gottsunda: Area = ["Uppsala län", "Uppsala", "Gottsunda"]
const linero: Area = ["Skåne län", "Lund", "Linero"]

// With this deadline, a move reaches another level every 10 s.
fn planner_for(min_people: MinPeople, max_waiting: Size = 100) -> Planner {
  Planner.new(Policy { min_people, deadline: 80s, max_waiting })
}

fn Planner.arrive(
  edit self,
  at: Duration,
  id: Id,
  person: Person,
  age: Age,
  origin: Area = luthagen,
  house: Int? = none,
) {
  household = Household("Storgatan {house else id}", "Skolgatan 1")
  arrived = start + at
  @add(Move { id, person, household, age, origin, destination: linero, arrived }, arrived)
}

fn Planner.decisions_at(edit self, at: Duration) -> List<Decision> {
  @advance(start + at)
  @take_decisions()
}

test "close lookalikes go out at once" {
  var planner = planner_for(2)
  planner.arrive(0s, 0, person: 1, age: 30)
  planner.arrive(1s, 1, person: 2, age: 34)
  expect planner.take_decisions() == [:gather(:district_5, [0, 1])]
  expect planner.next_due() is none
}

test "others wait for the level at which they look alike" {
  var planner = planner_for(2)
  planner.arrive(0s, 0, person: 1, age: 30)
  planner.arrive(5s, 1, person: 2, age: 35, origin: gottsunda)
  expect planner.next_due() == start + 10s
  expect planner.decisions_at(19999ms) == []
  expect planner.decisions_at(20s) == [:gather(:municipality_10, [0, 1])]
}

test "an old move borrows no more young ones than it needs" {
  var planner = planner_for(2)
  planner.arrive(0s, 0, person: 1, age: 90, origin: linero)
  planner.arrive(68s, 1, person: 2, age: 10)
  planner.arrive(69s, 2, person: 3, age: 50)
  expect planner.decisions_at(70s) == [:gather(:country, [0, 1])]
}

test "a group that's short of households borrows young moves, oldest first, until it isn't" {
  var planner = planner_for(2)
  for id in 0..2 {
    planner.arrive(0s, id, person: id, age: 90, origin: linero, house: 0)
  }

  planner.arrive(67s, 2, person: 2, age: 90, origin: linero, house: 0)
  planner.arrive(68s, 3, person: 3, age: 10)
  planner.arrive(69s, 4, person: 4, age: 50)
  expect planner.decisions_at(70s) == [:gather(:country, [0, 1, 2, 3])]
}

test "one person's moves are no company for each other, even in the drain" {
  var planner = planner_for(2)
  for id in 0..3 { planner.arrive(10s * id, id, person: 1, age: 30) }
  expect planner.decisions_at(79999ms) == [] and planner.decisions_at(80s) == [:withhold(0)]
  planner.drain(start + 80s)
  expect planner.take_decisions() == [:withhold(1), :withhold(2)]
}

test "the drain keeps as much detail as it can" {
  var planner = planner_for(2)
  planner.arrive(0s, 0, person: 1, age: 90)
  planner.arrive(0s, 1, person: 2, age: 30)
  planner.arrive(0s, 2, person: 3, age: 31, origin: gottsunda)
  planner.drain(start)
  expect planner.take_decisions() == [:gather(:municipality_5, [1, 2]), :withhold(0)]
}

test "when there's no room, the oldest move gives up detail early" {
  var planner = planner_for(2, max_waiting: 2)
  for id, age in [20, 90, 35] { planner.arrive(0s, id, person: id, age: age) }
  expect planner.take_decisions() == [:gather(:county_20, [0, 2])]
}

test "a move that's only known to its county looks like no district, until the county level" {
  var planner = planner_for(2)
  planner.arrive(0s, 0, person: 1, age: 30, origin: ["Uppsala län"])
  planner.arrive(0s, 1, person: 2, age: 30)
  expect planner.decisions_at(29999ms) == []
  expect planner.decisions_at(30s) == [:gather(:county_10, [0, 1])]
}

test "names below the district don't keep lookalikes apart" {
  var planner = planner_for(2)
  planner.arrive(0s, 0, person: 1, age: 30, origin: luthagen + ["Block 4"])
  planner.arrive(0s, 1, person: 2, age: 30)
  expect planner.take_decisions() == [:gather(:district_5, [0, 1])]
}

test "moves that are put back overdue get their sharpest level, before any is withheld" {
  var planner = planner_for(2)
  planner.arrive(0s, 0, person: 1, age: 90)
  planner.arrive(0s, 1, person: 2, age: 30)
  planner.arrive(5s, 2, person: 3, age: 31, origin: gottsunda)
  planner.go_on(planner.policy, 24h)
  expect planner.take_decisions() == [:gather(:municipality_5, [1, 2]), :withhold(0)]
}

test "overdue moves that wait again all get their sharpest level, before any is withheld" {
  var planner = planner_for(3)
  planner.arrive(0s, 0, person: 1, age: 30)
  planner.arrive(0s, 1, person: 2, age: 35)
  moves: List<Move> = [0, 1].map(id => copy planner.room.get(id) else panic("it's waiting"))
  for id in 0..2 { planner.withdraw(id) }
  planner.arrive(100s, 2, person: 3, age: 31)
  planner.wait_again(moves, start + 100s)
  expect planner.take_decisions() == [:gather(:municipality_10, [0, 1, 2])]
}

// A plain version, which keeps one list and searches all of it at every turn.
type Model { policy: Policy, held: List<Move> = [], decisions: List<Decision> = [] }

// The years in an age range, and the names in an area, at each level.
const rungs: List<(Int, Size)> = [
  (5, 3),
  (5, 2),
  (10, 2),
  (10, 1),
  (20, 1),
  (40, 1),
  (999, 1),
  (999, 0),
]

fn look_alike(a: Move, b: Move, rung: Int) -> Bool {
  (years, names) = rungs[rung]
  a.age / years == b.age / years and every at in 0..names {
    a.origin.get(at) == b.origin.get(at) and a.destination.get(at) == b.destination.get(at)
  }
}

fn Model.is_short(self, held: [Move]) -> Bool {
  Set.of(held.map(each => each.person)).size < @policy.min_people
    or Set.of(held.map(each => each.household)).size < @policy.min_people
}

fn Model.has_reached(self, held: Move, rung: Int, now: Duration) -> Bool {
  (start + now - held.arrived) * 8 >= @policy.deadline * rung
}

fn Model.gather(edit self, move: Move, rung: Int, now: Duration) -> Bool {
  var members = List<Move>()
  for held in @held.filter(each => look_alike(each, move, rung)) {
    if @has_reached(held, rung, now) or @is_short(members) { members.push(held) }
  }

  if @is_short(members) { return false }
  @held.retain(held => not members.has(held))
  @decisions.push(:gather(Level.all[rung], members.map(held => held.id)))
  true
}

fn Model.withhold_oldest(edit self) { @decisions.push(:withhold(@held.remove(0).id)) }

fn Model.settle(edit self, now: Duration) {
  for rung in 0..rungs.size {
    for held in copy @held {
      if @held.has(held) and @has_reached(held, rung, now) { _ = @gather(held, rung, now) }
    }
  }

  while @held.first() is some(held) and start + now - held.arrived >= @policy.deadline {
    @withhold_oldest()
  }
}

fn Model.add(edit self, held: Move, now: Duration) {
  @settle(now)
  @held.push(held)
  @held.sort_by(each => each.id)
  @settle(now)
  if @held.size > @policy.max_waiting { @hurry_oldest(now) }
}

fn Model.hurry_oldest(edit self, now: Duration) {
  oldest = copy @held[0]
  for rung in 0..rungs.size {
    if @gather(oldest, rung, now) { return }
  }

  @withhold_oldest()
}

// A later run's limits apply at once to everything that waits.
fn Model.go_on(edit self, policy: Policy, now: Duration) {
  @policy = policy
  @settle(now)
  while @held.size > policy.max_waiting { @hurry_oldest(now) }
}

fn Model.wait_again(edit self, moves: [Move], now: Duration) {
  @settle(now)
  @held.extend(moves)
  @held.sort_by(each => each.id)
  @go_on(@policy, now)
}

fn Planner.go_on(edit self, policy: Policy, now: Duration) {
  var next = Planner.new(policy), waiting = copy @room.first()
  while waiting is some(move) {
    next.put_back(move)
    waiting = @room.first_after(move.id)
  }

  next.catch_up(start + now)
  self = next
}

// A resolver may give any number of names, and two areas may end in the same ones.
const places: List<Area> = [
  luthagen,
  gottsunda,
  linero,
  ["Uppsala län", "Enköping", "Boglösa"],
  ["Uppsala län"],
  ["Uppsala län", "Uppsala"],
  ["Uppsala län", "Uppsala", "Luthagen", "Block 4"],
  ["Uppsala län", "Uppsala", "Luthagen", "Block 5", "Stair B"],
  ["Skåne län", "Uppsala", "Luthagen"],
]

// Runs random arrivals, resolved out of order, through both. Some waits end exactly on a level, and
// some sleep through several. Now and then a later run may take over, with other limits,
// or a person's moves may be withdrawn, and some that were gathered come back.
test "the planner agrees with a plain list" (seed: u32, has_later_runs: Bool, withdraws: Bool) {
  var rng = random.new(seed)
  var policy = Policy {
    min_people: rng.between(2, 4),
    deadline: 80s,
    max_waiting: rng.between(4, 12),
  }

  var planner = Planner.new(policy), model = Model { policy }
  var now = 0s, resolving = List<Move>(), all = List<Move>(), gathered = List<Move>()
  population = rng.between(2, 12)
  houses = [2, 3, 5, 1000][rng.below(4)]

  // Each run keeps to a few places and ages, so that it has lookalikes at the sharp levels too.
  origins = List.filled_by(4, _ => places[rng.below(places.size)])
  destinations = List.filled_by(2, _ => places[rng.below(places.size)])
  youngest = [0, 28, 68, 110][rng.below(4)]
  for id in 0..40 {
    move = Move {
      id,
      person: rng.below(population),
      household: Household("Storgatan {rng.below(houses)}", "Skolgatan 1"),
      age: youngest + rng.between(0, 20),
      origin: origins[rng.below(4)],
      destination: destinations[rng.below(2)],
      arrived: start + now,
    }

    resolving.push(move)
    all.push(move)
    if rng.chance(0.4) {
      now += 5s * rng.below(if rng.chance(0.1) { 20 } else { 3 })
    }

    while not resolving.is_empty() and rng.chance(0.6) {
      held = resolving.remove(rng.below(resolving.size))
      planner.add(held, start + now)
      model.add(held, now)
      expect planner.room.size() <= policy.max_waiting
    }

    // The planner is only woken when it asked to be.
    if planner.next_due() is some(due) and due <= start + now { planner.advance(start + now) }
    model.settle(now)
    for decision in model.decisions {
      if decision is :gather(_, ids) { gathered.extend(ids.map(each => all[each])) }
    }

    expect planner.take_decisions() == replace(edit model.decisions, [])
    expect every each in 0..=id {
      if planner.room.get(each) is some(waiting) { start + now - waiting.arrived < policy.deadline }
    }

    if withdraws and rng.chance(0.3) {
      person = rng.below(population)
      for each in planner.room.ids_of(person) { planner.withdraw(each) }
      model.held.retain(held => held.person != person)
      returned = gathered.split_off(rng.below(gathered.size + 1))
      now += 5s * rng.below(3)
      planner.wait_again(returned, start + now)
      model.wait_again(returned, now)

      // Groups that form at one level and at one moment may come in any order.
      (found, expected) = (planner.take_decisions(), replace(edit model.decisions, []))
      expect found.size == expected.size and expected.all(decision => found.has(decision))
    }

    if has_later_runs and rng.chance(0.15) {
      now += 5s * rng.below(10)
      policy.deadline = 40s * rng.between(1, 4)
      policy.max_waiting = rng.between(4, 12)
      planner.go_on(policy, now)
      model.go_on(policy, now)
      expect planner.take_decisions() == replace(edit model.decisions, [])
    }
  }

  planner.drain(start + now)
  model.settle(now + policy.deadline)
  expect planner.take_decisions() == model.decisions
  expect planner.room.size() == 0
}

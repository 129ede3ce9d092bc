// Decides which waiting moves go out together, and when. It only proposes, and the desk enters its
// decisions in the ledger.
//
// A move reaches the levels of blur at even intervals between its arrival and its deadline. As soon
// as it has enough lookalikes at a level that it has reached, they form a group.
must only panic explicitly

import sorted
import ./blur { Level }
import ./group { MinPeople, is_crowd }
import ./report { Id, Move }
import ./room { Room }

pub data Policy { min_people: MinPeople, deadline: Duration, max_waiting: Size }

pub type Decision = gather(Level, List<Id>) | withhold(Id)

// The decision names just these moves, and if it gathers them, they're a crowd.
pub spec fn Decision.is_sound(self, min_people: MinPeople, moves: [Move]) -> Bool {
  match self {
    :gather(level, ids) => ids == moves.map(move => move.id) and is_crowd(min_people, level, moves)
    :withhold(id) => moves.size == 1 and moves[0].id == id
  }
}

pub type Planner {
  pub readonly policy: Policy,
  // A move with a lower id never arrived later, so the order of ids is oldest first.
  pub readonly room: Room = Room.new(),
  // For each level, the moves up to this id have already reached it and looked for company there.
  last_to_reach: List<Id?> = List.filled(Level.all.size, none),
  pub readonly decisions: List<Decision> = [],
  // The moves that each decision is about.
  pub readonly decided: ProofOnly<List<List<Move>>> = proof_only([]),
}
  claim @last_to_reach.size == Level.all.size and @decided.size == @decisions.size
  // It never proposes a bad group.
  claim every at, decision in @decisions { decision.is_sound(@policy.min_people, @decided[at]) }
  // Only the first four of these bring a move in, and only the last two let one out.
  claim every method except [add, put_back, put_all_back, wait_again, withdraw, take_decisions] {
    every move: Move { @times_held(move) == (old self).times_held(move) }
  }
  claim every method {
    @policy.min_people == old @policy.min_people and @policy.max_waiting == old @policy.max_waiting
  }
  claim every method except [drain] { @policy.deadline == old @policy.deadline }

// How often the planner has this move, either waiting or in a decision.
pub spec fn Planner.times_held(self, move: Move) -> Int {
  Int(@room.get(move.id) == move) + times_in(@decided, move)
}

pub spec fn times_in(lists: [List<Move>], move: Move) -> Int {
  lists.sum(moves => moves.count_of(move))
}

pub fn Planner.new(policy: Policy) -> Planner {
  claim result.policy == policy and result.decisions.is_empty()
  claim result.room.size() == 0 and every id: Id { result.room.get(id) is none }

  Planner { policy }
}

// Moves may be added out of order, since some addresses take longer to resolve.
pub fn Planner.add(edit self, move: Move, now: MonotonicTime) {
  require @room.get(move.id) is none
  claim never panics except [sorted.SortedMap.count_one_more]  // That's at 2^48 moves.
  claim every other: Move {
    @times_held(other) == (old self).times_held(other) + Int(other == move)
  }

  claim if old @room.size() <= @policy.max_waiting { @room.size() <= @policy.max_waiting }

  @advance(now)
  @room.add(move)

  // This move may be the one that an older lookalike was waiting for.
  for level in Level.all {
    if @gather_if_due(move.id, level, now) { break }
  }

  @advance(now)
  if @room.size() > @policy.max_waiting { @hurry_oldest(now) }
}

// Brings in a move that an earlier run left waiting, or whose group has broken up. It decides
// nothing, since the move's closest lookalikes may not be back yet.
pub fn Planner.put_back(edit self, move: Move) {
  require @room.get(move.id) is none
  claim every other: Move {
    @times_held(other) == (old self).times_held(other) + Int(other == move)
  }

  @room.add(move)
}

pub fn Planner.put_all_back(edit self, moves: [Move]) {
  proved require moves.all_distinct(move => move.id)
  proved require every move in moves { @room.get(move.id) is none }
  claim every other: Move {
    @times_held(other) == (old self).times_held(other) + moves.count_of(other)
  }

  for at, move in moves {
    invariant every later in at..moves.size { @room.get(moves[later].id) is none }
    invariant every other: Move {
      @times_held(other) == (old self).times_held(other) + moves[..at].count_of(other)
    }

    @put_back(move)
  }
}

// Brings back moves whose groups have broken up. They all look for company at the levels that
// they've reached, before any is withheld or hurried.
pub fn Planner.wait_again(edit self, moves: [Move], now: MonotonicTime) {
  proved require moves.all_distinct(move => move.id)
  proved require every move in moves { @room.get(move.id) is none }
  claim never panics except [sorted.SortedMap.count_one_more]
  claim every other: Move {
    @times_held(other) == (old self).times_held(other) + moves.count_of(other)
  }

  claim @room.size() <= @policy.max_waiting

  @advance(now)
  @put_all_back(moves)
  for level in Level.all {
    for move in moves {
      if @room.get(move.id) is not none { _ = @gather_if_due(move.id, level, now) }
    }
  }

  @catch_up(now)
}

// Lets a waiting move go without a decision.
pub fn Planner.withdraw(edit self, id: Id) {
  require @room.get(id) is not none
  claim every other: Id {
    @room.get(other) == if other == id { none } else { (old @room).get(other) }
  }

  claim @decisions == old @decisions

  @room.remove(id)
}

// Applies this run's deadline, and then its limit, to the moves that were put back.
pub fn Planner.catch_up(edit self, now: MonotonicTime) {
  claim @room.size() <= @policy.max_waiting

  @advance(now)
  while @room.size() > @policy.max_waiting { @hurry_oldest(now) }
}

// Does all that has come due. Sharper levels go first, so that a late call loses no detail.
pub fn Planner.advance(edit self, now: MonotonicTime) {
  claim @room.is_part_of(old @room)

  // No move is left waiting past its deadline.
  claim if @room.is_oldest_first() {
    every id: Id {
      if @room.get(id) is some(waiting) { now - waiting.arrived < @policy.deadline }
    }
  }

  claim if @room.first() is some(oldest) { now - oldest.arrived < @policy.deadline }
  claim terminates

  for level in Level.all {
    invariant @room.is_part_of(old @room)

    while @next_to_reach(level) is some(next) and now >= @reaches(next.arrived, level) {
      decreases Int.max_value() - (@last_to_reach[Int(level)].map(last => last + 1) else 0)

      id = next.id
      @last_to_reach[Int(level)] = id
      _ = @try_to_gather(id, level, now)
    }
  }

  while @room.first() is some(oldest) and now >= @expires(oldest.arrived) {
    decreases @room.size()

    id = oldest.id
    @withhold(id)
  }
}

// Brings every deadline forward to now, which leaves nothing waiting.
pub fn Planner.drain(edit self, now: MonotonicTime) {
  claim @room.is_part_of(old @room)
  claim if (old @room).has_arrived_by(now) { @room.size() == 0 }

  @policy.deadline = 0s
  @advance(now)
}

// When `advance` next has something to do, or none if nothing is waiting.
pub fn Planner.next_due(self) -> MonotonicTime? {
  // It's never after a deadline.
  claim if @room.is_oldest_first() {
    every id: Id {
      if @room.get(id) is some(waiting) {
        result is some(due) and due <= waiting.arrived + @policy.deadline
      }
    }
  }

  oldest = try @room.first()
  var due = @expires(oldest.arrived)
  for level in Level.all {
    if @next_to_reach(level) is some(next) { due = min(due, @reaches(next.arrived, level)) }
  }

  due
}

pub fn Planner.take_decisions(edit self) -> List<Decision> {
  claim result == old @decisions and @decisions.is_empty() and identical(@room, old @room)

  @decided = proof_only([])
  replace(edit @decisions, [])
}

// Makes room, by giving the oldest move its last chance at every level now.
fn Planner.hurry_oldest(edit self, now: MonotonicTime) {
  require @room.size() > 0
  claim @room.size() < old @room.size()

  id = @room.first()?.id else never
  for level in Level.all {
    if @try_to_gather(id, level, now) { return }
  }

  @withhold(id)
}

// Tries to gather this move's crowd, if any of it has reached the level.
fn Planner.gather_if_due(edit self, id: Id, level: Level, now: MonotonicTime) -> Bool {
  require @room.get(id) is not none
  claim if not result { identical(self, old self) }
  claim @room.is_part_of(old @room)

  oldest = @room.crowd_of(id, level).oldest() else never
  now >= @reaches(oldest.arrived, level) and @try_to_gather(id, level, now)
}

// Forms a group from the crowd that this move is in, if it has enough people and households.
fn Planner.try_to_gather(edit self, id: Id, level: Level, now: MonotonicTime) -> Bool {
  require @room.get(id) is not none
  claim if result { @room.size() < old @room.size() } else { identical(self, old self) }
  claim @room.is_part_of(old @room)

  crowd = @room.crowd_of(id, level)
  members = crowd.choose(@policy.min_people, @time_to_reach(level), now) else return false
  spec moves = @room.moves(members)
  prove moves.map(move => move.person) == crowd.people_among(members)
  prove moves.map(move => move.household) == crowd.households_among(members)
  prove moves.map(move => move.id) == members
  prove is_crowd(@policy.min_people, level, moves)
  for at, member in members {
    invariant @room.size() == old @room.size() - at
    invariant every other: Id {
      @room.get(other) == if members[..at].has(other) { none } else { (old @room).get(other) }
    }

    invariant every move: Move {
      Int(@room.get(move.id) == move) + moves[..at].count_of(move)
        == Int((old @room).get(move.id) == move)
    }

    @room.remove(member)
  }

  @decided = proof_only(@decided + [moves])
  @decisions.push(:gather(level, members))
  true
}

fn Planner.withhold(edit self, id: Id) {
  require @room.get(id) is not none
  claim @room.size() < old @room.size() and @room.is_part_of(old @room)

  @decided = proof_only(@decided + [@room.moves([id])])
  @room.remove(id)
  @decisions.push(:withhold(id))
}

fn Planner.time_to_reach(self, level: Level) -> Duration {
  @policy.deadline / Level.all.size * Int(level)
}

fn Planner.reaches(self, arrived: MonotonicTime, level: Level) -> MonotonicTime {
  arrived + @time_to_reach(level)
}

fn Planner.expires(self, arrived: MonotonicTime) -> MonotonicTime { arrived + @policy.deadline }

fn Planner.next_to_reach(self, level: Level) -> read Move? {
  if @last_to_reach[Int(level)] is some(id) { @room.first_after(id) } else { @room.first() }
}

// Decides which waiting moves go out together, and when. It only proposes: the ledger checks each
// group before it accepts it.
//
// A move reaches the levels of blur at even intervals between its arrival and its deadline. As soon
// as it has enough lookalikes at a level that it has reached, they form a group.
import ./blur { Level }
import ./group { MinPeople }
import ./report { Id, Move }
import ./room { Room, Waiting }

pub data Policy { min_people: MinPeople, deadline: Duration, max_waiting: Size }

pub type Decision = gather(Level, List<Id>) | withhold(Id)

pub type Planner {
  policy: Policy,
  // A move with a lower id never arrived later, so the order of ids is oldest first.
  room: Room = Room.new(),
  // For each level, the moves with lower ids have already reached it and looked for company there.
  next_ids: List<Id> = List.filled(Level.all.size, 0),
  decisions: List<Decision> = [],
}

pub fn Planner.new(policy: Policy) -> Planner { Planner { policy } }

// Moves may be added out of order, since some addresses take longer to resolve.
pub fn Planner.add(edit self, move: Move, arrived: MonotonicTime, now: MonotonicTime) {
  @advance(now)
  @room.add(Waiting { move, arrived })

  // This move may be the one that an older lookalike was waiting for.
  for level in Level.all {
    oldest = @room.crowd_of(move.id, level).oldest() else panic("the move is in its crowd")
    if now >= @reaches(oldest.arrived, level) and @try_to_gather(move.id, level, now) { break }
  }

  @advance(now)
  if @room.size() > @policy.max_waiting { @hurry_oldest(now) }
}

// Does all that has come due. Sharper levels go first, so that a late call loses no detail.
pub fn Planner.advance(edit self, now: MonotonicTime) {
  for level in Level.all {
    while @next_to_reach(level) is some(next) and now >= @reaches(next.arrived, level) {
      id = next.move.id
      @next_ids[Int(level)] = id + 1
      _ = @try_to_gather(id, level, now)
    }
  }

  while @oldest() is some(oldest) and now >= @expires(oldest.arrived) {
    id = oldest.move.id
    @withhold(id)
  }
}

// Brings every deadline forward to now, which leaves nothing waiting.
pub fn Planner.drain(edit self, now: MonotonicTime) {
  @policy.deadline = 0s
  @advance(now)
}

// When `advance` next has something to do, or none if nothing is waiting.
pub fn Planner.next_due(self) -> MonotonicTime? {
  var due = @expires((try @oldest()).arrived)
  for level in Level.all {
    if @next_to_reach(level) is some(next) { due = min(due, @reaches(next.arrived, level)) }
  }

  due
}

pub fn Planner.take_decisions(edit self) -> List<Decision> { replace(edit @decisions, []) }

// Makes room, by giving the oldest move its last chance at every level now.
fn Planner.hurry_oldest(edit self, now: MonotonicTime) {
  id = @oldest()?.move.id else panic("too many moves are waiting")
  for level in Level.all {
    if @try_to_gather(id, level, now) { return }
  }

  @withhold(id)
}

// Forms a group from the crowd that this move is in, if it has enough people.
fn Planner.try_to_gather(edit self, id: Id, level: Level, now: MonotonicTime) -> Bool {
  crowd = @room.crowd_of(id, level)
  members = crowd.choose(@policy.min_people, @time_to_reach(level), now) else return false
  for member in members { @room.remove(member) }
  @decisions.push(:gather(level, members))
  true
}

fn Planner.withhold(edit self, id: Id) {
  @room.remove(id)
  @decisions.push(:withhold(id))
}

fn Planner.time_to_reach(self, level: Level) -> Duration {
  @policy.deadline / Level.all.size * Int(level)
}

fn Planner.reaches(self, arrived: MonotonicTime, level: Level) -> MonotonicTime {
  arrived + @time_to_reach(level)
}

fn Planner.expires(self, arrived: MonotonicTime) -> MonotonicTime { arrived + @policy.deadline }

fn Planner.oldest(self) -> read Waiting? { @room.first_from(0) }

fn Planner.next_to_reach(self, level: Level) -> read Waiting? {
  @room.first_from(@next_ids[Int(level)])
}

// Decides which waiting moves go out together, and when. It only proposes: the ledger checks each
// group before it accepts it.
//
// A move reaches the levels of blur at even intervals between its arrival and its deadline. As soon
// as it has enough lookalikes at a level that it has reached, they form a group.
import sorted { SortedMap }
import ./blur { Level, Profile }
import ./crowd { Crowd, Member }
import ./group { MinPeople }
import ./report { Id, Move }

pub data Policy { min_people: MinPeople, deadline: Duration, max_waiting: Size }

pub type Decision = gather(Level, List<Id>) | withhold(Id)

pub type Planner {
  policy: Policy,
  // A move with a lower id never arrived later, so this is oldest first.
  waiting: SortedMap<Id, Waiting> = SortedMap.new(),
  layers: List<Layer>,  // One for each level.
  decisions: List<Decision> = [],
}

type Waiting { move: Move, arrived: MonotonicTime }

// Every waiting move, filed by its profile at one level. The moves with ids below `next_to_reach`
// have already reached that level and looked for company there.
type Layer { crowds: Map<Profile, Crowd> = Map(), next_to_reach: Id = 0 }

pub fn Planner.new(policy: Policy) -> Planner {
  Planner { policy, layers: Level.all.map(_ => Layer {}) }
}

// Moves may be added out of order, since some addresses take longer to resolve.
pub fn Planner.add(edit self, move: Move, arrived: MonotonicTime, now: MonotonicTime) {
  @advance(now)
  @file(move, arrived)

  // This move may be the one that an older lookalike was waiting for.
  for level in Level.all {
    profile = level.profile(move)
    oldest = @crowd(level, profile).oldest() else panic("the move is in its crowd")
    if now >= oldest.arrived + @time_to_reach(level) and @try_to_gather(level, profile, now) {
      break
    }
  }

  @advance(now)
  if @waiting.size > @policy.max_waiting { @hurry_oldest(now) }
}

// Does all that has come due. Sharper levels go first, so that a late call loses no detail.
pub fn Planner.advance(edit self, now: MonotonicTime) {
  for level in Level.all {
    while @next_to_reach(level) is some(id) and now >= @reaches(id, level) {
      @layers[Int(level)].next_to_reach = id + 1
      _ = @try_to_gather(level, level.profile(@entry(id).move), now)
    }
  }

  while @oldest() is some(id) and now >= @expires(id) { @withhold(id) }
}

// Brings every deadline forward to now, which leaves nothing waiting.
pub fn Planner.drain(edit self, now: MonotonicTime) {
  @policy.deadline = 0s
  @advance(now)
}

// When `advance` next has something to do, or none if nothing is waiting.
pub fn Planner.next_due(self) -> MonotonicTime? {
  var due = @expires(try @oldest())
  for level in Level.all {
    if @next_to_reach(level) is some(id) { due = min(due, @reaches(id, level)) }
  }

  due
}

pub fn Planner.take_decisions(edit self) -> List<Decision> { replace(edit @decisions, []) }

// Makes room, by giving the oldest move its last chance at every level now.
fn Planner.hurry_oldest(edit self, now: MonotonicTime) {
  id = @oldest() else panic("too many moves are waiting")
  for level in Level.all {
    if @try_to_gather(level, level.profile(@entry(id).move), now) { return }
  }

  @withhold(id)
}

fn Planner.try_to_gather(edit self, level: Level, profile: Profile, now: MonotonicTime) -> Bool {
  crowd = @crowd(level, profile)
  ids = crowd.choose(@policy.min_people, @time_to_reach(level), now) else return false
  for id in ids { @unfile(id) }
  @decisions.push(:gather(level, ids))
  true
}

fn Planner.withhold(edit self, id: Id) {
  @unfile(id)
  @decisions.push(:withhold(id))
}

fn Planner.file(edit self, move: Move, arrived: MonotonicTime) {
  _ = @waiting.put(move.id, Waiting { move, arrived })
  for level in Level.all {
    edit crowd = @layers[Int(level)].crowds.get_or_insert(level.profile(move), Crowd.new())
    crowd.add(move.id, Member { person: move.person, arrived })
  }
}

fn Planner.unfile(edit self, id: Id) {
  Waiting { move, .. } = @waiting.remove(id) else panic("the move is waiting")
  for level in Level.all {
    profile = level.profile(move)
    edit crowds = @layers[Int(level)].crowds
    edit crowd = crowds.get(profile) else panic("a waiting move is filed at every level")
    crowd.remove(id)
    if crowd.oldest() is none { crowds.swap_remove(profile) }
  }
}

fn Planner.reaches(self, id: Id, level: Level) -> MonotonicTime {
  @entry(id).arrived + @time_to_reach(level)
}

fn Planner.time_to_reach(self, level: Level) -> Duration {
  @policy.deadline / Level.all.size * Int(level)
}

fn Planner.expires(self, id: Id) -> MonotonicTime { @entry(id).arrived + @policy.deadline }

fn Planner.oldest(self) -> Id? { @waiting.first()?.key }

fn Planner.next_to_reach(self, level: Level) -> Id? {
  @waiting.iter().at_least(@layers[Int(level)].next_to_reach).first()?.key
}

fn Planner.entry(self, id: Id) -> read Waiting {
  @waiting.get(id) else panic("the move is waiting")
}

fn Planner.crowd(self, level: Level, profile: Profile) -> read Crowd {
  @layers[Int(level)].crowds.get(profile) else panic("a waiting move is filed at every level")
}

// What a worker keeps between runs, and the changes that bring it up to date. It follows the
// ledger, but has the reports as they came, so that a later run can take them up again.
must only panic explicitly

import bytes { Bytes }
import ./blur { Level }
import ./group { MinPeople }
import ./limits { Limits }
import ./planner { Policy }
import ./report { Area, Household, Id, Move, Person, Report }
import ./tally { Counts, Reason }

// Times are counted from the start of the run, so that a clock that's set during it changes none.
pub data Time { elapsed: Duration, date: Moment }

pub data Resolved {
  id: Id = 0,  // A folder from before withdrawals has none, until `start_run`.
  report: Report,
  origin: Area,
  destination: Area,
  arrived: Duration,
}

pub fn Resolved.move(self, run_started: MonotonicTime) -> Move {
  claim result.id == @id and result.person == @report.person and result.age == @report.age
  claim result.household == Household(@report.origin, @report.destination)
  claim result.origin == @origin and result.destination == @destination

  Report { person, age, origin, destination } = @report
  household = Household(origin, destination)
  arrived = run_started + @arrived
  Move { id: @id, person, household, age, origin: @origin, destination: @destination, arrived }
}

// A blank one is most likely an unset variable, which would make one batch of different inputs.
pub type BatchName = Text where not it.is_blank(), "can't be blank"

pub data Formed { level: Level, members: List<Resolved> }

pub data Kept {
  min_people: MinPeople,
  deadline: Duration? = none,  // A folder from before these two were remembered has neither.
  max_waiting: Size? = none,
  saved_at: Time,
  resolving: Map<Id, Report> = Map(),
  waiting: Map<Id, Resolved> = Map(),
  outbox: Deque<Formed> = Deque(),
  sent_as: Text? = none,  // The public id of the first group in the outbox.
  published: Size = 0,
  withheld: Counts = Counts {},
  withdrawals: Size = 0,
  batch: Text? = none,  // The name of this run's input.
  lines_by_batch: Map<Text, Size> = Map(),
  unfinished_batch: Text? = none,  // Its latest run hasn't received its input to the end.
}

pub type Change =
  | admit(Id, Report)
  | reject(Reason)  // A line is received and withheld at once.
  | resolve(id: Id, origin: Area, destination: Area, arrived: Duration)
  | withhold(Id, Reason)
  | gather(Level, List<Id>)
  | send(Text)
  | acknowledge
  | count_withdrawal  // What the line took back is in the changes that follow.
  | withdraw_from_group(at: Size, person: Person)
  | break_up(at: Size)
  | end_input

// Changes that are saved together.
pub data Update { saved_at: Time, changes: List<Change> }

pub Kept is Bytes { is_saved = true }
pub Update is Bytes { is_saved = true }

// The change couldn't have been made to what's kept.
pub data Misfit {}

pub fn Kept.new(min_people: MinPeople, date: Moment) -> Kept {
  Kept { min_people, saved_at: Time { elapsed: 0s, date } }
}

pub spec fn Kept.received(self) -> Int {
  grouped = @outbox.items().sum(formed => formed.members.size)
  @resolving.size + @waiting.size + grouped + @published + @withheld.total()
}

pub fn Kept.has_reports(self) -> Bool {
  not (@resolving.is_empty() and @waiting.is_empty() and @outbox.is_empty())
}

// Returns this run's limits, and remembers them for the next.
pub fn Kept.set_limits(edit self, given: Limits) -> Policy {
  claim if succeeds { given.agree_with(result) }
  claim if succeeds {
    @min_people == result.min_people
      and @deadline == result.deadline
      and @max_waiting == result.max_waiting
  }

  // Leaving an option out never changes a limit that's remembered.
  claim if given.min_people is none { @min_people == old @min_people }
  claim if given.deadline is none and old @deadline is not none { @deadline == old @deadline }
  claim if given.max_waiting is none and old @max_waiting is not none {
    @max_waiting == old @max_waiting
  }

  remembered = Limits { min_people: @min_people, deadline: @deadline, max_waiting: @max_waiting }
  policy = given.policy(remembered)
  (@min_people, @deadline, @max_waiting) = (policy.min_people, policy.deadline, policy.max_waiting)
  policy
}

// How many lines of this run's input have been received, by any run.
pub fn Kept.lines_of_batch(self) -> Size {
  name = @batch else return 0
  @lines_by_batch.get(name) else 0
}

pub fn Kept.update(edit self, update: Update) {
  for change in update.changes { @apply(change) }
  @saved_at = update.saved_at
}

fn Kept.apply(edit self, change: Change) {
  // No report is lost or made up, and the batch counts just the lines that are received.
  spec reports = Int(change is :admit(_, _) | :reject(_))
  spec lines = reports + Int(change is :count_withdrawal)
  claim if succeeds { @received() == (old self).received() + reports }
  claim if succeeds and @batch is not none {
    @lines_of_batch() == (old self).lines_of_batch() + lines
  }

  // Only the end of its input finishes a batch.
  claim @unfinished_batch == if change is :end_input { none } else { old @unfinished_batch }

  match change {
    :admit(id, admitted) => {
      if @resolving.has(id) { fail Misfit {} }
      @resolving[id] = admitted
      @count_line()
    }
    :reject(reason) => {
      @withheld.add(reason)
      @count_line()
    }
    :resolve(id, origin, destination, arrived) => {
      if @waiting.has(id) { fail Misfit {} }
      admitted = @resolving.swap_remove(id) else fail Misfit {}
      @waiting[id] = Resolved { id, report: admitted, origin, destination, arrived }
    }
    :withhold(id, reason) => {
      if @resolving.swap_remove(id) is none and @waiting.swap_remove(id) is none { fail Misfit {} }
      @withheld.add(reason)
    }
    :gather(level, ids) => {
      var members = List<Resolved>()
      for id in ids {
        invariant @waiting.size + members.size == old @waiting.size

        members.push(@waiting.swap_remove(id) else fail Misfit {})
      }

      @outbox.push_back(Formed { level, members })
    }
    :send(id) => {
      if @outbox.is_empty() or (@sent_as else id) != id { fail Misfit {} }
      @sent_as = id
    }
    :acknowledge => {
      if @sent_as.take() is none { fail Misfit {} }
      formed = @outbox.pop_front() else fail Misfit {}
      @published = report.count(@published + formed.members.size)
    }
    :count_withdrawal => {
      @withdrawals += 1
      @count_line()
    }
    :withdraw_from_group(at, person) => {
      if not @is_unsent(at) { fail Misfit {} }
      earlier = @outbox[at].members.size
      @outbox[at].members.retain(member => member.report.person != person)
      @withheld.add_withdrawn(earlier - @outbox[at].members.size)
    }
    :break_up(at) => {
      if not @is_unsent(at) { fail Misfit {} }
      formed = @outbox.remove(at)
      for done, member in formed.members {
        invariant @waiting.size == old @waiting.size + done

        if @waiting.has(member.id) { fail Misfit {} }
        @waiting[member.id] = member
      }
    }
    :end_input => @unfinished_batch = none
  }
}

fn Kept.is_unsent(self, at: Size) -> Bool { at < @outbox.size and (at > 0 or @sent_as is none) }

// A line is counted by the change that receives it, so that neither is saved without the other.
fn Kept.count_line(edit self) {
  if @batch is some(name) { @lines_by_batch.get_or_insert(name, 0) += 1 }
}

// Makes this the start of a new run. Its ledger admits the reports again, and numbers them in this
// order: the ones that are gone, the resolved ones from the oldest, and the resolving ones. So a
// later id never has an earlier arrival, as the planner needs, even if a group breaks up.
pub fn Kept.start_run(edit self, date: Moment, batch: BatchName?) {
  // While a batch is unfinished, no line is received under another name, or under none.
  proved require @unfinished_batch is none or @unfinished_batch == batch
  claim @batch == batch and @unfinished_batch == batch

  @batch = batch
  @unfinished_batch = batch
  since_last_start = @saved_at.elapsed + max(date - @saved_at.date, 0s)
  @saved_at = Time { elapsed: 0s, date }

  var next = report.count(@published + @withheld.total())
  for (resolved, group) in take @take_resolved() {
    // Before withdrawals, a group kept the times of the run that formed it, which may seem ahead.
    arrived = min(resolved.arrived - since_last_start, 0s)
    renumbered = Resolved { ..resolved, id: next, arrived }
    if group is some(at) {
      @outbox[at].members.push(renumbered)
    } else {
      @waiting[next] = renumbered
    }

    next += 1
  }

  var unresolved = replace(edit @resolving, Map())
  for id in unresolved.keys().sorted() {
    @resolving[next] = unresolved.swap_remove(id) else panic("each key is listed once")
    next += 1
  }
}

// Empties the groups and `waiting`. Returns their reports from the oldest, each with its group's
// position in the outbox if it had one.
fn Kept.take_resolved(edit self) -> List<(Resolved, Size?)> {
  var all = List<(Resolved, Size?)>()
  for at in 0..@outbox.size {
    for member in take replace(edit @outbox[at].members, []) { all.push((member, at)) }
  }

  for id, resolved in take replace(edit @waiting, Map()) {
    all.push((Resolved { ..resolved, id }, none))
  }

  all.sort_by(((resolved, _)) => (resolved.arrived, resolved.id))
  all
}

// The id and the person of each report that's kept, in the order of the ids.
pub fn Kept.people(self) -> List<(Id, Person)> {
  var people = @waiting.map((id, resolved) => (id, resolved.report.person))
  for id, unresolved in @resolving { people.push((id, unresolved.person)) }
  for formed in @outbox {
    for member in formed.members { people.push((member.id, member.report.person)) }
  }

  people.sort()
  people
}

// Where each report is: resolving, waiting for company, in a group that's on its way out, published
// or withheld. The ledger decides nothing about timing, but no report moves except through it,
// and it notes each change in its diary.
must only panic explicitly

import ./blur { Level }
import ./diary { Diary }
import ./group { Group, MinPeople, Release, is_crowd }
import ./kept { Change }
import ./report { Id, Move, Person, Report }
import ./tally { Counts, Reason, Tally }

pub type Ledger {
  pub readonly min_people: MinPeople,
  pub readonly received: Size = 0,
  pub readonly withdrawals: Size = 0,
  pub readonly resolving: Map<Id, Person> = Map(),
  pub readonly waiting: Map<Id, Move> = Map(),
  // The groups that haven't been acknowledged, oldest first. Only the first may have been sent.
  pub readonly outbox: Deque<Group> = Deque(),
  // The public id of the first group in the outbox, once it has been sent.
  sent_as: Text? = none,
  pub readonly published: Size = 0,
  pub readonly withheld: Counts = Counts {},
  pub readonly diary: Diary = Diary.unkept(),
  published_ids: ProofOnly<List<Id>> = proof_only([]),
  withheld_ids: ProofOnly<List<Id>> = proof_only([]),
}
  // Each report that was received is in exactly one place.
  claim every id: Id {
    Int(@resolving.has(id))
        + Int(@waiting.has(id))
        + times_in(@outbox.items(), id)
        + @published_ids.count_of(id)
        + @withheld_ids.count_of(id)
      == Int(id < @received)
  }
  claim @published == @published_ids.size and @withheld.total() == @withheld_ids.size
  // What's published or withheld stays so.
  claim every method {
    (old @published_ids).is_prefix_of(@published_ids)
      and (old @withheld_ids).is_prefix_of(@withheld_ids)
  }
  claim @received
    == @resolving.size + @waiting.size + moves_in(@outbox.items()) + @published + @withheld.total()
  claim every method { @min_people == old @min_people }
  claim every group in @outbox { group.min_people == @min_people }
  claim every id, move in @waiting { move.id == id }
  claim @sent_as is none or @outbox.size > 0
  // Until a group is acknowledged, it isn't counted as published, and it keeps its place and its
  // id.
  claim every method except [acknowledge] {
    @published == old @published
      and if old @sent_as is not none {
        @sent_as == old @sent_as and @outbox[0] == (old @outbox)[0]
      }
  }
  // No change goes without a note, apart from taking over what a folder has already.
  claim every method except [admit_kept, admit_group, start_diary, take_unsaved] {
    identical(self, old self) or @diary.notes.count > old @diary.notes.count
  }

spec fn ids_of(moves: [Move]) -> [Id] { moves.map(move => move.id) }

spec fn times_in(groups: [Group], id: Id) -> Int {
  groups.sum(group => ids_of(group.members).count_of(id))
}

spec fn moves_in(groups: [Group]) -> Int { groups.sum(group => group.members.size) }

// Each id is a different waiting report's.
pub spec fn are_waiting(waiting: Map<Id, Move>, ids: [Id]) -> Bool {
  ids.all_distinct(id => id) and every id in ids { waiting.has(id) }
}

// The moves with these ids, which only means something if they're all waiting.
pub spec fn moves_of(waiting: Map<Id, Move>, ids: [Id]) -> [Move] {
  ids.map(id => waiting.get(id) else report.placeholder(id))
}

pub fn Ledger.new(min_people: MinPeople) -> Ledger {
  claim result.min_people == min_people and result.received == 0

  Ledger { min_people }
}

// A ledger that goes on from earlier runs. The reports that they published or withheld take the
// first ids.
pub fn Ledger.after(
  min_people: MinPeople,
  published: Size,
  withheld: Counts,
  withdrawals: Size,
) -> Ledger {
  claim result.min_people == min_people and result.received == published + withheld.total()
  claim result.published == published and result.withheld == withheld

  received = report.count(published + withheld.total())
  Ledger {
    min_people,
    received,
    withdrawals,
    published,
    withheld,
    published_ids: proof_only(range_list(0, published)),
    withheld_ids: proof_only(range_list(published, received)),
  }
}

// Takes over a group that an earlier run formed. Its members have just been admitted.
pub fn Ledger.admit_group(edit self, take group: Group) {
  proved require group.min_people == @min_people

  for at, move in group.members {
    invariant @resolving.size == old @resolving.size - at
    invariant every id: Id {
      Int(@resolving.has(id)) + ids_of(group.members[..at]).count_of(id)
        == Int((old @resolving).has(id))
    }

    if @resolving.swap_remove(move.id) is none { panic("each kept report is admitted once") }
  }

  @outbox.push_back(group)
}

// Admits a report without a note, as for one that the folder has already.
pub fn Ledger.admit_kept(edit self, person: Person) -> Id {
  claim result == old @received and @received == result + 1 and @resolving.get(result) == person

  id = @received
  @resolving[id] = person
  @received += 1
  id
}

// Call this once the ledger has all that's kept.
pub fn Ledger.start_diary(edit self, now: MonotonicTime) { @diary = Diary.kept_from(now) }

pub fn Ledger.take_unsaved(edit self) -> List<Change> { @diary.take_unsaved() }

pub fn Ledger.admit(edit self, admitted: Report) -> Id {
  claim result == old @received and @received == result + 1
  claim @resolving.get(result) == admitted.person

  id = @admit_kept(admitted.person)
  @diary.note(() => :admit(id, admitted))
  id
}

// Receives a line that holds no report, and withholds it.
pub fn Ledger.reject(edit self, reason: Reason) {
  claim @received == old @received + 1 and @withheld_ids == old @withheld_ids + [old @received]

  @withheld.add(reason)
  @withheld_ids = proof_only(@withheld_ids + [@received])
  @received += 1
  @diary.note(() => :reject(reason))
}

pub fn Ledger.end_input(edit self) { @diary.note(() => :end_input) }

pub fn Ledger.resolve(edit self, take move: Move) {
  require @resolving.has(move.id)
  claim never panics
  claim @waiting.get(old move.id) == old move

  started = @diary.started
  @diary.note(() => :resolve(move.id, move.origin, move.destination, move.arrived - started))
  @resolving.swap_remove(move.id)
  @waiting[move.id] = move
}

pub fn Ledger.withhold(edit self, id: Id, reason: Reason) {
  require @resolving.has(id) or @waiting.has(id)
  claim @withheld_ids == old @withheld_ids + [id]

  @resolving.swap_remove(id)
  @waiting.swap_remove(id)
  @withheld.add(reason)
  @withheld_ids = proof_only(@withheld_ids + [id])
  @diary.note(() => :withhold(id, reason))
}

// Moves waiting reports to the outbox, as one group.
pub fn Ledger.gather(edit self, level: Level, ids: [Id]) {
  proved require are_waiting(@waiting, ids)
    and is_crowd(@min_people, level, moves_of(@waiting, ids))
  claim every id: Id {
    @waiting.get(id) == if ids.has(id) { none } else { (old @waiting).get(id) }
  }

  claim @outbox.size == old @outbox.size + 1
  claim every move in @outbox[@outbox.size - 1].members { (old @waiting).get(move.id) == move }

  members = take_out(edit @waiting, ids)
  @outbox.push_back(Group.form(@min_people, level, members) else never)
  @diary.note(() => :gather(level, ids))
}

fn take_out(edit waiting: Map<Id, Move>, ids: [Id]) -> List<Move> {
  proved require every id, move in waiting { move.id == id }
  proved require are_waiting(waiting, ids)
  claim result == moves_of(old waiting, ids)
  claim every id: Id {
    waiting.get(id) == if ids.has(id) { none } else { (old waiting).get(id) }
  }

  claim result.size + waiting.size == old waiting.size
  claim every id, move in waiting { (old waiting).get(id) == move }
  claim every move in result { (old waiting).get(move.id) == move }
  claim every id: Id {
    ids_of(result).count_of(id) + Int(waiting.has(id)) == Int((old waiting).has(id))
  }

  var moves = List<Move>()
  for at, id in ids {
    invariant every other: Id {
      waiting.get(other) == if ids[..at].has(other) { none } else { (old waiting).get(other) }
    }

    moves.push(waiting.swap_remove(id) else never)
  }

  moves
}

pub fn Ledger.count_withdrawal(edit self) {
  @withdrawals += 1
  @diary.note(() => :count_withdrawal)
}

// A search is quick enough, since there are hardly more lookups than resolvers.
pub fn Ledger.lookups_of(self, person: Person) -> List<Id> {
  claim result.all_distinct(id => id)
  claim every id: Id { result.has(id) == (@resolving.get(id) == person) }

  @resolving.keys().filter(id => @resolving.get(id) == person)
}

// The groups from this position in the outbox on haven't been sent.
pub fn Ledger.first_unsent(self) -> Size {
  if @sent_as is none { 0 } else { 1 }
}

// None of the person's reports could still be published, except in a group that has been sent.
pub spec fn Ledger.is_clear_of(self, person: Person) -> Bool {
  (every id: Id {
    @resolving.get(id) != person and @waiting.get(id)?.person != person
  })
    and every at in @first_unsent()..@outbox.size {
      every move in @outbox[at].members { move.person != person }
    }
}

// Withholds the person's reports in one group. If the rest are no crowd, the group breaks up, and
// they're returned, since they're waiting again.
pub fn Ledger.withdraw_from_group(edit self, at: Size, person: Person) -> List<Move>? {
  // A group that has been sent may be in the feed already.
  proved require @first_unsent() <= at < @outbox.size

  // Just that person's reports are withheld, and the other groups stay as they are.
  spec members = (old @outbox)[at].members
  claim @withheld_ids == old @withheld_ids + ids_of(members.filter(move => move.person == person))
  claim @withheld.withdrawn - old @withheld.withdrawn == @withheld.total() - old @withheld.total()
  claim identical(@resolving, old @resolving) and @sent_as == old @sent_as
  claim if result is some(rest) {
    rest == members.filter(move => move.person != person)
      and are_added(old @waiting, rest, @waiting)
      and @outbox.size == old @outbox.size - 1
      and every other in 0..@outbox.size {
        @outbox[other] == (old @outbox)[if other < at { other } else { other + 1 }]
      }
  } else {
    identical(@waiting, old @waiting)
      and @outbox.size == old @outbox.size
      and @outbox[at].members == members.filter(move => move.person != person)
      and every other in 0..@outbox.size { other == at or @outbox[other] == (old @outbox)[other] }
  }

  group = @outbox.remove(at)
  prove every id: Id {
    times_in((old @outbox).items(), id)
      == times_in(@outbox.items(), id) + ids_of(group.members).count_of(id)
  }

  prove every id: Id {
    Int(@waiting.has(id)) + ids_of(group.members).count_of(id) <= 1
  }

  own = group.members.filter(move => move.person == person)
  rest = group.members.filter(move => move.person != person)
  proof split_by_person(group.members, person)
  @withheld.add_withdrawn(own.size)
  @withheld_ids = proof_only(@withheld_ids + ids_of(own))
  @diary.note(() => :withdraw_from_group(at: at, person: person))
  if Group.form(@min_people, group.level, rest) is some(smaller) {
    @outbox.insert(at, smaller)
    return none
  }

  put_in(edit @waiting, rest)
  @diary.note(() => :break_up(at: at))
  rest
}

proof fn split_by_person(moves: [Move], person: Person) {
  spec own = moves.filter(move => move.person == person)
  spec rest = moves.filter(move => move.person != person)
  claim own.size + rest.size == moves.size
  claim every id: Id {
    ids_of(own).count_of(id) + ids_of(rest).count_of(id) == ids_of(moves).count_of(id)
  }

  if moves.size > 0 { split_by_person(moves[..moves.size - 1], person) }
}

// `later` has what `earlier` had, and these moves, each of which is new and is listed once.
pub spec fn are_added(earlier: Map<Id, Move>, moves: [Move], later: Map<Id, Move>) -> Bool {
  (every id: Id {
    Int(later.has(id)) == Int(earlier.has(id)) + ids_of(moves).count_of(id)
  })
    and every move: Move {
      Int(later.get(move.id) == move) == Int(earlier.get(move.id) == move) + moves.count_of(move)
    }
}

fn put_in(edit waiting: Map<Id, Move>, moves: [Move]) {
  proved require every id, move in waiting { move.id == id }
  proved require every id: Id { Int(waiting.has(id)) + ids_of(moves).count_of(id) <= 1 }
  claim are_added(old waiting, moves, waiting) and waiting.size == old waiting.size + moves.size
  claim every id, move in waiting { move.id == id }

  for at, move in moves {
    invariant are_added(old waiting, moves[..at], waiting) and waiting.size == old waiting.size + at

    waiting[move.id] = move
  }
}

// Returns the oldest group that hasn't been acknowledged. It's named `new_id` the first time.
pub fn Ledger.send(edit self, new_id: Str) -> Release? {
  claim (result is none) == (@outbox.size == 0) and @sent_as == result?.id
  claim if result is some(release) {
    release == @outbox[0].release(old @sent_as else new_id) and release.people >= @min_people
  }

  group = try @outbox.first()
  id: Text = @sent_as else new_id
  @sent_as = id
  @diary.note(() => :send(id))
  group.release(id)
}

// Counts the group that was sent as published, if this is its id.
pub fn Ledger.acknowledge(edit self, id: Str) -> Bool {
  claim result == (old @sent_as == id)
  claim if not result { identical(self, old self) }

  // The next group gets an id of its own.
  claim if result { @sent_as is none }
  claim if result {
    @published_ids == old @published_ids + ids_of((old @outbox)[0].members)
  }

  if @sent_as != id { return false }
  group = @outbox.pop_front() else never
  @sent_as = none
  @published += group.members.size
  @published_ids = proof_only(@published_ids + ids_of(group.members))
  @diary.note(() => :acknowledge)
  true
}

// The tally for a run that ends now. The reports that haven't been sent are either kept or
// withheld.
pub fn Ledger.final_tally(self, is_kept: Bool) -> Tally {
  claim result.received == @received and result.published == @published
  claim result.received
    == result.published
      + result.withheld
      + (result.waiting else 0)
      + (result.unconfirmed?.moves else 0)
  claim (result.waiting is not none) == is_kept
  claim if is_kept {
    result.withheld_because.invalid == @withheld.invalid
      and result.withheld_because.unknown_address == @withheld.unknown_address
      and result.withheld_because.lookup_failed == @withheld.lookup_failed
      and result.withheld_because.no_company == @withheld.no_company
      and result.withheld_because.stopped == @withheld.stopped
  }

  claim (result.withheld_because.withdrawn else 0) == @withheld.withdrawn
  claim (result.withdrawals else 0) == @withdrawals
  claim (result.unconfirmed is none) == (@sent_as is none)
  claim if @sent_as is some(id) { result.unconfirmed == @outbox[0].release(id) }
  claim result.withheld
    == result.withheld_because.invalid
      + result.withheld_because.unknown_address
      + result.withheld_because.lookup_failed
      + result.withheld_because.no_company
      + result.withheld_because.stopped
      + (result.withheld_because.withdrawn else 0)

  unconfirmed = @sent_as.map(id => @outbox[0].release(id))
  unsent = @resolving.size + @waiting.size + @moves_in_outbox() - (unconfirmed?.moves else 0)
  var withheld = @withheld
  if not is_kept { withheld.stopped += unsent }

  Tally {
    received: @received,
    withdrawals: if @withdrawals > 0 { @withdrawals } else { none },
    published: @published,
    withheld: withheld.total(),
    withheld_because: withheld.written(shows_zero_withdrawn: @withdrawals > 0),
    waiting: if is_kept { unsent } else { none },
    unconfirmed,
  }
}

pub fn Ledger.moves_in_outbox(self) -> Int {
  claim result == moves_in(@outbox.items())

  var total = 0
  for group in @outbox { total += group.members.size }

  total
}

// Saves the desk's changes in a folder, and reads them back for the next run. The journal's first
// record is all that was kept at one moment, and each later one is an update.
import bytes
import io
import tasks
import ./desk { Desk }
import ./journal { Journal, Refusal }
import ./kept { BatchName, Kept, Misfit, Time, Update }
import ./limits { Limits, NoRoom }
import ./planner { Policy }
import ./saves { Saves }

// A change waits this long for others to share its sync, unless a group is waiting to be sent.
const gathering_time = 200ms

// The journal starts over this long after its first update, which erases the reports that are gone.
const erasing_time = 30s

// It starts over sooner if its updates outgrow this and its first record, to stay quick to read.
const small_journal_bytes = 8_000_000

pub data Refused { reason: LogLine }

pub Refused is Shown {
  fn text(self) -> LogLine { "the --state folder can't be used: {@reason}" }
}

pub data NotSaved { cause: io.Error }

pub NotSaved is Shown {
  fn text(self) -> LogLine { "saving failed: {@cause}" }
}

pub type Keeper {
  journal: Journal,
  pub readonly kept: Kept,
  started: MonotonicTime,
  erase_at: MonotonicTime? = none,
}

// Returns the keeper, the desk and the limits for a new run. Nothing in the folder changes until
// `save_all`.
pub fn resume(folder: Path, given: Limits, batch: BatchName?) -> (Keeper, desk.State, Policy) {
  claim before desk.State.resume(policy, _, _) { last Kept.set_limits(_, given) returned policy }

  opened = {
    // No folder is made for a run whose limits are refused.
    if journal.is_missing(folder) { _ = given.policy() }
    Journal.open(folder)
  } catch e {
    match e {
      NoRoom(no_room) => fail no_room
      Refusal(refusal) => fail Refused { reason: refusal.reason }
      io.Error(cause) => fail NotSaved { cause }
    }
  }

  {
    var kept = replay(opened.read()) else Kept.new(limits.defaults.min_people, Clock.now())
    if kept.unfinished_batch is some(name) and batch != name {
      fail Refused { reason: "--batch {name} is unfinished, so repeat that first" }
    }

    if kept.has_reports() and given.min_people is some(asked) and asked != kept.min_people {
      fail Refused { reason: "it has reports that were kept with --min-people {kept.min_people}" }
    }

    policy = kept.set_limits(given)
    started = Clock.monotonic()
    kept.start_run(Clock.now(), batch)
    state = desk.State.resume(policy, kept, started)
    (Keeper { journal: opened, kept, started }, state, policy)
  } catch e {
    match e {
      Refused(refused) => fail refused
      NoRoom(no_room) => fail no_room
      Refusal(refusal) => fail Refused { reason: refusal.reason }
      Misfit(_) => fail Refused { reason: Refusal.damaged.reason }
      io.Error(cause) => fail Refused { reason: "{cause}" }
    }
  }
}

// Returns none if there are no records.
fn replay(records: [List<u8>]) -> Kept? {
  var kept = bytes.try_decode<Kept>(try records.first()) else fail Misfit {}
  for record in records[1..] {
    kept.update(bytes.try_decode<Update>(record) else fail Misfit {})
  }

  kept
}

// Saves changes as they come, until the task is canceled. A save that has begun is finished.
pub fn Keeper.run(edit self) {
  loop {
    time_left = @erase_at.map(time => time - Clock.monotonic()) else forever
    if saves.changed.wait_until(time_left, () => Desk.has_unsaved()) {
      _ = saves.changed.wait_until(gathering_time, () => Saves.is_holding_group())
    }

    if tasks.is_canceled() { return }
    tasks.uncanceled(forever, () => {
      if Desk.has_unsaved() { @save_changes() }
      if @should_start_over() { @save_all() }
    })
  }
}

fn Keeper.should_start_over(self) -> Bool {
  @journal.size - @journal.first_size > max(@journal.first_size, small_journal_bytes)
    or (@erase_at is some(time) and Clock.monotonic() >= time)
}

fn Keeper.save_changes(edit self) {
  update = @take_update()
  if @erase_at is none { @erase_at = Clock.monotonic() + erasing_time }
  @journal.add(bytes.encode(update)) catch cause { fail NotSaved { cause } }
  for receipt in Saves.end() { receipt.log() }
}

// Leaves the folder with just what the desk holds now.
pub fn Keeper.save_all(edit self) {
  _ = @take_update()
  @erase_at = none
  @journal.start_over(bytes.encode(@kept)) catch cause { fail NotSaved { cause } }
  for receipt in Saves.end() { receipt.log() }
}

// An update is applied before it's written, so that none is saved that a later run would refuse.
fn Keeper.take_update(edit self) -> Update {
  saved_at = Time { elapsed: Clock.monotonic() - @started, date: Clock.now() }
  Saves.begin()
  update = Update { saved_at, changes: Desk.take_unsaved() }
  @kept.update(update) catch _ { panic("what's kept follows the ledger") }
  update
}

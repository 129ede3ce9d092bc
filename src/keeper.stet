// Saves the desk's changes in a folder, and reads them back for the next run. The journal's first
// record is all that was kept at one moment, and each later one is an update.
import bytes
import io
import tasks
import ./desk { Desk }
import ./journal { Journal }
import ./kept { Kept, Time, Update }
import ./refusal { Refusal }
import ./saves { Saves }

// A change waits this long for others to share its sync, unless a group is waiting to be sent.
const gathering_time = 200ms

// The journal starts over this long after its first update, which erases the reports that are gone.
const erasing_time = 30s

// It starts over sooner if its updates outgrow this and its first record, to stay quick to read.
const small_journal_bytes = 8_000_000

pub data NotSaved { cause: io.Error }

pub NotSaved is Shown {
  fn text(self) -> LogLine { "saving failed: {@cause}" }
}

pub type Keeper {
  journal: Journal,
  pub readonly kept: Kept,
  started: MonotonicTime,
  erase_at: MonotonicTime? = none,
}

// `kept` is what the journal holds, made ready for a run that began at `started`.
pub fn Keeper.new(take journal: Journal, take kept: Kept, started: MonotonicTime) -> Keeper {
  Keeper { journal, kept, started }
}

// Returns none if the folder is new.
pub fn read_back(journal: Journal) -> Kept? {
  records = journal.read() catch io.Error(cause) { fail Refusal.unreadable(cause) }
  var kept = bytes.try_decode<Kept>(try records.first()) else fail Refusal.damaged
  for record in records[1..] {
    update = bytes.try_decode<Update>(record) else fail Refusal.damaged
    kept.update(update) catch _ { fail Refusal.damaged }
  }

  kept
}

// Saves changes as they come, until the task is canceled. A save that has begun is finished.
pub fn Keeper.run(edit self) {
  loop {
    time_left = @erase_at.map(time => time - Clock.monotonic()) else forever
    if saves.changed.wait_until(time_left, () => Desk.has_unsaved()) {
      _ = saves.changed.wait_until(gathering_time, () => Saves.is_holding_group())
    }

    if tasks.is_canceled() { return }
    tasks.uncanceled(forever, () => {
      if Desk.has_unsaved() { @save_changes() }
      if @should_start_over() { @save_all() }
    })
  }
}

fn Keeper.should_start_over(self) -> Bool {
  @journal.size - @journal.first_size > max(@journal.first_size, small_journal_bytes)
    or (@erase_at is some(time) and Clock.monotonic() >= time)
}

fn Keeper.save_changes(edit self) {
  update = @take_update()
  if @erase_at is none { @erase_at = Clock.monotonic() + erasing_time }
  @journal.add(bytes.encode(update)) catch cause { fail NotSaved { cause } }
  for receipt in Saves.end() { receipt.log() }
}

// Leaves the folder with just what the desk holds now.
pub fn Keeper.save_all(edit self) {
  _ = @take_update()
  @erase_at = none
  @journal.start_over(bytes.encode(@kept)) catch cause { fail NotSaved { cause } }
  for receipt in Saves.end() { receipt.log() }
}

// An update is applied before it's written, so that none is saved that a later run would refuse.
fn Keeper.take_update(edit self) -> Update {
  saved_at = Time { elapsed: Clock.monotonic() - @started, date: Clock.now() }
  Saves.begin()
  update = Update { saved_at, changes: Desk.take_unsaved() }
  @kept.update(update) catch _ { panic("what's kept follows the ledger") }
  update
}

// What waits for the keeper's next save: a group that's about to go out, and the log's lines about
// withdrawals. Without a folder, neither waits.
must only panic explicitly

import tasks
import ./desk { Desk }

// Woken when there's something to save, and when a group starts or stops waiting.
pub const changed = tasks.Notify.new()

// How many reports a withdrawal took back.
pub data Receipt { line_number: Int, count: Int }

pub fn Receipt.log(self) { Log.line("moves: line {@line_number} withdrew {@count}") }

pub shared port Saves = Waiters { hold_group, hold_receipt, is_holding_group, begin, end }

pub data Waiters { for_next_save: Held = Held {}, for_this_save: Held = Held {} }

pub data Held { has_group: Bool = false, receipts: List<Receipt> = [] }

fn Waiters.hold_group(edit self) {
  @for_next_save.has_group = true
  changed.wake_all()
}

fn Waiters.hold_receipt(edit self, receipt: Receipt) { @for_next_save.receipts.push(receipt) }

fn Waiters.is_holding_group(self) -> Bool { @for_next_save.has_group or @for_this_save.has_group }

// Call this as the desk's changes are taken, and `end` once they're on the disk.
fn Waiters.begin(edit self) {
  next = replace(edit @for_next_save, Held {})
  if next.has_group { @for_this_save.has_group = true }
  @for_this_save.receipts.extend(next.receipts)
}

// Lets the group go, and returns the receipts that may now be logged.
fn Waiters.end(edit self) -> List<Receipt> {
  if @for_this_save.has_group { changed.wake_all() }
  replace(edit @for_this_save, Held {}).receipts
}

// Call this after `Desk.send`. It returns false if the task is canceled before that's saved.
pub fn wait_until_group_is_saved() -> Bool {
  claim before Saves.is_holding_group() { Desk.is_kept returned false or Saves.hold_group called }
  claim if result { last Saves.is_holding_group returned false }

  if Desk.is_kept() { Saves.hold_group() }
  changed.wait_until(forever, () => not Saves.is_holding_group())
}

// A kill undoes a withdrawal that isn't saved, and its reports may then be published.
pub fn log_once_saved(receipt: Receipt) {
  if Desk.is_kept() { Saves.hold_receipt(receipt) } else { receipt.log() }
}

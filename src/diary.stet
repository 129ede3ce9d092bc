// The ledger's changes, from when they're made until the keeper takes them to be saved.
must only panic explicitly

import ./kept { Change }
import ./saves

pub type Diary {
  // Without a folder, nothing is written down.
  pub readonly is_kept: Bool = false,
  pub readonly started: MonotonicTime = MonotonicTime.distant_past(),
  unsaved: List<Change> = [],
  pub readonly notes: ProofOnly<Notes> = proof_only(Notes { count: 0 }),
}

// This counts the calls of `note`, so that the ledger can claim that it leaves none out.
pub spec data Notes { count: Int }

pub fn Diary.unkept() -> Diary { Diary {} }

pub fn Diary.kept_from(started: MonotonicTime) -> Diary { Diary { is_kept: true, started } }

// It takes a function, so that a run with no folder doesn't copy each report for nothing.
pub fn Diary.note(edit self, change: fn() -> Change) {
  claim @notes.count > old @notes.count

  @notes = proof_only(Notes { count: @notes.count + 1 })
  if not @is_kept { return }
  if @unsaved.is_empty() { saves.changed.wake_all() }
  @unsaved.push(change())
}

pub fn Diary.has_unsaved(self) -> Bool { not @unsaved.is_empty() }

pub fn Diary.take_unsaved(edit self) -> List<Change> { replace(edit @unsaved, []) }

// Starts a run on a folder: opens it, refuses a run that doesn't fit, and settles the limits.
import io
import ./desk
import ./journal { Journal }
import ./keeper { Keeper, NotSaved }
import ./kept { BatchName, Kept }
import ./limits { Limits }
import ./planner { Policy }
import ./refusal { Refusal }

// Returns the keeper, the desk and the limits for a new run. Nothing in the folder changes until
// `Keeper.save_all`.
pub fn resume(folder: Path, given: Limits, batch: BatchName?) -> (Keeper, desk.State, Policy) {
  claim before desk.State.resume(policy, _, _) { last Kept.set_limits(_, given) returned policy }

  opened = open(folder, given) catch io.Error(cause) { fail NotSaved { cause } }
  var kept = keeper.read_back(opened) else Kept.new(limits.defaults.min_people, Clock.now())
  if reason_to_refuse(kept, given, batch) is some(reason) { fail reason }

  policy = kept.set_limits(given)
  started = Clock.monotonic()
  kept.start_run(Clock.now(), batch)
  state = desk.State.resume(policy, kept, started)
  (Keeper.new(opened, kept, started), state, policy)
}

fn open(folder: Path, given: Limits) -> Journal {
  // No folder is made for a run whose limits are refused.
  if journal.is_missing(folder) { _ = given.policy() }
  Journal.open(folder)
}

fn reason_to_refuse(kept: Kept, given: Limits, batch: BatchName?) -> Refusal? {
  if kept.unfinished_batch is some(name) and batch != name { return :unfinished_batch(name) }
  if kept.has_reports() and given.min_people is some(asked) and asked != kept.min_people {
    return :kept_with(kept.min_people)
  }

  none
}

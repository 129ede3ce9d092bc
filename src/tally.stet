// What a run says at its end about what became of the reports.
must only panic explicitly

import json { Json }
import ./group { Release }
import ./report

pub type Reason = invalid | unknown_address | lookup_failed | no_company | stopped | withdrawn

// How many reports were withheld for each reason.
pub data Counts {
  invalid: Size = 0,
  unknown_address: Size = 0,
  lookup_failed: Size = 0,
  no_company: Size = 0,
  stopped: Size = 0,
  withdrawn: Size = 0,
}

pub fn Counts.total(self) -> Int {
  @invalid + @unknown_address + @lookup_failed + @no_company + @stopped + @withdrawn
}

// It's ordinary to have no company or no known address, or to be withdrawn. The other reasons mean
// trouble.
pub fn Counts.faults(self) -> Int { @invalid + @lookup_failed + @stopped }

pub fn Counts.add(edit self, reason: Reason) {
  match reason {
    :invalid => @invalid += 1
    :unknown_address => @unknown_address += 1
    :lookup_failed => @lookup_failed += 1
    :no_company => @no_company += 1
    :stopped => @stopped += 1
    :withdrawn => @withdrawn += 1
  }
}

pub fn Counts.add_withdrawn(edit self, count: Size) {
  @withdrawn = report.count(@withdrawn + count)
}

// The counts as they're written in a tally or a folder, which may leave `withdrawn` out.
pub data Withheld is Json {
  invalid: Size = 0,
  unknown_address: Size = 0,
  lookup_failed: Size = 0,
  no_company: Size = 0,
  stopped: Size = 0,
  withdrawn: Size? = none,
}

pub fn Counts.written(self, shows_zero_withdrawn: Bool) -> Withheld {
  claim result.counts() == self

  Counts { invalid, unknown_address, lookup_failed, no_company, stopped, .. } = self
  withdrawn = if @withdrawn > 0 or shows_zero_withdrawn { @withdrawn } else { none }
  Withheld { invalid, unknown_address, lookup_failed, no_company, stopped, withdrawn }
}

pub fn Withheld.counts(self) -> Counts {
  Withheld { invalid, unknown_address, lookup_failed, no_company, stopped, withdrawn } = self
  Counts {
    invalid,
    unknown_address,
    lookup_failed,
    no_company,
    stopped,
    withdrawn: withdrawn else 0,
  }
}

// Folders hold a none for no withdrawn reports, so that's how the counts are saved.
pub Counts is StandIn {
  fn stand_in(self) -> Withheld { @written(shows_zero_withdrawn: false) }
  fn from_stand_in(take written: Withheld) -> Counts? { written.counts() }
}

// `waiting` counts the reports that are kept for another run, apart from `unconfirmed`, which is a
// group that was sent and never acknowledged.
pub data Tally is Json {
  received: Size,
  withdrawals: Size? = none,
  published: Size,
  withheld: Int,
  withheld_because: Withheld,
  waiting: Int? = none,
  unconfirmed: Release?,
}

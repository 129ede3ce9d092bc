// What a run says at its end about what became of the reports.
must only panic explicitly

import json { Json }
import ./group { Release }
import ./report

pub type Reason = invalid | unknown_address | lookup_failed | no_company | stopped | withdrawn

// How many reports were withheld for each reason.
pub data Withheld is Json {
  invalid: Size = 0,
  unknown_address: Size = 0,
  lookup_failed: Size = 0,
  no_company: Size = 0,
  stopped: Size = 0,
  withdrawn: Size? = none,  // A tally leaves this out until there has been a withdrawal.
}

pub fn Withheld.total(self) -> Int {
  @invalid + @unknown_address + @lookup_failed + @no_company + @stopped + (@withdrawn else 0)
}

// It's ordinary to have no company or no known address, or to be withdrawn. The other reasons mean
// trouble.
pub fn Withheld.faults(self) -> Int { @invalid + @lookup_failed + @stopped }

pub fn Withheld.add(edit self, reason: Reason) {
  match reason {
    :invalid => @invalid += 1
    :unknown_address => @unknown_address += 1
    :lookup_failed => @lookup_failed += 1
    :no_company => @no_company += 1
    :stopped => @stopped += 1
    :withdrawn => @add_withdrawn(1)
  }
}

pub fn Withheld.add_withdrawn(edit self, count: Size) {
  @withdrawn = report.count((@withdrawn else 0) + count)
}

// What became of the reports. `waiting` counts those that are kept for another run, apart from
// `unconfirmed`, which is a group that was sent and never acknowledged.
pub data Tally is Json {
  received: Size,
  withdrawals: Size? = none,
  published: Size,
  withheld: Int,
  withheld_because: Withheld,
  waiting: Int? = none,
  unconfirmed: Release?,
}

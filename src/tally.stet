// Counts what became of a pair's windows.

import ./windows { Reason }

// Each rejected window is counted once, under the first of these that applies at either station.
pub data Rejected { gap: Int = 0, earthquake: Int = 0, flat: Int = 0 }

// The used and the rejected windows add up to the number offered.
pub data Tally { offered: Int, used: Int = 0, rejected: Rejected = Rejected {} }

pub spec fn Tally.adds_up(self) -> Bool {
  min(min(@used, @rejected.gap), min(@rejected.earthquake, @rejected.flat)) >= 0
    and @used + @rejected.gap + @rejected.earthquake + @rejected.flat == @offered
}

// A tally that comes from the caller could hold any numbers.
pub fn Tally.is_valid(self) -> Bool {
  claim result == @adds_up()

  if min(min(@used, @rejected.gap), min(@rejected.earthquake, @rejected.flat)) < 0 { return false }
  i128(@used) + i128(@rejected.gap) + i128(@rejected.earthquake) + i128(@rejected.flat) == @offered
}

// Returns none if the sum is too large.
pub fn Tally.plus(self, other: Tally) -> Tally? {
  require @is_valid(), other.is_valid()

  Tally {
    offered: try @offered.checked_add(other.offered),
    used: @used + other.used,
    rejected: Rejected {
      gap: @rejected.gap + other.rejected.gap,
      earthquake: @rejected.earthquake + other.rejected.earthquake,
      flat: @rejected.flat + other.rejected.flat,
    },
  }
}

pub fn Rejected.add_one(edit self, reason: Reason) {
  match reason {
    :gap => @gap += 1
    :earthquake => @earthquake += 1
    :flat => @flat += 1
  }
}

// Counts what became of a pair's windows.

import ./windows { Reason }

// Each rejected window is counted once, under the first of these that applies at either station.
pub data Rejected { gap: Int = 0, earthquake: Int = 0, flat: Int = 0 }

// The used and the rejected windows add up to the number offered.
pub data Tally { offered: Int, used: Int = 0, rejected: Rejected = Rejected {} }

pub spec fn Tally.adds_up(self) -> Bool {
  min(min(@used, @rejected.gap), min(@rejected.earthquake, @rejected.flat)) >= 0
    and @used + @rejected.gap + @rejected.earthquake + @rejected.flat == @offered
}

pub fn Rejected.add_one(edit self, reason: Reason) {
  match reason {
    :gap => @gap += 1
    :earthquake => @earthquake += 1
    :flat => @flat += 1
  }
}

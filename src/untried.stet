// How every part of the search says that some of its work is left. outlook.stet decides when to
// stop, and what becomes of the rest.
import ./forecast { Minute, never_minute }

// The moves of a place that haven't been tried. None of them begins before `from`. Unless it
// `needs_flood`, they are all legs out of the block.
pub data Untried { from: Minute, needs_flood: Bool = false }

pub const nothing_untried = Untried { from: never_minute }
pub const all_untried = Untried { from: 0, needs_flood: true }

pub inline fn Untried.add(edit self, other: Untried) {
  @from = min(@from, other.from)
  @needs_flood |= other.needs_flood
}

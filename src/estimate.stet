// The heuristic of A*: how long the rest of a voyage takes at the very least.
import ./blocks { Area }
import ./chart { Cell, Heading }
import ./forecast { Minute, max_minutes }

// No leg is quicker than `side` minutes for each cell that it passes along a row or a column, and
// `diagonal` for each that it passes along both.
pub type Estimate {
  pub readonly goal: Cell,
  pub readonly side: Minute,
  pub readonly diagonal: Minute,
} where side <= diagonal <= 2 * Int(side)

// `fastest` has the fewest minutes that a leg takes, for each of the first few headings.
pub fn Estimate.new(goal: Cell, fastest: [Minute]) -> Estimate {
  claim result.goal == goal
  claim every heading: Heading {
    if fastest.get(Int(heading)) is some(minutes) { result.minutes_for(heading) <= minutes }
  }

  // Diagonals and leaps can zigzag along a row, and two sides can replace a diagonal.
  var side = Int(max_minutes)
  for i, minutes in fastest {
    invariant every done in 0..i { Heading.all[done].reach() * side <= fastest[done] }

    side = min(side, minutes / Heading.all[i].reach())
  }

  var extra = side
  for i, minutes in fastest {
    invariant every done in 0..i {
      Heading.all[done].reach() * side + Heading.all[done].drift() * extra <= fastest[done]
    }

    heading = Heading.all[i]
    if heading.is_diagonal() {
      extra = min(extra, (minutes - heading.reach() * side) / heading.drift())
    }
  }

  Estimate { goal, side: u32(side), diagonal: u32(side + extra) }
}

// A leap counts as the sides and diagonals that lead to the same cell.
pub fn Estimate.minutes_for(self, heading: Heading) -> Int {
  heading.reach() * @side + heading.drift() * (@diagonal - @side)
}

pub inline fn Estimate.minutes_from(self, cell: Cell) -> Int {
  claim never panics
  claim result >= 0
  claim if cell == @goal { result == 0 }

  across = (Int(cell.x) - @goal.x).abs()
  down = (Int(cell.y) - @goal.y).abs()
  max(across, down) * @side + min(across, down) * (@diagonal - @side)
}

// The lowest estimate for any of these cells.
pub inline fn Estimate.lowest_in(self, area: Area) -> Int {
  claim result >= 0
  claim every cell: Cell {
    if area.has(cell) { result <= @minutes_from(cell) }
  }

  nearest = Cell {
    x: u16(Int(@goal.x).clamp(area.left, area.left + area.width - 1)),
    y: u16(Int(@goal.y).clamp(area.top, area.top + area.height - 1)),
  }

  // No cell of the area is nearer to the goal than that one, along either axis.
  prove every cell: Cell {
    if area.has(cell) { @minutes_from(nearest) <= @minutes_from(cell) }
  } by {
    if area.has(cell) { is_lower_nearer(self, nearest, cell) }
  }

  @minutes_from(nearest)
}

// One leg lowers the estimate by no more than the leg takes.
pub proof fn is_consistent(estimate: Estimate, from: Cell, heading: Heading, to: Cell) {
  require to.x - from.x == heading.dx, to.y - from.y == heading.dy
  claim estimate.minutes_from(from) - estimate.minutes_from(to) <= estimate.minutes_for(heading)
}

// A cell that's no further from the goal along either axis has no higher an estimate.
pub proof fn is_lower_nearer(estimate: Estimate, near: Cell, other: Cell) {
  require (Int(near.x) - estimate.goal.x).abs() <= (Int(other.x) - estimate.goal.x).abs()
  require (Int(near.y) - estimate.goal.y).abs() <= (Int(other.y) - estimate.goal.y).abs()
  claim estimate.minutes_from(near) <= estimate.minutes_from(other)
}

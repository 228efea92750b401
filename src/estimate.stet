// The heuristic of A*: how long the rest of a voyage takes at the very least.
import ./chart { Cell, Heading }
import ./forecast { Minute }

// No leg along a cell's side is quicker than `side` minutes, and none across it than `diagonal`.
pub type Estimate {
  pub readonly goal: Cell,
  pub readonly side: Minute,
  pub readonly diagonal: Minute,
} where side <= diagonal <= 2 * Int(side)

pub fn Estimate.new(goal: Cell, fastest_side: Minute, fastest_diagonal: Minute) -> Estimate {
  claim result.goal == goal and result.side <= fastest_side and result.diagonal <= fastest_diagonal

  // Diagonals can zigzag along a row, and two sides can replace a diagonal.
  side = min(fastest_side, fastest_diagonal)
  Estimate { goal, side, diagonal: Minute(min(Int(fastest_diagonal), 2 * Int(side))) }
}

pub inline fn Estimate.minutes_from(self, cell: Cell) -> Int {
  claim never panics
  claim result >= 0
  claim if cell == @goal { result == 0 }

  across = (Int(cell.x) - @goal.x).abs()
  down = (Int(cell.y) - @goal.y).abs()
  max(across, down) * @side + min(across, down) * (@diagonal - @side)
}

// One leg lowers the estimate by no more than the leg takes.
pub proof fn is_consistent(estimate: Estimate, from: Cell, heading: Heading, to: Cell) {
  require to.x - from.x == heading.dx, to.y - from.y == heading.dy
  claim estimate.minutes_from(from) - estimate.minutes_from(to)
    <= if heading.is_diagonal() { estimate.diagonal } else { estimate.side }
}

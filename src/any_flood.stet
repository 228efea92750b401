// The flood that suits a ship's headings, for code that doesn't mind which one that is.
import ./chart { Cell, Heading }
import ./flood { Flood, Flooded, Task }
import ./forecast { Minute }
import ./leaps { LeapFlood }
import ./lines { Rims }
import ./sea { Sea }
import ./ship { Ship }
import ./timeline { Timeline }

pub type AnyFlood = sweeps(Box<Flood>) | leaps(Box<LeapFlood>)

pub fn AnyFlood.new(ship: Ship) -> AnyFlood {
  if ship.can_leap() { :leaps(Box.of(LeapFlood())) } else { :sweeps(Box.of(Flood())) }
}

// Lowers the minutes in `rims` to the earliest that are possible.
pub inline fn AnyFlood.run(
  edit self,
  sea: Sea,
  task: Task,
  edit timeline: Timeline,
  edit rims: Rims,
) -> Flooded {
  match edit self {
    :sweeps(flood) => flood.value.run(sea, task, edit timeline, edit rims[0])
    :leaps(flood) => flood.value.run(sea, task, edit timeline, edit rims)
  }
}

// Takes in the task's block as `run` does, but tries no moves.
pub inline fn AnyFlood.load(edit self, sea: Sea, task: Task, edit timeline: Timeline, rims: Rims) {
  match edit self {
    :sweeps(flood) => flood.value.load(sea, task, edit timeline)
    :leaps(flood) => flood.value.load(sea, task, edit timeline, rims)
  }
}

// A cell's earliest minute from `task.from` on, after a task that `keeps_all`.
pub inline fn AnyFlood.minute_at(self, cell: Cell) -> Minute {
  match self {
    :sweeps(flood) => flood.value.minute_at(cell)
    :leaps(flood) => flood.value.minute_at(cell)
  }
}

// Whether a leg between two of the block's cells touches no land.
pub inline fn AnyFlood.is_clear(self, from: Cell, heading: Heading) -> Bool {
  match self {
    :sweeps(flood) => flood.value.is_clear(from, heading)
    :leaps(flood) => flood.value.is_clear(from, heading)
  }
}

pub inline fn AnyFlood.water_cells(self) -> Int {
  match self {
    :sweeps(flood) => flood.value.shore.water_cells(flood.value.area)
    :leaps(flood) => flood.value.water_cells()
  }
}

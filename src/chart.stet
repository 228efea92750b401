// The sea as a grid of square cells, each of water or land.

pub const max_side = 65_535  // A coordinate has 16 bits, which keeps the mail small.

pub type Side = Int where 1 <= it <= max_side

// x counts east and y counts south, from the chart's top left corner.
pub data Cell { x: u16, y: u16 }

Cell is Shown {
  fn text(self) -> Text { "{@x},{@y}" }
}

type Step = Int where -1 <= it <= 1

pub table Heading | dx: Step | dy: Step | degrees: u16 | label: Str {
  north           | 0        | -1       | 0            | "N"
  north_east      | 1        | -1       | 45           | "NE"
  east            | 1        | 0        | 90           | "E"
  south_east      | 1        | 1        | 135          | "SE"
  south           | 0        | 1        | 180          | "S"
  south_west      | -1       | 1        | 225          | "SW"
  west            | -1       | 0        | 270          | "W"
  north_west      | -1       | -1       | 315          | "NW"
}

pub inline fn Cell.neighbor(self, heading: Heading) -> Cell {
  Cell { x: u16(Int(@x) + heading.dx), y: u16(Int(@y) + heading.dy) }
}

pub fn Heading.is_diagonal(self) -> Bool { @dx != 0 and @dy != 0 }

// Whether a column or a row has a neighbor on each side, and they have the same value as it has.
pub inline fn is_amid_equals<T: Equal>(values: [T], at: Int) -> Bool {
  0 < at < values.size - 1 and values[at - 1] == values[at] and values[at + 1] == values[at]
}

// `water` has a row after a row, from the north.
pub data Chart { width: Side, height: Side, water: List<Bool> } where water.size == width * height

// Whatever lies off the chart counts as land.
pub fn Chart.is_water(self, x: Int, y: Int) -> Bool {
  0 <= x < @width and 0 <= y < @height and @water[y * @width + x]
}

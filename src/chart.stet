// The sea as a grid of square cells, each of water or land.
import masks
import parallel

pub const max_side = 65_535  // A coordinate has 16 bits, which keeps the mail small.

pub type Side = Int where 1 <= it <= max_side

// x counts east and y counts south, from the chart's top left corner.
pub data Cell { x: u16, y: u16 }

Cell is Shown {
  fn text(self) -> Text { "{@x},{@y}" }
}

pub const max_reach = 3  // No leg goes more cells than this along either axis.

pub type Reach = Int where 1 <= it <= max_reach
pub type Step = Int where -max_reach <= it <= max_reach

// Degrees clockwise from north. A speed table and a forecast only have whole degrees, and two
// decimals are enough to put each heading between the same two of those as its true course.
pub type Course = Degrees where 0 <= it <= 360
pub type Degrees = Decimal(2)

pub type HeadingCount = Int where it == 8 or it == 16 or it == 32, "has to be 8, 16 or 32"

// A ship steers on the first 8 or 16 of these, or on all. Each is named after a point of the
// compass that's close to it. Those past the first 8 are *leaps*, which end beyond the neighboring
// cells.
pub table Heading     | dx: Step | dy: Step | course: Course | letters: Str | digits: Str {
  north               | 0        | -1       | 0              | "N"          | "000"
  north_east          | 1        | -1       | 45             | "NE"         | "045"
  east                | 1        | 0        | 90             | "E"          | "090"
  south_east          | 1        | 1        | 135            | "SE"         | "135"
  south               | 0        | 1        | 180            | "S"          | "180"
  south_west          | -1       | 1        | 225            | "SW"         | "225"
  west                | -1       | 0        | 270            | "W"          | "270"
  north_west          | -1       | -1       | 315            | "NW"         | "315"
  north_north_east    | 1        | -2       | 26.57          | ""           | "027"
  east_north_east     | 2        | -1       | 63.43          | ""           | "063"
  east_south_east     | 2        | 1        | 116.57         | ""           | "117"
  south_south_east    | 1        | 2        | 153.43         | ""           | "153"
  south_south_west    | -1       | 2        | 206.57         | ""           | "207"
  west_south_west     | -2       | 1        | 243.43         | ""           | "243"
  west_north_west     | -2       | -1       | 296.57         | ""           | "297"
  north_north_west    | -1       | -2       | 333.43         | ""           | "333"
  north_by_east       | 1        | -3       | 18.43          | ""           | "018"
  north_east_by_north | 2        | -3       | 33.69          | ""           | "034"
  north_east_by_east  | 3        | -2       | 56.31          | ""           | "056"
  east_by_north       | 3        | -1       | 71.57          | ""           | "072"
  east_by_south       | 3        | 1        | 108.43         | ""           | "108"
  south_east_by_east  | 3        | 2        | 123.69         | ""           | "124"
  south_east_by_south | 2        | 3        | 146.31         | ""           | "146"
  south_by_east       | 1        | 3        | 161.57         | ""           | "162"
  south_by_west       | -1       | 3        | 198.43         | ""           | "198"
  south_west_by_south | -2       | 3        | 213.69         | ""           | "214"
  south_west_by_west  | -3       | 2        | 236.31         | ""           | "236"
  west_by_south       | -3       | 1        | 251.57         | ""           | "252"
  west_by_north       | -3       | -1       | 288.43         | ""           | "288"
  north_west_by_west  | -3       | -2       | 303.69         | ""           | "304"
  north_west_by_north | -2       | -3       | 326.31         | ""           | "326"
  north_by_west       | -1       | -3       | 341.57         | ""           | "342"
}

pub const eight_headings: [Heading; 8] = [
  :north,
  :north_east,
  :east,
  :south_east,
  :south,
  :south_west,
  :west,
  :north_west,
]

// Where a leg ends, which has to be on the chart.
pub fn Cell.after(self, heading: Heading) -> Cell {
  Cell { x: u16(Int(@x) + heading.dx), y: u16(Int(@y) + heading.dy) }
}

pub fn Heading.is_diagonal(self) -> Bool { @dx != 0 and @dy != 0 }

// How many cells a leg goes along the axis that it follows most, and along the other.
pub fn Heading.reach(self) -> Int { max(@dx.abs(), @dy.abs()) }
pub fn Heading.drift(self) -> Int { min(@dx.abs(), @dy.abs()) }

// In cells.
pub fn Heading.squared_length(self) -> Int { @dx * @dx + @dy * @dy }

// Whether a leg touches a cell, which counts from the leg's first.
pub fn Heading.touches(self, x: Int, y: Int) -> Bool { line_meets(@dx, @dy, x, y) }

// Whether the line from the center of cell 0,0 to that of dx,dy meets cell x,y, even just at a
// corner.
pub fn line_meets(dx: Step, dy: Step, x: Int, y: Int) -> Bool {
  min(dx, 0) <= x <= max(dx, 0)
    and min(dy, 0) <= y <= max(dy, 0)
    and 2 * (dx * y - dy * x).abs() <= dx.abs() + dy.abs()
}

// Whether this is true of each cell that a leg touches.
pub inline fn Heading.touches_only(self, is_fine: fn(Step, Step) -> Bool) -> Bool {
  every y in min(@dy, 0)..=max(@dy, 0) {
    every x in min(@dx, 0)..=max(@dx, 0) { not @touches(x, y) or is_fine(x, y) }
  }
}

pub const patch_side = 64

// A square of cells as a word for each row, whose bit x is set if column x is water.
pub type Bits = [u64; patch_side]

// Most of an ocean is far from any coast, and takes no memory this way.
pub type Patch = water | land | coast(Box<Bits>)

pub simd fn Patch.of(bits: Bits) -> Patch {
  claim every y in 0..patch_side { result.row(y) == bits[y] }

  var in_all = u64.max_value(), in_any: u64 = 0
  for y, row in bits {
    invariant in_any != 0 or every above in 0..y { bits[above] == 0 }

    in_all &= row
    in_any |= row
  }

  if in_all == u64.max_value() { return :water }
  if in_any == 0 { :land } else { :coast(Box.of(bits)) }
}

inline fn Patch.row(self, y: Int) -> u64 {
  match self {
    :water => u64.max_value()
    :land => 0
    :coast(bits) => bits.value[y]
  }
}

// `patches` has a row after a row, from the north. Where they overhang the chart, they have land.
pub data Chart { width: Side, height: Side, patches: List<Patch> }
  where patches.size == width.ceil_div(patch_side) * height.ceil_div(patch_side)

// `water` has a row after a row, from the north.
pub fn Chart.of_cells(width: Side, height: Side, water: [Bool]) -> Chart {
  require water.size == width * height
  claim result.width == width and result.height == height
  claim every y in 0..height {
    every x in 0..width { result.is_water(x, y) == water[y * width + x] }
  }

  across = width.ceil_div(patch_side)
  patches = parallel.filled_by(across * height.ceil_div(patch_side), index => {
    patch_of_cells(width, height, water, index % across * patch_side, index / across * patch_side)
  })

  Chart { width, height, patches }
}

fn patch_of_cells(width: Side, height: Side, water: [Bool], left: Size, top: Size) -> Patch {
  require water.size == width * height
  claim never panics
  claim every y in top..min(top + patch_side, height) {
    every x in left..min(left + patch_side, width) {
      has_bit(result.row(y - top), x - left) == water[y * width + x]
    }
  }

  var bits: Bits = [0; patch_side]
  for y in 0..min(patch_side, height - top) {
    invariant every above in 0..y {
      every x in 0..min(patch_side, width - left) {
        has_bit(bits[above], x) == water[(top + above) * width + left + x]
      }
    }

    bits[y] = masks.bitmask_x64(x => left + x < width and water[(top + y) * width + left + x])
  }

  Patch.of(bits)
}

// Whatever lies off the chart counts as land.
pub fn Chart.is_water(self, x: Int, y: Int) -> Bool {
  claim never panics

  0 <= x < @width
    and 0 <= y < @height
    and (@patch(x / patch_side, y / patch_side).row(y % patch_side) >> (x % patch_side)) & 1 == 1
}

// Whether a quick look shows that all cells in these columns and rows are water. It may miss some.
pub inline fn Chart.is_open_sea(self, left: Int, top: Int, right: Int, bottom: Int) -> Bool {
  require right - left < patch_side, bottom - top < patch_side

  if left < 0 or top < 0 or right >= @width or bottom >= @height { return false }
  @patch(left / patch_side, top / patch_side) is :water
    and @patch(right / patch_side, top / patch_side) is :water
    and @patch(left / patch_side, bottom / patch_side) is :water
    and @patch(right / patch_side, bottom / patch_side) is :water
}

// Sets each of `rows` to 64 cells, from the column `left` and the row `top` on.
pub inline fn Chart.copy_rows(self, left: Int, top: Int, edit rows: [u64]) {
  rows.fill(0)
  for row in max(top, 0) / patch_side..=(min(top + rows.size, @height) - 1) / patch_side {
    first = max(top, row * patch_side)
    end = min(top + rows.size, (row + 1) * patch_side)
    for column in max(left, 0) / patch_side..=min(left + 63, @width - 1) / patch_side {
      patch = @patch(column, row)
      shift = column * patch_side - left
      for y in first..end {
        bits = patch.row(y % patch_side)
        rows[y - top] |= if shift >= 0 { bits <<% shift } else { bits >> -shift }
      }
    }
  }
}

inline fn Chart.patch(self, column: Int, row: Int) -> read Patch {
  @patches[row * @width.ceil_div(patch_side) + column]
}

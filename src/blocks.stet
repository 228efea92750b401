// Cuts the chart into the rectangles that the search takes whole. A *block* lies in one zone and
// one tile, so all of its cells have the same weather and the same owner.
import masks
import ./chart { Cell, Chart, Heading, Reach, Side, max_reach }

// A row of a block and a cell on each side of it fit in a word, and in a vector of bytes.
pub const lanes = 64
pub const max_block_side = lanes - 2

pub type BlockSide = Int where 1 <= it <= max_block_side

// A column or a row of blocks. `zone` counts along the same axis.
pub data Span { first: u16, size: u8, zone: u16 } where 1 <= size <= max_block_side

pub data Block { column: u16, row: u16 }

pub type Blocks {
  pub readonly width: Side,
  pub readonly height: Side,
  pub readonly zone_cells: Side,
  pub readonly tile_cells: Side,
  pub readonly columns: List<Span>,
  pub readonly rows: List<Span>,
}
  claim are_end_to_end(@columns, @width) and are_end_to_end(@rows, @height)
  claim every span in @columns { is_unbroken(span, @zone_cells, @tile_cells) }
  claim every span in @rows { is_unbroken(span, @zone_cells, @tile_cells) }

// The spans cover these cells, with no gap and no overlap.
spec fn are_end_to_end(spans: [Span], cells: Int) -> Bool {
  spans.size <= cells
    and end_of(spans, spans.size) == cells
    and (every i, span in spans { span.first == end_of(spans, i) })
    and every later in 0..=spans.size {
      every i in 0..later { end_of(spans, i + 1) <= end_of(spans, later) }
    }
}

spec fn end_of(spans: [Span], count: Int) -> Int {
  if 0 < count <= spans.size { spans[count - 1].first + spans[count - 1].size } else { 0 }
}

// All of the span's cells are in its zone, and in one tile.
spec fn is_unbroken(span: Span, zone_cells: Side, tile_cells: Side) -> Bool {
  every cell in span.first..span.first + span.size {
    cell / zone_cells == span.zone and cell / tile_cells == span.first / tile_cells
  }
}

pub fn Blocks.new(
  width: Side,
  height: Side,
  zone_cells: Side,
  tile_cells: Side,
  longest: BlockSide = max_block_side,
) -> Blocks {
  claim result.width == width and result.height == height
  claim result.zone_cells == zone_cells and result.tile_cells == tile_cells

  Blocks {
    width,
    height,
    zone_cells,
    tile_cells,
    columns: spans(width, zone_cells, tile_cells, longest),
    rows: spans(height, zone_cells, tile_cells, longest),
  }
}

// Whether there is such a block, and the cell is in it.
pub spec fn Blocks.holds(self, block: Block, cell: Cell) -> Bool {
  @columns.get(block.column) is some(across)
    and @rows.get(block.row) is some(down)
    and across.first <= cell.x < across.first + across.size
    and down.first <= cell.y < down.first + down.size
}

pub fn Blocks.longest_side(self) -> BlockSide {
  Int((@columns + @rows).map(span => span.size).max() else 1)
}

pub fn Blocks.around(self, cell: Cell) -> Block {
  // Each cell of the chart lies in exactly one block, and no other cell lies in any.
  claim every block: Block {
    @holds(block, cell) == (block == result and cell.x < @width and cell.y < @height)
  }

  Block {
    column: u16(@columns.partition_point(span => span.first <= cell.x) - 1),
    row: u16(@rows.partition_point(span => span.first <= cell.y) - 1),
  }
}

pub inline fn Blocks.area(self, block: Block) -> Area {
  claim every cell: Cell { result.has(cell) == @holds(block, cell) }

  across = @columns[block.column]
  down = @rows[block.row]
  Area { left: across.first, top: down.first, width: across.size, height: down.size }
}

pub inline fn Block.neighbor(self, heading: Heading) -> Block {
  Block { column: u16(Int(@column) + heading.dx), row: u16(Int(@row) + heading.dy) }
}

// Between two edges of zones or tiles, the blocks are about equally long.
fn spans(cells: Side, zone_cells: Side, tile_cells: Side, longest: BlockSide) -> List<Span> {
  claim are_end_to_end(result, cells)
  claim every span in result { is_unbroken(span, zone_cells, tile_cells) }

  var found = List<Span>(), first = 0
  while first < cells {
    invariant first <= cells and are_end_to_end(found, first)

    end = min(cells, min((first + 1).round_up(zone_cells), (first + 1).round_up(tile_cells)))
    size = (end - first).ceil_div((end - first).ceil_div(longest))
    prove 1 <= size <= end - first
    found.push(Span { first: u16(first), size: u8(size), zone: u16(first / zone_cells) })
    first += size
  }

  found
}

// The cells of a block.
pub data Area { left: u16, top: u16, width: BlockSide, height: BlockSide }

pub inline fn Area.has(self, cell: Cell) -> Bool {
  @left <= cell.x < @left + @width and @top <= cell.y < @top + @height
}

pub inline fn Area.corner(self) -> Cell { Cell { x: @left, y: @top } }

// Whether this is the cell with that number on one of the edges.
pub spec fn Area.is_on_edge(self, edge: Edge, number: Int, cell: Cell) -> Bool {
  match edge {
    :north => cell.x == @left + number and cell.y == @top
    :east => cell.x == @left + @width - 1 and cell.y == @top + number
    :south => cell.x == @left + number and cell.y == @top + @height - 1
    :west => cell.x == @left and cell.y == @top + number
  }
}

// The cells of an edge from the number `first` to `last`.
pub inline fn Area.along(self, edge: Edge, first: Int, last: Int) -> Area {
  if edge.outward.dx == 0 {
    top = if edge is :north { @top } else { u16(@top + @height - 1) }
    Area { left: u16(@left + first), top, width: last + 1 - first, height: 1 }
  } else {
    left = if edge is :west { @left } else { u16(@left + @width - 1) }
    Area { left, top: u16(@top + first), width: 1, height: last + 1 - first }
  }
}

pub inline fn Area.length(self, edge: Edge) -> BlockSide {
  if edge.outward.dx == 0 { @width } else { @height }
}

// How many lines of cells there are from this edge to the opposite one.
pub inline fn Area.depth(self, edge: Edge) -> BlockSide {
  if edge.outward.dx == 0 { @height } else { @width }
}

// The cells that are left if the rim becomes the edge.
pub inline fn Area.within(self, rim: Rim) -> Area {
  Rim { edge, depth } = rim
  match edge {
    :north => Area { ..self, top: @top + u16(depth), height: @height - depth }
    :east => Area { ..self, width: @width - depth }
    :south => Area { ..self, height: @height - depth }
    :west => Area { ..self, left: @left + u16(depth), width: @width - depth }
  }
}

// The column and the row of the cell with this number, `depth` cells in from an edge. They count
// from the area's corner, and a negative depth lies outside.
pub inline fn Area.offset(self, edge: Edge, depth: Int, number: Int) -> (Int, Int) {
  match edge {
    :north => (number, depth)
    :east => (@width - 1 - depth, number)
    :south => (number, @height - 1 - depth)
    :west => (depth, number)
  }
}

// That cell, which has to be on the chart.
pub inline fn Area.cell_at(self, edge: Edge, depth: Int, number: Int) -> Cell {
  (x, y) = @offset(edge, depth, number)
  Cell { x: u16(Int(@left) + x), y: u16(Int(@top) + y) }
}

// The rim that has this end of a leg whose other end is outside, and its number there.
pub inline fn Area.rim_with(self, cell: Cell, outside: Cell) -> (Rim, Size) {
  x = cell.x - @left
  y = cell.y - @top
  if outside.y < @top { return (Rim { edge: :north, depth: u8(y) }, x) }
  if outside.y >= @top + @height { return (Rim { edge: :south, depth: u8(@height - 1 - y) }, x) }
  if outside.x < @left { return (Rim { edge: :west, depth: u8(x) }, y) }
  (Rim { edge: :east, depth: u8(@width - 1 - x) }, y)
}

// A block's outermost cells on one side, numbered from the west or the north. A ship leaves them
// straight outward, or by a diagonal to a cell with a lower or a higher number.
pub table Edge | outward: Heading | lower: Heading | higher: Heading {
  north        | :north           | :north_west    | :north_east
  east         | :east            | :north_east    | :south_east
  south        | :south           | :south_west    | :south_east
  west         | :west            | :north_west    | :south_west
}

pub inline fn Edge.opposite(self) -> Edge { Edge.all[(Int(self) + 2) % 4] }

// A line of a block's cells, which runs along an edge and is `depth` cells in from it. A leg into
// or out of a block has an end on a rim, and only a leap has one that's past the edge itself.
pub data Rim { edge: Edge, depth: Depth = 0 }

pub type Depth = u8 where it < max_reach

// A narrow block has fewer rims than a leg could reach.
pub inline fn each_rim(area: Area, reach: Reach, visit: fn(Rim)) {
  for edge in Edge.all {
    for depth in 0..min(reach, area.depth(edge)) { visit(Rim { edge, depth: u8(depth) }) }
  }
}

// Where the water is in a block and next to it. Each word has a bit for each cell.
pub type Shore {
  pub readonly is_open: Bool = false,            // there's no land in the block, and room to tack
  pub readonly rows: [u64; lanes] = [0; lanes],  // followed by an empty one
  pub readonly inside: [u64; 4] = [0; 4],        // for each edge
  pub readonly outside: [u64; 4] = [0; 4],       // for the cells that face each edge

  // For the north edge and the south: whether there's water diagonally out from each of its ends.
  pub readonly beyond: [[Bool; 2]; 2] = [[false; 2]; 2],
}

pub fn Shore.new() -> Shore { Shore {} }

pub simd fn Shore.survey(edit self, chart: Chart, area: Area) {
  Area { width, height, .. } = area
  left = Int(area.left) - 1
  top = Int(area.top) - 1
  across = u64.max_value() >> (lanes - width)
  down = u64.max_value() >> (lanes - height)
  @is_open = width > 1 and height > 1
  if chart.is_open_sea(left, top, left + width + 1, top + height + 1) {
    for y in 0..lanes { @rows[y] = across }
    @rows[height] = 0
    @inside = [across, down, across, down]
    @outside = @inside
    @beyond = [[true; 2]; 2]
    return
  }

  var around = [u64(0); lanes]
  chart.copy_rows(left, top, edit around[..height + 2])
  north = around[0]
  south = around[height + 1]
  var land: u64 = 0
  for y in 0..height {
    @rows[y] = (around[y + 1] >> 1) & across
    land |= @rows[y] ^ across
  }

  @rows[height] = 0
  @is_open = @is_open and land == 0
  @inside = [
    @rows[0],
    column_of(around, width) & down,
    @rows[height - 1],
    column_of(around, 1) & down,
  ]
  @outside = [
    (north >> 1) & across,
    column_of(around, width + 1) & down,
    (south >> 1) & across,
    column_of(around, 0) & down,
  ]
  @beyond = [
    [north & 1 == 1, (north >> (width + 1)) & 1 == 1],
    [south & 1 == 1, (south >> (width + 1)) & 1 == 1],
  ]
}

pub inline fn Shore.water_cells(self, area: Area) -> Int {
  if @is_open {
    area.width * area.height
  } else {
    @rows[..area.height].sum(row => row.count_ones())
  }
}

// Bit x is set if columns x and x + 1 are water, both in row y and in the one above. A diagonal leg
// needs such a square.
pub inline fn Shore.squares_above(self, y: Int) -> u64 {
  both = if y == 0 { 0 } else { @rows[y - 1] & @rows[y] }
  both & (both >> 1)
}

// The cells of row y from which a leg on this heading stays in the block, and clear of land.
pub inline fn Shore.can_leave(self, y: Int, heading: Heading) -> u64 {
  both = if y + heading.dy < 0 { 0 } else { @rows[y] & @rows[y + heading.dy] }
  both & if heading.dx > 0 { both >> 1 } else { both <<% -heading.dx }
}

// Whether a diagonal straight out of the block's corner is clear of land.
pub inline fn Shore.can_leave_corner(self, heading: Heading, area: Area) -> Bool {
  across = Int(if heading.dy < 0 { Edge.north } else { Edge.south })
  down = Int(if heading.dx < 0 { Edge.west } else { Edge.east })
  x = if heading.dx < 0 { 0 } else { area.width - 1 }
  y = if heading.dy < 0 { 0 } else { area.height - 1 }
  @beyond[Int(heading.dy > 0)][Int(heading.dx > 0)]
    and ((@inside[across] & @outside[across]) >> x) & (@outside[down] >> y) & 1 == 1
}

// One bit of each row but the first.
inline fn column_of(rows: [u64; lanes], x: Int) -> u64 {
  bit = u64(1) << x
  masks.bitmask_x64(y => rows[y] & bit != 0) >> 1
}

import random
import ./samples { cell }

fn sizes(cells: Side, zone_cells: Side, tile_cells: Side) -> List<u8> {
  spans(cells, zone_cells, tile_cells, max_block_side).map(span => span.size)
}

test sizes {
  1, 5, 5       => [1]
  100, 40, 80   => [40, 40, 20]
  100, 40, 50   => [40, 10, 30, 20]
  250, 209, 418 => [53, 52, 52, 52, 41]
  63, 999, 999  => [32, 31]
}

test "each cell is in its block, which has one zone and one tile" (x: u8, zone: u8, tile: u8) {
  zone_cells = 1 + Int(zone)
  tile_cells = 1 + Int(tile)
  blocks = Blocks(256, 256, zone_cells, tile_cells)
  block = blocks.around(cell(x, 255 - x))
  area = blocks.area(block)
  expect area.has(cell(x, 255 - x))
  for end in [Int(area.left), area.left + area.width - 1] {
    expect end / zone_cells == blocks.columns[block.column].zone
    expect end / tile_cells == Int(x) / tile_cells
  }
}

fn bits_where(count: Int, is_set: fn(Int) -> Bool) -> u64 {
  var bits: u64 = 0
  for k in 0..count { bits |= u64(Int(is_set(k))) << k }
  bits
}

// The first four patches are all water, so that some blocks are in the open sea.
const sea = {
  var rng = random.new(1)
  water = List.filled_by(150 * 140, i => (i % 150 < 128 and i / 150 < 128) or rng.below(3) > 0)
  Chart.of_cells(150, 140, water)
}

test "a survey agrees with the chart" {
  blocks = Blocks(150, 140, each(13, 62, 64, 139), 999)
  var shore = Shore()
  for index in 0..blocks.columns.size * blocks.rows.size {
    area = blocks.area(Block {
      column: u16(index % blocks.columns.size),
      row: u16(index / blocks.columns.size),
    })

    Area { width, height, .. } = area
    shore.survey(sea, area)
    for ring in 0..=1 {
      left = Int(area.left) - ring
      top = Int(area.top) - ring
      expect (if ring == 0 { shore.inside } else { shore.outside }) == [
        bits_where(width, x => sea.is_water(area.left + x, top)),
        bits_where(height, y => sea.is_water(area.left + width - 1 + ring, area.top + y)),
        bits_where(width, x => sea.is_water(area.left + x, area.top + height - 1 + ring)),
        bits_where(height, y => sea.is_water(left, area.top + y)),
      ]
    }

    for y in 0..height {
      expect shore.rows[y] == bits_where(width, x => sea.is_water(area.left + x, area.top + y))
    }

    is_water = shore.rows[..height].all(row => row.count_ones() == width)
    expect shore.rows[height] == 0 and shore.is_open == (is_water and min(width, height) > 1)
    for i, y in [Int(area.top) - 1, area.top + height] {
      expect shore.beyond[i]
        == [sea.is_water(Int(area.left) - 1, y), sea.is_water(area.left + width, y)]
    }
  }
}

test "a leg that leaves an area has its end on a rim" {
  area = Area { left: 5, top: 7, width: each(1, 2, 5), height: each(1, 4) }
  for at in 0..area.width * area.height {
    offset = (at % area.width, at / area.width)
    inside = cell(area.left + offset.0, area.top + offset.1)
    for heading in Heading.all {
      outside = cell(inside.x + heading.dx, inside.y + heading.dy)
      if area.has(outside) { continue }
      (rim, number) = area.rim_with(inside, outside)
      expect rim.depth < heading.reach() and area.offset(rim.edge, rim.depth, number) == offset
      expect area.within(rim).along(rim.edge, number, number).corner() == inside
    }
  }
}

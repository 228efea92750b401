import random

test "a chart has the water that it was given, and land all around" {
  width = each(1, 63, 64, 130)
  height = each(1, 64, 65)
  var rng = random.new(width)
  water = List.filled_by(width * height, _ => rng.below(3) > 0)
  chart = Chart.of_cells(width, height, water)
  for y in -1..=height {
    for x in -1..=width {
      expect chart.is_water(x, y) == (0 <= x < width and 0 <= y < height and water[y * width + x])
    }
  }
}

test "only a patch with both land and water keeps its cells" {
  chart = Chart.of_cells(192, 64, List.filled_by(192 * 64, index => index % 192 < 100))
  expect chart.patches is [:water, :coast(_), :land]
  expect chart.is_water(63, 63) and chart.is_water(99, 0) and not chart.is_water(128, 0)
}

test "each heading's course lies between the same whole degrees as its true one" {
  for heading in Heading.all {
    degrees = F64(heading.dx).atan2(F64(-heading.dy)).to_degrees()
    exact = if degrees < 0.0 { degrees + 360.0 } else { degrees }
    expect F64(heading.course.units) == (100.0 * exact).round()
    expect (heading.course.units % 100 == 0) == (Int(heading) < 8)
    expect heading.digits == exact.to_fixed(0).pad_start(3, '0')
  }
}

test "the first 8, 16 and 32 headings are the legs of their shapes, each in all of its ways" {
  shapes = Heading.all.map(heading => {
    (max(heading.dx.abs(), heading.dy.abs()), min(heading.dx.abs(), heading.dy.abs()))
  })

  expect shapes[..8].all(shape => shape is (1, 0) | (1, 1))
  expect shapes[8..16].all(shape => shape is (2, 1))
  expect shapes[16..].all(shape => shape is (3, 1) | (3, 2))
  expect Set.of(Heading.all.map(heading => (heading.dx, heading.dy))).size == 32
  expect eight_headings[..] == Heading.all[..8]
}

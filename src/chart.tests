import random

test "a chart has the water that it was given, and land all around" {
  width = each(1, 63, 64, 130)
  height = each(1, 64, 65)
  var rng = random.new(width)
  water = List.filled_by(width * height, _ => rng.below(3) > 0)
  chart = Chart.of_cells(width, height, water)
  for y in -1..=height {
    for x in -1..=width {
      expect chart.is_water(x, y) == (0 <= x < width and 0 <= y < height and water[y * width + x])
    }
  }
}

test "only a patch with both land and water keeps its cells" {
  chart = Chart.of_cells(192, 64, List.filled_by(192 * 64, index => index % 192 < 100))
  expect chart.patches is [:water, :coast(_), :land]
  expect chart.is_water(63, 63) and chart.is_water(99, 0) and not chart.is_water(128, 0)
}

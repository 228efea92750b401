import random
import ./chart { Chart, eight_headings }
import ./forecast { never_minute }
import ./paces { Legs }

// A block that is a whole chart, with a few cells from which the ship can leave.
type Scene { chart: Chart, area: Area, pace: Pace, ready: Grid, seeds: [Row; 4] }

fn random_scene(seed: Int) -> Scene {
  var rng = random.new(seed)
  (width, height) =
    rng.choice([(62, 3), (2, 62), (1, 9), (9, 1), (2, 2), (7, 6), (20, 12)]) else (1, 1)
  land_percent = rng.choice([0, 0, 5, 30]) else 0
  water = List.filled_by(width * height, _ => rng.below(100) >= land_percent)
  chart = Chart.of_cells(width, height, water)
  longest = rng.choice([2, 9, 40, 300]) else 1
  var legs: Legs = [never_minute; 32]
  for edit minutes in legs[..8] {
    if rng.below(3) > 0 { minutes = u32(rng.between(1, longest)) }
  }

  var ready = [far_row; lanes], seeds = [far_row; 4]
  for _ in 0..rng.between(1, 4) {
    x = rng.below(width)
    y = rng.below(height)
    (place, lane, row, column) = rng.choice([
      (0, x, 0, x),
      (1, y, y, width - 1),
      (2, x, height - 1, x),
      (3, y, y, 0),
      (4, x, y, x),
    ]) else continue
    if not chart.is_water(column, row) { continue }
    if place < 4 {
      seeds[place][lane] = u8(rng.below(99))
    } else {
      ready[y][x] = u8(rng.below(255))
    }
  }

  Scene { chart, area: Area { left: 0, top: 0, width, height }, pace: Pace(legs), ready, seeds }
}

// Calls `visit` for each leg from a cell that is clear of land, with where it ends and its minutes.
fn Scene.each_leg(self, x: Int, y: Int, visit: fn(Int, Int, Int)) {
  for heading in eight_headings {
    to_x = x + heading.dx
    to_y = y + heading.dy
    if @chart.is_water(to_x, to_y) and @chart.is_water(x, to_y) and @chart.is_water(to_x, y) {
      visit(to_x, to_y, @pace.legs[Int(heading)])
    }
  }
}

// Tries one leg at a time, until none helps.
fn Scene.plain_spread(self) -> Grid {
  Area { width, height, .. } = @area
  var grid = copy @ready, queue = Deque<(Int, Int)>()
  for y in 0..height {
    for x in 0..width {
      for (is_on_edge, edge, lane) in [
        (y == 0, 0, x),
        (x == width - 1, 1, y),
        (y == height - 1, 2, x),
        (x == 0, 3, y),
      ] {
        if is_on_edge { grid[y][x] = min(grid[y][x], @seeds[edge][lane]) }
      }

      if grid[y][x] < far { queue.push_back((x, y)) }
    }
  }

  while queue.pop_front() is some((x, y)) {
    @each_leg(x, y, (to_x, to_y, minutes) => {
      if grid[y][x] + minutes < grid[to_y][to_x] {
        grid[to_y][to_x] = u8(grid[y][x] + minutes)
        queue.push_back((to_x, to_y))
      }
    })
  }

  grid
}

fn Scene.shore(self) -> Shore {
  var shore = Shore()
  shore.survey(@chart, @area)
  shore
}

fn Scene.cells_of(self, grid: Grid) -> List<List<u8>> {
  grid[..@area.height].map(row => copy row[..@area.width])
}

test "the sweeps find what single legs do" (seed: u32) {
  scene = random_scene(seed)
  var reached = [far_row; lanes]
  is_blank = scene.ready == [far_row; lanes]
  spread(scene.ready, is_blank, scene.seeds, scene.pace, scene.shore(), scene.area, edit reached)
  expect scene.cells_of(reached) == scene.cells_of(scene.plain_spread())
}

test "the short legs that begin in a window carry over to the next" (seed: u32) {
  scene = random_scene(seed)
  window = u8(1 + seed % 255)
  reached = scene.plain_spread()
  var expected = [far_row; lanes], is_under_way = false
  for y in 0..scene.area.height {
    for x in 0..scene.area.width {
      if scene.ready[y][x] < far {
        expected[y][x] = min(expected[y][x], scene.ready[y][x].saturating_sub(window))
      }

      if reached[y][x] >= window { continue }
      expected[y][x] = 0
      scene.each_leg(x, y, (to_x, to_y, minutes) => {
        if minutes <= max_short_leg {
          expected[to_y][to_x] =
            u8(min(expected[to_y][to_x], max(reached[y][x] + minutes - window, 0)))
        }
      })
    }
  }

  for y in 0..scene.area.height {
    for x in 0..scene.area.width {
      is_under_way |= reached[y][x] >= window and expected[y][x] < far
    }
  }

  var ready = copy scene.ready
  expect carry_over(reached, window, scene.pace, scene.shore(), scene.area, edit ready)
    == is_under_way
  expect ready == expected
}

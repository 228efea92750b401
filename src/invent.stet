// Makes up a voyage: an ocean with islands, crossed by storms. A larger chart has smaller cells,
// and the ocean stays the same size.
import parallel
import random
import shading
import vectors { Vec2, vec2 }
import ./chart { Cell, Chart, Side }
import ./forecast { Forecast }
import ./ship { Hundredths, Ship, SpeedRow, Wind }
import ./voyage { Voyage }

const ocean_miles = 2400
const zones_across = 48
const period_minutes = 6 * 60
const periods = 30 * 4
const storm_count = 50

// A place in the ocean, whose longer side is 1. A wind's vector is in knots, and points downwind.
type Point = Vec2<F32>

// A storm is over `center` in period `peak`, and grows and fades as it drifts east.
type Storm { center: Point, peak: F32, radius: F32, knots: F32 }

pub fn voyage(width: Side, height: Side, seed: Int) -> Voyage {
  var rng = random.new(seed)
  start = Cell { x: u16(width / 20), y: u16(height * 3 / 4) }
  goal = Cell { x: u16(width * 19 / 20), y: u16(height / 4) }
  Voyage {
    ship: sloop(),
    chart: islands(edit rng, width, height, [start, goal]),
    cell_miles: Hundredths.units(100 * ocean_miles / max(max(width, height), 3)),
    forecast: weather(edit rng, width, height),
    start,
    goal,
  }
}

pub fn sloop() -> Ship {
  Ship {
    wind_limit: 34,
    winds: [0, 6, 12, 20, 28],
    rows: [
      SpeedRow { angle: 0, speeds: [0, 0, 0, 0, 0] },
      SpeedRow { angle: 40, speeds: [2, 4.5, 6, 6.5, 5.5] },
      SpeedRow { angle: 70, speeds: [2.5, 5.5, 7.5, 8.5, 8] },
      SpeedRow { angle: 110, speeds: [2.5, 5.5, 8, 9.5, 10] },
      SpeedRow { angle: 160, speeds: [2, 4, 6, 8, 9.5] },
    ],
  }
}

// Land is wherever a bumpy surface is high enough. The sea is kept clear around the ends.
fn islands(edit rng: random.Rng, width: Side, height: Side, ends: [Cell]) -> Chart {
  scale = F32(max(width, height))
  harbors = ends.map(end => vec2(F32(end.x), F32(end.y)) / scale)
  origin = vec2(between(edit rng, 0, 100), between(edit rng, 0, 100))
  water = parallel.filled_by(width * height, index => {
    place = vec2(F32(index % width), F32(index / width)) / scale
    ground =
      0.75 * shading.noise(origin + place * 12.0) + 0.25 * shading.noise(origin + place * 40.0)
    ground < 0.7 or harbors.any(harbor => (place - harbor).length() < 0.05)
  })

  Chart.of_cells(width, height, water)
}

fn weather(edit rng: random.Rng, width: Side, height: Side) -> Forecast {
  zone_cells = max(width, height).ceil_div(zones_across)
  columns = width.ceil_div(zone_cells)
  rows = height.ceil_div(zone_cells)
  zone_size = F32(zone_cells) / F32(max(width, height))
  origin = vec2(between(edit rng, 0, 100), between(edit rng, 0, 100))
  storms = List.filled_by(storm_count, _ => Storm {
    center: vec2(between(edit rng, 0, 1), between(edit rng, 0, 1)),
    peak: between(edit rng, 8, periods),
    radius: between(edit rng, 0.04, 0.09),
    knots: between(edit rng, 25, 50),
  })

  winds = parallel.filled_by(periods * rows * columns, index => {
    place = vec2(F32(index % columns) + 0.5, F32(index / columns % rows) + 0.5) * zone_size
    period = F32(index / (rows * columns))
    var wind = breeze(origin + place * 3.0, period)
    for storm in storms { wind += storm.wind_at(place, period) }
    as_reported(wind)
  })

  Forecast { zone_cells, columns, rows, period_minutes, periods, winds: :listed(winds) }
}

// A westerly that wanders.
fn breeze(place: Point, period: F32) -> Point {
  drifted = place - vec2(0.06 * period, 0.0)
  vec2(32.0 * shading.noise(drifted) - 9.0, 32.0 * shading.noise(drifted + 17.0) - 16.0)
}

// The wind turns counterclockwise, and is strongest at the storm's radius.
fn Storm.wind_at(self, place: Point, period: F32) -> Point {
  age = (period - @peak) / 10.0
  if age.abs() >= 1.0 { return vec2(0.0, 0.0) }
  offset = (place - @center - vec2(0.2 * age, 0.0)) / @radius
  strength = @knots * (1.0 - age * age) * (0.5 - 0.5 * offset.dot(offset)).exp()
  vec2(offset.y, -offset.x) * strength
}

fn as_reported(wind: Point) -> Wind {
  degrees = (-wind.x).atan2(wind.y).to_degrees().round().to_int() else panic("an angle is finite")
  Wind { from: u16(degrees.floor_mod(360)), knots: u8(wind.length().to_int_clamped(0, 255)) }
}

fn between(edit rng: random.Rng, low: F32, high: F32) -> F32 {
  low + (high - low) * F32(rng.float())
}

// A ship's speed table, and how many minutes a leg takes.
import ./chart { Course, Heading, HeadingCount, Reach }

pub type Hundredths = Decimal(2)
pub type Knots = Hundredths where 0 <= it <= 1000
pub type Miles = Hundredths where 0 < it <= 1000  // nautical miles
pub type Bearing = u16 where it <= 360            // degrees clockwise from north
pub type Angle = u8 where it <= 180               // degrees off the bow, on either side

// `from` is where the wind blows from, as in a weather report.
pub data Wind { from: Bearing, knots: u8 }

// A row applies from its angle up to the next row's. It has a speed for each of the ship's `winds`.
pub data SpeedRow { angle: Angle, speeds: List<Knots> }

// Each of `winds` heads a column, which applies from that many knots up to the next column's.
pub data Ship { wind_limit: u8, winds: List<u8>, rows: List<SpeedRow>, headings: HeadingCount = 8 }
  where rises_from_zero(winds), "the table's winds have to start at 0 and rise",
    rises_from_zero(rows.map(row => row.angle)), "the table's angles have to start at 0 and rise",
    rows.all(row => row.speeds.size == winds.size), "each row needs a speed for each wind"

pub fn rises_from_zero(steps: [u8]) -> Bool {
  steps.first() == 0 and every i in 1..steps.size { steps[i - 1] < steps[i] }
}

pub fn Ship.forbids(self, wind: Wind) -> Bool { wind.knots > @wind_limit }

pub fn Ship.steers(self, heading: Heading) -> Bool { Int(heading) < @headings }

pub fn Ship.all_headings(self) -> [Heading] {
  claim every heading: Heading { result.has(heading) == @steers(heading) }
  claim result.size == @headings and every i, heading in result { Int(heading) == i }

  Heading.all[..@headings]
}

pub fn Ship.can_leap(self) -> Bool { @headings > 8 }

// How many cells the ship's longest legs go along an axis.
pub fn Ship.reach(self) -> Reach {
  claim every heading: Heading {
    if @steers(heading) { heading.reach() <= result }
  }

  match @headings {
    8 => 1
    16 => 2
    else => 3
  }
}

pub fn Ship.speed(self, course: Course, wind: Wind) -> Knots {
  claim never panics

  // It's the table's entry in the last row and the last column that the wind reaches.
  claim every row in 0..@rows.size {
    every column in 0..@winds.size {
      if @is_row_for(row, angle_between(course, wind.from)) and @is_column_for(column, wind.knots) {
        result == @rows[row].speeds[column]
      }
    }
  }

  angle = angle_between(course, wind.from)
  row = @rows.find_last_where(row => row.angle <= angle) else panic("the first angle is 0")
  column = @winds.find_last_where(knots => knots <= wind.knots) else panic("the first wind is 0")
  @rows[row].speeds[column]
}

spec fn Ship.is_row_for(self, row: Int, angle: Int) -> Bool {
  0 <= row < @rows.size
    and @rows[row].angle <= angle
    and every later in row + 1..@rows.size { @rows[later].angle > angle }
}

spec fn Ship.is_column_for(self, column: Int, knots: Int) -> Bool {
  0 <= column < @winds.size
    and @winds[column] <= knots
    and every later in column + 1..@winds.size { @winds[later] > knots }
}

// Only whole degrees count, since an angle of 44.57 hasn't reached a row for 45.
pub fn angle_between(course: Course, bearing: Bearing) -> Angle {
  // It's the smaller of the two turns that lead from one to the other, rounded down.
  spec turn = (100 * bearing - course.units).floor_mod(36_000)
  claim 100 * result <= min(turn, 36_000 - turn) < 100 * (result + 1)

  apart = (course.units - 100 * Int(bearing)).abs()
  u8(min(apart, 36_000 - apart) / 100)
}

// Two winds are the same to a ship if it forbids both, or else allows both and makes the same speed
// in them on every heading that it steers.
pub spec fn Ship.is_same_wind(self, a: Wind, b: Wind) -> Bool {
  if a.knots > @wind_limit or b.knots > @wind_limit {
    a.knots > @wind_limit and b.knots > @wind_limit
  } else {
    every heading: Heading {
      if @steers(heading) { @speed(heading.course, a) == @speed(heading.course, b) }
    }
  }
}

// Whether `minutes` at `speed` cover a leg on this heading. Both distances are squared, so that
// the leg's length is exact.
spec fn covers(minutes: Int, speed: Knots, side: Miles, heading: Heading) -> Bool {
  sailed = minutes * speed.units
  needed = 60 * side.units
  sailed * sailed >= needed * needed * (heading.dx * heading.dx + heading.dy * heading.dy)
}

// Returns none if the ship makes no way.
pub fn minutes_to_cross(side: Miles, heading: Heading, speed: Knots) -> Int? {
  claim never panics

  // The time is rounded up to a whole minute, and no further.
  claim (result is none) == (speed == 0)
  claim if result is some(time) {
    time >= 1 and covers(time, speed, side, heading) and not covers(time - 1, speed, side, heading)
  }

  if speed == 0 { return none }
  straight = 60 * side.units
  distance = if heading.is_diagonal() {
    (heading.squared_length() * straight * straight - 1).isqrt() + 1
  } else {
    straight
  }

  spec squared = straight * straight * heading.squared_length()
  prove distance >= 1 and (distance - 1) * (distance - 1) < squared <= distance * distance

  minutes = distance.ceil_div(speed.units)
  proof squares_rise((minutes - 1) * speed.units, distance - 1)
  minutes
}

proof fn squares_rise(low: Int, high: Int) {
  require 0 <= low <= high
  claim low * low <= high * high
}

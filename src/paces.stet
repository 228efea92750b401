// How long the ship's legs take in each wind that the forecast has.
import ./blocks { lanes }
import ./chart { Heading }
import ./forecast { Minute, Winds, never_minute }
import ./packed_winds { winds_at_once }
import ./ship { Wind }
import ./voyage { Voyage }
import ./wind_kinds { WindKinds }

// Inside a block, minutes are counted in a byte, from the start of a short window of time. This
// stands for any later minute.
pub const far: u8 = 255

// A longer leg that straddles a window's end can't be counted in a byte.
pub const max_short_leg: u8 = 127

// Minutes for each heading.
pub type Legs = [Minute; 32]

// The legs in one wind, and what follows from the first eight. In a square of four water cells,
// several legs may reach a neighbor sooner than one, as when the ship tacks. `shortcuts` has the
// best way.
pub data Pace {
  legs: Legs,
  direct: [u8; 8],
  shortcuts: [u8; 8],
  short_legs: [u8; 8],  // the others are far
  has_long_legs: Bool,

  // In open water, the minutes to go k cells due east are `eastward[k]`, and due west
  // `westward[lanes - 1 - k]`.
  eastward: [u8; lanes],
  westward: [u8; 2 * lanes],
}

pub fn Pace.new(legs: Legs) -> Pace {
  claim result.legs == legs

  var direct = [far; 8], short_legs = [far; 8]
  for i, minutes in legs[..8] {
    if minutes < far { direct[i] = u8(minutes) }
    if minutes <= max_short_leg { short_legs[i] = u8(minutes) }
  }

  shortcuts = find_shortcuts(direct)
  var eastward = [far; lanes], westward = [far; 2 * lanes]
  for cells in 0..lanes {
    eastward[cells] = minutes_along_row(shortcuts, :east, cells)
    westward[lanes - 1 - cells] = minutes_along_row(shortcuts, :west, cells)
  }

  has_long_legs = legs.any(minutes => max_short_leg < minutes < never_minute)
  Pace { legs, direct, shortcuts, short_legs, has_long_legs, eastward, westward }
}

// The minutes to go due east in open water, or due west if `dx` is -1.
pub inline fn Pace.straight_on(self, dx: Int, cells: Int) -> u8 {
  if dx > 0 { @eastward[cells] } else { @westward[lanes - 1 - cells] }
}

// Headings are numbered clockwise, and those along a cell's side are even. Two legs at right angles
// make a diagonal, and two at 135 degrees make a side.
fn find_shortcuts(direct: [u8; 8]) -> [u8; 8] {
  var best = copy direct

  // A quickest way through four cells has at most three legs, so two rounds find it.
  for _ in 0..2 {
    for i in 0..8 {
      turn = if i % 2 == 0 { 2 } else { 1 }
      best[i] = min(best[i], best[(i + 7) % 8].saturating_add(best[(i + turn) % 8]))
      best[i] = min(best[i], best[(i + 1) % 8].saturating_add(best[(i + 8 - turn) % 8]))
    }
  }

  best
}

// Two cells along a row can also be a zigzag of two diagonals.
fn minutes_along_row(shortcuts: [u8; 8], heading: Heading, cells: Size) -> u8 {
  i = Int(heading)
  one = Int(shortcuts[i])
  two = min(2 * one, Int(shortcuts[(i + 7) % 8]) + shortcuts[(i + 1) % 8])
  u8(min(cells / 2 * two + cells % 2 * one, far))
}

// Winds with the same legs share a pace. `numbers` has a pace's number for each kind of wind.
pub type Paces { pub readonly kinds: WindKinds, numbers: List<u32>, pub readonly all: List<Pace> }

// Each allowed wind that the forecast was given has a pace, whose legs are the ship's in that wind.
pub spec fn Paces.are_for(self, voyage: Voyage) -> Bool {
  are_kinds_for(@kinds, voyage) and every wind in voyage.forecast.winds.given() {
    if wind.knots <= voyage.ship.wind_limit {
      @numbers.get(@kinds.of(wind)) is some(number) and @has_legs(number, voyage, wind)
    }
  }
}

pub spec fn Paces.has_legs(self, number: Int, voyage: Voyage, wind: Wind) -> Bool {
  0 <= number < @all.size and are_legs_in(@all[number].legs, voyage, wind)
}

spec fn are_legs_in(legs: Legs, voyage: Voyage, wind: Wind) -> Bool {
  every heading: Heading {
    legs[Int(heading)] == minutes_or_never(voyage, wind, heading)
  }
}

spec fn minutes_or_never(voyage: Voyage, wind: Wind, heading: Heading) -> Int {
  min(voyage.minutes_in(wind, heading) else never_minute, never_minute)
}

spec fn are_kinds_for(kinds: WindKinds, voyage: Voyage) -> Bool {
  kinds.ship == voyage.ship
    and if voyage.forecast.winds is :packed(packed) { kinds == packed.kinds } else { true }
}

pub fn Paces.new(voyage: Voyage) -> Paces {
  claim result.are_for(voyage)

  kinds: WindKinds = match voyage.forecast.winds {
    :listed(_) => WindKinds(voyage.ship)
    :packed(packed) => copy packed.kinds
  }

  highest = highest_allowed(voyage.forecast.winds, kinds)
  var found = Map<Legs, u32>(), numbers = List<u32>(), all = List<Pace>()
  for kind, example in kinds.examples {
    invariant numbers.size == kind
    invariant every legs, number in found { number < all.size and all[number].legs == legs }
    invariant every earlier, number in numbers {
      number < all.size
        and (earlier > highest or are_legs_in(all[number].legs, voyage, kinds.examples[earlier]))
    }

    legs: Legs = if kind <= highest { legs_in(voyage, example) } else { [never_minute; 32] }
    number = found.get_or_insert(legs, u32(all.size))
    if number == all.size { all.push(Pace(legs)) }
    numbers.push(number)
  }

  Paces { kinds, numbers, all }
}

// The paces of `count` of the voyage's winds, `stride` apart.
pub inline fn Paces.numbers_at(
  self,
  voyage: Voyage,
  first: Size,
  stride: Size,
  count: Int,
) -> [u32; winds_at_once] {
  require 1 <= count <= winds_at_once
  proved require @are_for(voyage)
  claim every i in 0..count {
    voyage.forecast.winds.given().get(first + i * stride) is some(wind)
      and (wind.knots > voyage.ship.wind_limit or @has_legs(result[i], voyage, wind))
  }

  var numbers = [u32(0); winds_at_once]
  match voyage.forecast.winds {
    :listed(listed) => {
      for i in 0..count { numbers[i] = @numbers[@kinds.of(listed[first + i * stride])] }
    }
    :packed(packed) => {
      kinds = packed.kinds_at(first, stride, count)
      for i in 0..count { numbers[i] = @numbers[kinds[i]] }
    }
  }

  numbers
}

// No leg on a heading takes fewer minutes than this, in a wind whose kind is `below` that one.
pub fn Paces.fastest_legs(self, below: Size) -> Legs {
  claim every kind, number in @numbers {
    if kind < below {
      every i, minutes in @all[number].legs { result[i] <= minutes }
    }
  }

  var fastest: Legs = [never_minute; 32]
  for number in @numbers[..below] {
    for i, minutes in @all[number].legs { fastest[i] = min(fastest[i], minutes) }
  }

  fastest
}

// Stronger winds have higher kinds. Leaving out those that never blow improves A*'s estimate.
fn highest_allowed(winds: Winds, kinds: WindKinds) -> Int {
  proved require if winds is :packed(packed) { kinds == packed.kinds }
  claim every wind in winds.given() {
    kinds.of(wind) == kinds.forbidden() or kinds.of(wind) <= result
  }

  match winds {
    :packed(packed) => packed.highest_allowed()
    :listed(listed) => {
      var highest = 0
      for wind in listed {
        if kinds.of(wind) != kinds.forbidden() { highest = max(highest, kinds.of(wind)) }
      }

      highest
    }
  }
}

fn legs_in(voyage: Voyage, wind: Wind) -> Legs {
  claim are_legs_in(result, voyage, wind)

  var legs: Legs = [never_minute; 32]
  for i, heading in voyage.ship.all_headings() {
    invariant every other: Heading {
      legs[Int(other)]
        == if Int(other) < i { minutes_or_never(voyage, wind, other) } else { never_minute }
    }

    speed = voyage.ship.speed(heading.course, wind)
    if ship.minutes_to_cross(voyage.cell_miles, heading, speed) is some(minutes) {
      legs[Int(heading)] = u32(min(minutes, never_minute))
    }
  }

  legs
}

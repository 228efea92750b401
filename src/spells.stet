// A *spell* is a run of periods in which a zone's weather is allowed. A ship can wait, so reaching
// a cell early in a spell is at least as good as reaching it later in the same one. The search
// therefore has one *state* for each cell and spell, and looks for the earliest minute in each.
import masks
import parallel
import ./forecast { Forecast, Minute }
import ./ship { Ship }

// From the minute `opens`, up to the minute before `closes`.
pub data Spell { opens: Minute, closes: Minute }

const slab_words = 32
const slab_zones = 64 * slab_words

// For each of some zones, `changes` has the minutes at which a gale begins and ends, in turn. They
// are at the zone's entry in `starts`, up to the next zone's.
type Slab { starts: List<u32>, changes: List<Minute> }

pub type Spells { end: Minute, slabs: List<Slab> }

pub fn Spells.new(forecast: Forecast, ship: Ship) -> Spells {
  zones = forecast.zone_count()
  slabs = parallel.filled_by(zones.ceil_div(slab_zones), number => {
    first = number * slab_zones
    find_gales(forecast, ship, first, min(slab_zones, zones - first))
  })

  Spells { end: forecast.end(), slabs }
}

// The zone's first spell that closes after this minute. If it has none, an empty one at the end.
pub inline fn Spells.at_or_after(self, zone: Size, minute: Minute) -> Spell {
  if minute >= @end { return Spell { opens: @end, closes: @end } }
  slab = @slabs[zone / slab_zones]
  changes = slab.changes[slab.starts[zone % slab_zones]..slab.starts[zone % slab_zones + 1]]
  if changes.is_empty() { return Spell { opens: 0, closes: @end } }
  next = if minute < changes[0] {
    0
  } else {
    changes.partition_point(change => change <= minute).round_up(2)
  }

  Spell {
    opens: if next == 0 { 0 } else { changes.get(next - 1) else @end },
    closes: changes.get(next) else @end,
  }
}

type Change { zone: u16, minute: Minute }

simd fn find_gales(forecast: Forecast, ship: Ship, first: Size, zones: Size) -> Slab {
  words = zones.ceil_div(64)
  var found = List<Change>(), before = [u64(0); slab_words]
  for period in 0..forecast.periods {
    now = forbidden_winds(forecast, ship, period * forecast.zone_count() + first, zones)
    for word in 0..words {
      var changed = now[word] ^ before[word]
      before[word] = now[word]
      while changed != 0 {
        zone = u16(64 * word + masks.first_set_bit(changed))
        found.push(Change { zone, minute: u32(period * forecast.period_minutes) })
        changed = masks.clear_first_set_bit(changed)
      }
    }
  }

  // This is a counting sort, in which each zone's start moves down as its changes are placed.
  var starts = List.filled(zones + 1, u32(0)), changes = List<Minute>.filled(found.size, 0)
  for change in found { starts[change.zone] += 1 }
  for zone in 0..zones { starts[zone + 1] += starts[zone] }
  for change in reverse found {
    starts[change.zone] -= 1
    changes[starts[change.zone]] = change.minute
  }

  Slab { starts, changes }
}

// A bit for each of `count` winds, from the index `first` on.
inline fn forbidden_winds(
  forecast: Forecast,
  ship: Ship,
  first: Size,
  count: Size,
) -> [u64; slab_words + 2] {
  var bits = [u64(0); slab_words + 2]
  match forecast.winds {
    :listed(winds) => {
      for i, wind in winds[first..first + count] {
        if ship.forbids(wind) { bits[i / 64] |= u64(1) << (i % 64) }
      }
    }
    :packed(winds) => winds.each_forbidden(first, first + count, (index, group) => {
      at = max(index - first, 0)
      inside = group >> max(first - index, 0)
      bits[at / 64] |= inside <<% (at % 64)
      bits[at / 64 + 1] |= inside >> 1 >> (63 - at % 64)
    })
  }

  bits[count / 64] &= (u64(1) << (count % 64)) - 1
  bits
}

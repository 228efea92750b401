import random
import ./samples { drawn, packed, random_voyage }
import ./ship { Wind }

fn spell_from(periods: Str, minute: Minute) -> (Int, Int) {
  voyage = drawn(["."], periods.words().list())
  spell = Spells(voyage.forecast, voyage.ship).at_or_after(0, minute)
  (spell.opens, spell.closes)
}

test spell_from {
  "w w", 70      => (0, 120)
  "w w", 120     => (120, 120)
  "w ! w", 59    => (0, 60)
  "w ! w", 60    => (120, 180)
  "! w w ! w", 0 => (60, 180)
  "w ! !", 60    => (180, 180)
  "w ! w !", 179 => (120, 180)
}

test "a minute is in a spell just when its wind is allowed, whether or not the winds are packed" {
  var rng = random.new(1)
  columns = each(1, 70, slab_zones + 3)
  ship = random_voyage(1, 1).ship
  winds = List.filled_by(4 * columns, _ => Wind { from: 0, knots: u8(rng.below(50)) })
  listed = Forecast {
    zone_cells: 1,
    columns,
    rows: 1,
    period_minutes: 7,
    periods: 4,
    winds: :listed(winds),
  }

  spells = Spells(each(listed, packed(listed, ship)), ship)
  for index, wind in winds {
    minute = u32(index / columns * 7)
    spell = spells.at_or_after(index % columns, minute)
    expect (spell.opens <= minute < spell.closes) == not ship.forbids(wind)
  }
}

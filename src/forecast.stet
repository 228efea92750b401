// Winds that change with place and time. The chart is divided into square zones and time into
// periods, and each zone has one wind for each period.
import ./chart { Side }
import ./packed_winds { PackedWinds }
import ./ship { Ship, Wind }

pub const max_minutes = 1_000_000  // Nearly two years.

pub type Minute = u32 where it <= max_minutes
pub type Count = Int where 1 <= it <= max_minutes

// Stands for a state that hasn't been reached, and for a leg that can't be sailed. No forecast
// covers this minute.
pub const never_minute: Minute = max_minutes

// A packed wind reads back as another of its kind, which is the same to the ship.
pub type Winds = listed(List<Wind>) | packed(PackedWinds)

pub fn Winds.count(self) -> Size {
  match self {
    :listed(winds) => winds.size
    :packed(winds) => winds.size
  }
}

// The winds as they were given, before any was packed.
pub spec fn Winds.given(self) -> [Wind] {
  match self {
    :listed(winds) => winds
    :packed(winds) => winds.given
  }
}

// Packed winds only suit the ship that they were packed for.
pub fn Winds.suit(self, ship: Ship) -> Bool {
  match self {
    :listed(_) => true
    :packed(winds) => winds.kinds.ship == ship
  }
}

pub fn Winds.at(self, index: Size) -> Wind {
  claim index < @given().size
  claim match self {
    :listed(_) => result == @given()[index]
    :packed(winds) => winds.kinds.ship.is_same_wind(@given()[index], result)
  }

  match self {
    :listed(winds) => winds[index]
    :packed(winds) => winds.kinds.examples[winds.kind_at(index)]
  }
}

pub fn Winds.list(self) -> List<Wind> { List.filled_by(@count(), index => @at(index)) }

// `winds` has a period after a period, each as rows of zones from the north.
pub data Forecast {
  zone_cells: Side,
  columns: Side,
  rows: Side,
  period_minutes: Count,
  periods: Count,
  winds: Winds,
} where periods * period_minutes <= max_minutes, winds.count() == periods * rows * columns

// The first minute that the forecast doesn't cover.
pub fn Forecast.end(self) -> Minute { u32(@periods * @period_minutes) }

// The minute at which the period after this minute's begins.
pub fn Forecast.next_period(self, minute: Minute) -> Minute {
  claim result > minute
  claim every later in minute..result { later / @period_minutes == minute / @period_minutes }

  u32((minute / @period_minutes + 1) * @period_minutes)
}

pub fn Forecast.zone_count(self) -> Int { @rows * @columns }

pub fn Forecast.zone_at(self, x: Int, y: Int) -> Int {
  y / @zone_cells * @columns + x / @zone_cells
}

pub fn Forecast.wind_in_period(self, x: Int, y: Int, period: Int) -> Wind {
  @winds.at(period * @zone_count() + @zone_at(x, y))
}

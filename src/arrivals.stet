// The earliest minute that is known for each state on a block's edge. The states inside a block
// follow from those, and aren't kept. A *page* has one block's edges in one spell.
import masks
import ./blocks { Area, Edge, lanes }
import ./flood { Line, never_line }
import ./forecast { Minute }
import ./paces { never_minute }

// Forecasts of up to 45 days need half of the memory.
type Minutes = narrow(List<u16>) | wide(List<Minute>)

const narrow_never = u16.max_value()

// A page is known by where it begins in `minutes`. Its edges follow one another there, and the list
// ends with a spare line, so that any edge can be read as a whole one.
pub type Arrivals { minutes: Minutes, size: Size = 0 }

pub fn Arrivals.new(forecast_end: Minute) -> Arrivals {
  Arrivals { minutes: if forecast_end <= narrow_never { :narrow([]) } else { :wide([]) } }
}

pub fn Arrivals.add_page(edit self, area: Area) -> Size {
  page = @size
  @size += 2 * (area.width + area.height)
  match edit @minutes {
    :narrow(minutes) => minutes.grow_to(@size + lanes, narrow_never)
    :wide(minutes) => minutes.grow_to(@size + lanes, never_minute)
  }

  page
}

pub inline fn Arrivals.line(self, page: Size, area: Area, edge: Edge) -> Line {
  at = page + start_of(area, edge)
  cells = u64.max_value() >> (lanes - area.length(edge))
  var line = never_line
  match @minutes {
    :narrow(minutes) => {
      stored = minutes[at..at + lanes]
      known = cells & masks.bitmask_x64(k => stored[k] != narrow_never)
      for k in 0..lanes {
        line[k] = if (known >> k) & 1 != 0 { u32(stored[k]) } else { never_minute }
      }
    }
    :wide(minutes) => {
      stored = minutes[at..at + lanes]
      for k in 0..lanes {
        line[k] = if (cells >> k) & 1 != 0 { stored[k] } else { never_minute }
      }
    }
  }

  line
}

// The lanes past the edge's length have to be `never_minute`.
pub inline fn Arrivals.lower(edit self, page: Size, area: Area, edge: Edge, line: Line) {
  at = page + start_of(area, edge)
  match edit @minutes {
    :narrow(minutes) => {
      edit stored = minutes[at..at + lanes]
      for k in 0..lanes { stored[k] = min(stored[k], u16(min(line[k], narrow_never))) }
    }
    :wide(minutes) => {
      edit stored = minutes[at..at + lanes]
      for k in 0..lanes { stored[k] = min(stored[k], line[k]) }
    }
  }
}

pub inline fn Arrivals.minute(self, page: Size, area: Area, edge: Edge, lane: Int) -> Minute {
  at = page + start_of(area, edge) + lane
  match @minutes {
    :narrow(minutes) => if minutes[at] == narrow_never { never_minute } else { u32(minutes[at]) }
    :wide(minutes) => minutes[at]
  }
}

inline fn start_of(area: Area, edge: Edge) -> Int {
  Int(edge) / 2 * (area.width + area.height) + Int(edge) % 2 * area.width
}

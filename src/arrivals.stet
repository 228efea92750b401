// The earliest minute that is known for each state on a block's rims. The states inside a block
// follow from those, and aren't kept.
import ./blocks { Area, Rim, lanes }
import ./chart { Reach }
import ./forecast { Minute, never_minute }
import ./lines { Line, never_line }

// Memory is taken a chunk at a time, and never moved. A chunk ends with a spare line, so that any
// rim can be read as a whole one.
const chunk_size = 8192

type Chunks<T> = List<Box<[T; chunk_size + lanes]>>

// Forecasts of up to 45 days need half of the memory.
type Minutes = narrow(Chunks<u16>) | wide(Chunks<Minute>)

const narrow_never = u16.max_value()

// Where a place's rims begin in `minutes`. They follow one another there.
pub type Offset = Size

pub type Arrivals { minutes: Minutes, size: Size = 0 }

pub fn Arrivals.new(forecast_end: Minute) -> Arrivals {
  Arrivals { minutes: if forecast_end <= narrow_never { :narrow([]) } else { :wide([]) } }
}

pub fn Arrivals.add_place(edit self, area: Area, reach: Reach) -> Offset {
  rim_cells = reach * 2 * (area.width + area.height)
  if @size + rim_cells > @size.round_up(chunk_size) {
    @size = @size.round_up(chunk_size)
    match edit @minutes {
      :narrow(chunks) => chunks.push(Box.of([narrow_never; chunk_size + lanes]))
      :wide(chunks) => chunks.push(Box.of([never_minute; chunk_size + lanes]))
    }
  }

  @size += rim_cells
  @size - rim_cells
}

pub inline fn Arrivals.line(self, offset: Offset, area: Area, rim: Rim) -> Line {
  at = offset + start_of(area, rim)
  length = u32(area.length(rim.edge))
  var line = never_line
  match @minutes {
    :narrow(chunks) => {
      stored = chunks[at / chunk_size].value[at % chunk_size..][..lanes]
      for k in 0..lanes {
        minute = u32(stored[k])
        line[k] = if (u32(k) < length) & (minute != narrow_never) { minute } else { never_minute }
      }
    }
    :wide(chunks) => {
      stored = chunks[at / chunk_size].value[at % chunk_size..][..lanes]
      for k in 0..lanes {
        line[k] = if u32(k) < length { stored[k] } else { never_minute }
      }
    }
  }

  line
}

// The lanes past the rim's length have to be `never_minute`.
pub inline fn Arrivals.lower(edit self, offset: Offset, area: Area, rim: Rim, line: Line) {
  at = offset + start_of(area, rim)
  match edit @minutes {
    :narrow(chunks) => {
      edit stored = chunks[at / chunk_size].value[at % chunk_size..][..lanes]
      for k in 0..lanes { stored[k] = min(stored[k], u16(min(line[k], narrow_never))) }
    }
    :wide(chunks) => {
      edit stored = chunks[at / chunk_size].value[at % chunk_size..][..lanes]
      for k in 0..lanes { stored[k] = min(stored[k], line[k]) }
    }
  }
}

pub inline fn Arrivals.minute(self, offset: Offset, area: Area, rim: Rim, lane: Size) -> Minute {
  at = offset + start_of(area, rim) + lane
  match @minutes {
    :narrow(chunks) => {
      stored = chunks[at / chunk_size].value[at % chunk_size]
      if stored == narrow_never { never_minute } else { u32(stored) }
    }
    :wide(chunks) => chunks[at / chunk_size].value[at % chunk_size]
  }
}

// What's known of one rim, which is nothing if its place has no `offset` here.
pub data Known { arrivals: read Arrivals, offset: Offset?, area: Area, rim: Rim }

pub inline fn Known.line(self) -> Line {
  @arrivals.line(@offset else return never_line, @area, @rim)
}

pub inline fn Known.minute(self, lane: Size) -> Minute {
  @arrivals.minute(@offset else return never_minute, @area, @rim, lane)
}

inline fn start_of(area: Area, rim: Rim) -> Size {
  i = 4 * Int(rim.depth) + Int(rim.edge)
  i / 2 * (area.width + area.height) + i % 2 * area.width
}

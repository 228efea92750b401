// Reads and writes a voyage as text. README.md describes the format.
import ./chart { Cell, Chart, HeadingCount, Side, max_side }
import ./forecast { Count, Forecast, max_minutes }
import ./ship { Hundredths, Knots, Miles, Ship, SpeedRow, Wind }
import ./voyage { Voyage }

const chart_symbols = ascii_set(".#")

pub data Mistake { line: Int, message: Text }

// The text doesn't say how many headings the ship steers.
pub fn parse(text: Str, headings: HeadingCount = 8) -> Voyage {
  claim if succeeds { result.ship.headings == headings }

  var reader = Reader(text)
  ship = reader.ship(headings)
  cell_miles = reader.cell_miles()
  chart = reader.chart()
  start = reader.water_cell("start", chart)
  goal = reader.water_cell("goal", chart)
  forecast = reader.forecast(chart)
  if reader.peek() is not none {
    _ = reader.line("nothing")
    fail reader.mistake("expected nothing after `end`")
  }

  Voyage { ship, chart, cell_miles, forecast, start, goal }
}

pub fn format(voyage: Voyage) -> Text {
  Voyage { ship, chart, cell_miles, forecast, start, goal, .. } = voyage
  var text = "wind-limit {ship.wind_limit}\nwinds {ship.winds.map(knots => "{knots}").join(" ")}\n"
  for row in ship.rows {
    text.add("angle {row.angle} {row.speeds.map(speed => "{speed}").join(" ")}\n")
  }

  text.add("\ncell-miles {cell_miles}\nchart {chart.width} {chart.height}\n")
  for y in 0..chart.height {
    for x in 0..chart.width {
      text.push(if chart.is_water(x, y) { '.' } else { '#' })
    }

    text.push('\n')
  }

  text.add("start {start}\ngoal {goal}\n")
  text.add("\nzone-cells {forecast.zone_cells}\nperiod-minutes {forecast.period_minutes}\n")
  for period, winds in forecast.winds.list().chunks(forecast.zone_count()).list() {
    text.add("\nminute {period * forecast.period_minutes}\n")
    for row in winds.chunks(forecast.columns) {
      text.add("{row.map(wind => "{wind.from}/{wind.knots}").join(" ")}\n")
    }
  }

  text + "\nend\n"
}

// Whether a trimmed line is blank or a comment.
pub fn is_skipped(line: Str) -> Bool { line.is_empty() or line.starts_with("//") }

pub fn parse_wind_row(line: Str, columns: Side) -> List<Wind> {
  var reader = Reader { lines: [line] }, winds = List<Wind>()
  reader.wind_row(columns, edit winds)
  winds
}

pub type Reader { lines: List<Str>, pub readonly lines_read: Size = 0 }

pub fn Reader.new(text: Str) -> Reader { Reader { lines: text.lines() } }

pub fn Reader.ship(edit self, headings: HeadingCount) -> Ship {
  claim if succeeds { result.headings == headings }

  wind_limit = u8(@setting("wind-limit", 0, 255))
  winds = @after("winds").words().map(word => u8(@number(word, "a wind's knots", 0, 255)))
  if not ship.rises_from_zero(winds) { fail @mistake("the winds have to start at 0 and rise") }

  var rows = List<SpeedRow>()
  while rows.is_empty() or @is_next("angle") {
    words = @after("angle").words().list()
    if words.size != 1 + winds.size {
      fail @mistake("expected an angle and {winds.size.with_noun("speed", "speeds")}")
    }

    angle = u8(@number(words[0], "an angle", 0, 180))
    rows.push(SpeedRow { angle, speeds: words[1..].map(word => @speed(word)) })
    if not ship.rises_from_zero(rows.map(row => row.angle)) {
      fail @mistake("the angles have to start at 0 and rise")
    }
  }

  Ship { wind_limit, winds, rows, headings }
}

fn Reader.speed(self, word: Str) -> Knots {
  if Hundredths.read(word) is some(number) and Knots.of(number) is some(knots) { return knots }
  fail @mistake("a speed has to be from 0 to 1000, with up to two decimals")
}

pub fn Reader.cell_miles(edit self) -> Miles {
  word = @after("cell-miles")
  if Hundredths.read(word) is some(number) and Miles.of(number) is some(miles) { return miles }
  fail @mistake("cell-miles has to be from 0.01 to 1000, with up to two decimals")
}

pub fn Reader.chart_size(edit self) -> (Side, Side) {
  [first, second] =
    @after("chart").words().list() else fail @mistake("expected a width and a height")
  width: Side = @number(first, "the width", 1, max_side)
  height: Side = @number(second, "the height", 1, max_side)
  (width, height)
}

fn Reader.chart(edit self) -> Chart {
  (width, height) = @chart_size()
  var water = List<Bool>()
  for _ in 0..height {
    row = @line("a row of the chart").bytes
    if row.size != width or row.skip(0, chart_symbols) != width {
      fail @mistake("expected {width.with_noun("cell", "cells")}, with . for water and # for land")
    }

    for symbol in row { water.push(symbol == '.') }
  }

  Chart.of_cells(width, height, water)
}

pub fn Reader.water_cell(edit self, keyword: Str, chart: Chart) -> Cell {
  (first, some(second)) = @after(keyword).cut(',') else fail @mistake("expected a cell such as 3,0")
  x = @number(first, "x", 0, chart.width - 1)
  y = @number(second, "y", 0, chart.height - 1)
  if not chart.is_water(x, y) { fail @mistake("the {keyword} is on land") }
  Cell { x: u16(x), y: u16(y) }
}

// Returns a zone's side and a period's minutes.
pub fn Reader.forecast_scale(edit self) -> (Side, Count) {
  zone_cells: Side = @setting("zone-cells", 1, max_side)
  period_minutes: Count = @setting("period-minutes", 1, max_minutes)
  (zone_cells, period_minutes)
}

// The last line has to be `end`, so that a file that was cut short can't pass for a calmer one.
fn Reader.forecast(edit self, chart: Chart) -> Forecast {
  (zone_cells, period_minutes) = @forecast_scale()
  columns = chart.width.ceil_div(zone_cells)
  rows = chart.height.ceil_div(zone_cells)

  var winds = List<Wind>(), periods = 0
  while periods == 0 or @is_next("minute") {
    begins = periods * period_minutes
    if @after("minute").to_int() != begins { fail @mistake("expected `minute {begins}`") }
    if begins + period_minutes > max_minutes {
      fail @mistake("a forecast can cover at most {max_minutes.with_commas()} minutes")
    }

    for _ in 0..rows { @wind_row(columns, edit winds) }
    periods += 1
  }

  if @line("`minute` or `end`") != "end" { fail @mistake("expected `minute` or `end`") }
  Forecast { zone_cells, columns, rows, period_minutes, periods, winds: :listed(winds) }
}

fn Reader.wind_row(edit self, columns: Side, edit winds: List<Wind>) {
  expected_size = winds.size + columns
  for word in @line("a row of winds").words() {
    (from, some(knots)) = word.cut('/') else fail @mistake("expected a wind such as 270/15")
    winds.push(Wind {
      from: u16(@number(from, "a wind's direction", 0, 360)),
      knots: u8(@number(knots, "a wind's knots", 0, 255)),
    })
  }

  if winds.size != expected_size {
    fail @mistake("expected {columns.with_noun("wind", "winds")}")
  }
}

fn Reader.setting(edit self, keyword: Str, low: Int, high: Int) -> Int {
  value = @after(keyword)
  @number(value, keyword, low, high)
}

fn Reader.number(self, word: Str, name: Str, low: Int, high: Int) -> Int {
  if word.to_int() is some(number) and low <= number <= high { return number }
  fail @mistake("{name} has to be a whole number from {low} to {high}")
}

// Reads a line that begins with the keyword, and returns the rest of it.
fn Reader.after(edit self, keyword: Str) -> Str {
  from self

  line = @line("`{keyword}`")
  if line.words().first() != keyword { fail @mistake("expected `{keyword}`") }
  line[keyword.size..].trim()
}

fn Reader.is_next(edit self, keyword: Str) -> Bool {
  @peek() is some(line) and line.words().first() == keyword
}

fn Reader.line(edit self, expected: Str) -> Str {
  from self

  line = @peek() else fail @mistake("the input ends where {expected} should follow")
  @lines_read += 1
  line
}

// Passes over blank lines and comments, and returns the next line without reading it.
pub fn Reader.peek(edit self) -> Str? {
  loop {
    line = (try @lines.get(@lines_read)).trim()
    if not is_skipped(line) { return line }
    @lines_read += 1
  }
}

fn Reader.mistake(self, message: Str) -> Mistake { Mistake { line: max(@lines_read, 1), message } }

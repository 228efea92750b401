// Writes voyage files for the tests of the whole program, so that each test only has to say what's
// special about its own.

// A speed table, for a ship that makes 6 knots at this angle to the wind or more, and none closer.
pub fn no_closer_than(angle: Int) -> Text { "winds 0\nangle 0 0\nangle {angle} 6" }

// By default, the ship makes 6 knots in any wind up to its limit of 34, so a cell takes 10 minutes.
// It sails from the chart's first cell to its last, and all of the chart is one zone. `winds` has
// each period's rows of zones, with a line for each row.
pub fn voyage_text(
  speeds: Str = "winds 0\nangle 0 6",
  cell_miles: Int = 1,
  chart: [Str] = ["...."],
  start: Str = "0,0",
  goal: Str? = none,
  zone_cells: Int = 20,
  period_minutes: Int = 120,
  winds: [Str] = ["0/10"],
) -> Text {
  width = chart[0].size
  last_cell = "{width - 1},{chart.size - 1}"
  var text = """
    wind-limit 34
    {speeds}
    cell-miles {cell_miles}
    chart {width} {chart.size}
    {chart.join("\n")}
    start {start}
    goal {goal else last_cell}
    zone-cells {zone_cells}
    period-minutes {period_minutes}

    """
  for period, rows in winds { text.add("minute {period * period_minutes}\n{rows}\n") }
  text + "end\n"
}

// What the route command prints.
import unicode
import ./answer { Answer }
import ./chart { Cell, HeadingCount }
import ./forecast { Minute }
import ./route { Leg, arrival_of }
import ./searcher { Traffic }

pub fn text(answer: Answer, traffic: [Traffic], headings: HeadingCount, has_traffic: Bool) -> Text {
  claim shows_answer(result, answer, headings, has_traffic)

  var lines = match answer {
    :found(route) => route_text(route.legs, route.goal, route.arrival(), headings)
    :no_berth(berth, reached) => no_berth_text(berth, reached)
    :no_route => no_route
  }

  if has_traffic { lines.add("\n{traffic_text(traffic)}") }
  lines
}

pub const no_route = "no route reaches the goal before the forecast ends\n"

fn no_berth_text(berth: Minute, reached: Minute) -> Text {
  claim result == no_berth_line(berth, reached)

  "no route takes the berth from minute {berth} on, "
    + "though one reaches the goal at minute {reached}\n"
}

// The output begins with the answer, and without the traffic it has nothing else.
pub spec fn shows_answer(
  output: [u8],
  answer: Answer,
  headings: HeadingCount,
  has_traffic: Bool,
) -> Bool {
  match answer {
    :found(route) => any widths: Widths {
      arrival = max(arrival_of(route.legs), route.berth)
      shows(output, listing(route.legs, route.goal, arrival, headings, widths), has_traffic)
    }
    :no_berth(berth, reached) => shows(output, no_berth_line(berth, reached), has_traffic)
    :no_route => shows(output, no_route.bytes, has_traffic)
  }
}

// No other answer begins with that line.
pub proof fn says_no_route(
  output: [u8],
  answer: Answer,
  headings: HeadingCount,
  has_traffic: Bool,
) {
  require shows_answer(output, answer, headings, has_traffic)
  claim no_route.bytes.is_prefix_of(output) == (answer is :no_route)

  prove if answer is :found(_) { output[0] == 'm' }
}

spec fn no_berth_line(berth: Int, reached: Int) -> [u8] {
  "no route takes the berth from minute "
    + signed_decimal(berth)
    + " on, though one reaches the goal at minute "
    + signed_decimal(reached)
    + "\n"
}

spec fn shows(output: [u8], answer: [u8], has_traffic: Bool) -> Bool {
  answer.is_prefix_of(output) and (has_traffic or output.size == answer.size)
}

// The sizes of the two columns that vary.
data Widths { until: Int, from: Int }

// A route as it should be printed.
spec fn listing(
  legs: [Leg],
  goal: Cell,
  arrival: Int,
  headings: HeadingCount,
  widths: Widths,
) -> [u8] {
  heading_row(widths)
    + rows_for(legs, headings, widths)
    + wait_row(arrival_of(legs), arrival, goal, widths)
    + last_lines(arrival)
}

// A row for each leg, after one for the wait before it, if there is one.
spec fn rows_for(legs: [Leg], headings: HeadingCount, widths: Widths) -> [u8] {
  leg = legs.last() else return []
  earlier = legs[..legs.size - 1]
  rows_for(earlier, headings, widths)
    + wait_row(arrival_of(earlier), leg.departure, leg.from, widths)
    + leg_row(leg, headings, widths)
}

spec fn wait_row(since: Int, until: Int, cell: Cell, widths: Widths) -> [u8] {
  if until <= since { return [] }
  times(since, until, widths) + "wait  " + spelled(cell) + "\n"
}

spec fn leg_row(leg: Leg, headings: HeadingCount, widths: Widths) -> [u8] {
  times(leg.departure, leg.arrival, widths)
    + on_left(if headings == 8 { leg.heading.letters } else { leg.heading.digits }, 4)
    + on_left(spelled(leg.from), widths.from)
    + spelled(leg.to)
    + "\n"
}

spec fn heading_row(widths: Widths) -> [u8] {
  "minute  " + on_right("until", widths.until) + "move  " + on_left("from", widths.from) + "to\n"
}

spec fn last_lines(arrival: Int) -> [u8] {
  "\narrival: minute "
    + signed_decimal(arrival)
    + " ("
    + signed_decimal(arrival / 60)
    + " h "
    + zero_padded(arrival % 60, 2)
    + " min)\n"
}

spec fn times(minute: Int, until: Int, widths: Widths) -> [u8] {
  on_right(signed_decimal(minute), 6) + on_right(signed_decimal(until), widths.until)
}

spec fn spelled(cell: Cell) -> [u8] { signed_decimal(cell.x) + "," + signed_decimal(cell.y) }

// A field in its column, and the gap before the next.
spec fn on_left(field: [u8], width: Int) -> [u8] { field + blanks(width - field.size) + "  " }
spec fn on_right(field: [u8], width: Int) -> [u8] { blanks(width - field.size) + field + "  " }
spec fn blanks(count: Int) -> [u8] { repeated_byte(' ', max(count, 0)) }

// A route can have 100,000 lines, so this lines up its columns without making a table first.
fn route_text(legs: [Leg], goal: Cell, arrival: Minute, headings: HeadingCount) -> Text {
  claim any widths: Widths { result == listing(legs, goal, arrival, headings, widths) }

  widths = widths_for(legs, goal, arrival)
  var lines = "minute  {spaces(widths.until - 5)}until  move  from{spaces(widths.from - 4)}  to\n"
  var now: Minute = 0
  lines.reserve(legs.size * (20 + widths.until + 2 * widths.from) + 1000)
  for i, leg in legs {
    invariant now == arrival_of(legs[..i])
    invariant lines == heading_row(widths) + rows_for(legs[..i], headings, widths)

    add_wait(edit lines, now, leg.departure, leg.from, widths)
    add_leg(edit lines, leg, headings, widths)
    now = leg.arrival
  }

  add_wait(edit lines, now, arrival, goal, widths)
  lines.add("\narrival: minute {arrival} ({arrival / 60} h {(arrival % 60).zero_pad(2)} min)\n")
  lines
}

fn widths_for(legs: [Leg], goal: Cell, arrival: Minute) -> Widths {
  var widths = Widths { until: max("until".size, digits_in(arrival)), from: "from".size }
  if arrival > (legs.last()?.arrival else 0) { widths.from = max(widths.from, width_of(goal)) }
  for leg in legs { widths.from = max(widths.from, width_of(leg.from)) }
  widths
}

inline fn add_wait(edit lines: Text, since: Minute, until: Minute, cell: Cell, widths: Widths) {
  claim lines == old lines + wait_row(since, until, cell, widths)

  if until > since {
    add_times(edit lines, since, until, widths)
    lines.add("wait  {cell.x},{cell.y}\n")
  }
}

inline fn add_leg(edit lines: Text, leg: Leg, headings: HeadingCount, widths: Widths) {
  claim lines == old lines + leg_row(leg, headings, widths)

  Leg { from, to, heading, .. } = leg
  add_times(edit lines, leg.departure, leg.arrival, widths)
  move = if headings == 8 { heading.letters } else { heading.digits }
  lines.add("{move}{spaces(4 - move.size)}  {from.x},{from.y}")
  lines.add("{spaces(widths.from - width_of(from))}  {to.x},{to.y}\n")
}

fn add_times(edit lines: Text, minute: Minute, until: Minute, widths: Widths) {
  claim lines == old lines + times(minute, until, widths)

  lines.add("{spaces("minute".size - digits_in(minute))}{minute}  ")
  lines.add("{spaces(widths.until - digits_in(until))}{until}  ")
}

const most_spaces = "             "

inline fn spaces(count: Int) -> Str {
  claim result == blanks(count)

  most_spaces[..count]
}

fn width_of(cell: Cell) -> Int {
  claim result == spelled(cell).size

  digits_in(cell.x) + 1 + digits_in(cell.y)
}

fn digits_in(number: Minute) -> Int {
  claim result == signed_decimal(number).size

  max(number, 1).ilog10() + 1
}

fn traffic_text(threads: [Traffic]) -> Text {
  var rows: List<List<Text>> = [["thread", "expanded", "kept", "sent", "received", "full", "waits"]]
  for thread in 0..threads.size { rows.push(sum_row("{thread}", threads[thread..thread + 1])) }
  rows.push(sum_row("all", threads))

  sent = threads.sum(thread => thread.sent)
  made = sent + threads.sum(thread => thread.kept)
  percent = if made == 0 { 0.0 } else { 100.0 * F64(sent) / F64(made) }
  unicode.format_table(rows, rows[0].map(_ => unicode.Align.right))
    + "\nmail: {sent} of {made.with_noun("candidate", "candidates")} ({percent.to_fixed(1)}%)\n"
}

fn sum_row(name: Str, threads: [Traffic]) -> List<Text> {
  [
    name,
    "{threads.sum(thread => thread.expanded)}",
    "{threads.sum(thread => thread.kept)}",
    "{threads.sum(thread => thread.sent)}",
    "{threads.sum(thread => thread.received)}",
    "{threads.sum(thread => thread.full)}",
    "{threads.sum(thread => thread.waits)}",
  ]
}

// What the route command prints.
import unicode
import ./chart { Cell }
import ./forecast { Minute }
import ./route { Leg }
import ./search { Outcome }
import ./searcher { Traffic }

pub fn text(outcome: Outcome) -> Text {
  var answer = match outcome.route {
    some(route) => route_text(route.legs, route.arrival())
    none => "no route reaches the goal before the forecast ends\n"
  }

  answer.add("\n{traffic_text(outcome.traffic)}")
  answer
}

// A route can have 100,000 lines, so this lines up its columns without making a table first.
fn route_text(legs: [Leg], arrival: Minute) -> Text {
  until_width = max("until".size, digits_in(arrival))
  var from_width = "from".size
  for leg in legs { from_width = max(from_width, width_of(leg.from)) }

  var lines = "minute  {"until".pad_start(until_width)}  move  {"from".pad_end(from_width)}  to\n"
  var now: Minute = 0
  lines.reserve(legs.size * (20 + until_width + 2 * from_width) + 1000)
  for Leg { from, to, heading, departure, arrival: until } in legs {
    if departure > now {
      add_times(edit lines, now, departure, until_width)
      lines.add("wait  {from.x},{from.y}\n")
    }

    add_times(edit lines, departure, until, until_width)
    lines.add(heading.label)
    lines.add("{spaces[..6 - heading.label.size]}{from.x},{from.y}")
    lines.add("{spaces[..from_width - width_of(from) + 2]}{to.x},{to.y}\n")
    now = until
  }

  lines.add("\narrival: minute {arrival} ({arrival / 60} h {(arrival % 60).zero_pad(2)} min)\n")
  lines
}

const spaces = "             "

fn add_times(edit lines: Text, minute: Minute, until: Minute, until_width: Int) {
  lines.add("{spaces[.."minute".size - digits_in(minute)]}{minute}")
  lines.add("{spaces[..until_width - digits_in(until) + 2]}{until}  ")
}

fn width_of(cell: Cell) -> Int { digits_in(cell.x) + 1 + digits_in(cell.y) }

fn digits_in(number: u32) -> Int { max(number, 1).ilog10() + 1 }

fn traffic_text(threads: [Traffic]) -> Text {
  var rows: List<List<Text>> = [["thread", "expanded", "kept", "sent", "received", "full", "waits"]]
  for thread in 0..threads.size { rows.push(sum_row("{thread}", threads[thread..thread + 1])) }
  rows.push(sum_row("all", threads))

  sent = threads.sum(thread => thread.sent)
  made = sent + threads.sum(thread => thread.kept)
  percent = if made == 0 { 0.0 } else { 100.0 * F64(sent) / F64(made) }
  unicode.format_table(rows, rows[0].map(_ => unicode.Align.right))
    + "\nmail: {sent} of {made.with_noun("candidate", "candidates")} ({percent.to_fixed(1)}%)\n"
}

fn sum_row(name: Str, threads: [Traffic]) -> List<Text> {
  [
    name,
    "{threads.sum(thread => thread.expanded)}",
    "{threads.sum(thread => thread.kept)}",
    "{threads.sum(thread => thread.sent)}",
    "{threads.sum(thread => thread.received)}",
    "{threads.sum(thread => thread.full)}",
    "{threads.sum(thread => thread.waits)}",
  ]
}

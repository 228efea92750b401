// What the route command prints.
import unicode
import ./route { Route }
import ./search { Outcome }
import ./searcher { Traffic }

pub fn text(outcome: Outcome) -> Text {
  answer = match outcome.route {
    some(route) => route_text(route)
    none => "no route reaches the goal before the forecast ends\n"
  }

  "{answer}\n{traffic_text(outcome.traffic)}"
}

fn route_text(route: Route) -> Text {
  var rows: List<List<Text>> = [["minute", "until", "move", "from", "to"]], now: u32 = 0
  for leg in route.legs {
    if leg.departure > now {
      rows.push(["{now}", "{leg.departure}", "wait", "{leg.from}"])
    }

    rows.push(["{leg.departure}", "{leg.arrival}", leg.heading.label, "{leg.from}", "{leg.to}"])
    now = leg.arrival
  }

  arrival = Int(route.arrival())
  unicode.format_table(rows, [:right, :right])
    + "\narrival: minute {arrival} ({arrival / 60} h {(arrival % 60).zero_pad(2)} min)\n"
}

fn traffic_text(threads: [Traffic]) -> Text {
  var rows: List<List<Text>> = [["thread", "expanded", "kept", "sent", "received", "full", "waits"]]
  for thread in 0..threads.size { rows.push(sum_row("{thread}", threads[thread..thread + 1])) }
  rows.push(sum_row("all", threads))

  sent = threads.sum(thread => thread.sent)
  made = sent + threads.sum(thread => thread.kept)
  percent = if made == 0 { 0.0 } else { 100.0 * F64(sent) / F64(made) }
  unicode.format_table(rows, rows[0].map(_ => unicode.Align.right))
    + "\nmail: {sent} of {made.with_noun("candidate", "candidates")} ({percent.to_fixed(1)}%)\n"
}

fn sum_row(name: Str, threads: [Traffic]) -> List<Text> {
  [
    name,
    "{threads.sum(thread => thread.expanded)}",
    "{threads.sum(thread => thread.kept)}",
    "{threads.sum(thread => thread.sent)}",
    "{threads.sum(thread => thread.received)}",
    "{threads.sum(thread => thread.full)}",
    "{threads.sum(thread => thread.waits)}",
  ]
}

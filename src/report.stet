// What the route command prints.
import unicode
import ./route { Route }

pub fn route_text(route: Route) -> Text {
  var rows: List<List<Text>> = [["minute", "until", "move", "from", "to"]], now: u32 = 0
  for leg in route.legs {
    if leg.departure > now {
      rows.push(["{now}", "{leg.departure}", "wait", "{leg.from}"])
    }

    rows.push(["{leg.departure}", "{leg.arrival}", leg.heading.label, "{leg.from}", "{leg.to}"])
    now = leg.arrival
  }

  arrival = Int(route.arrival())
  unicode.format_table(rows, [:right, :right])
    + "\narrival: minute {arrival} ({arrival / 60} h {(arrival % 60).zero_pad(2)} min)\n"
}

pub const no_route_text = "no route reaches the goal before the forecast ends\n"

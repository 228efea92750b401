# Prints the voyage for a seed, as in `awk -v seed=7 -f random_voyage.awk`. Its chart has up to 260
# cells a side, which is several blocks each way. Any awk gives the same voyage.
function below(count) {
  state = state * 48271 % 2147483647
  return state % count
}

function one_of(words,   choices) { return choices[1 + below(split(words, choices, " "))] }

# With the odd angles, the table tells too many winds apart for them to be packed.
function print_ship(   angles, count, row, column, line, calms) {
  print "wind-limit 34\nwinds 0 6 12 20 28"
  count = split(one_of("0,45,90,135 0,40,70,110,160 0,33,52,61,75,110,144 0,180"), angles, ",")
  calms = one_of("0 10 40")
  for (row = 1; row <= count; row++) {
    line = "angle " angles[row]
    for (column = 0; column < 5; column++) {
      line = line " " (below(100) < (row == 1 ? 2 * calms : calms) ? 0 : 2 + below(9) "." below(10))
    }
    print line
  }
}

# The land is scattered, or in walls with a few gaps, or both.
function print_chart(   percent, wall_gap, start, goal, x, y, is_land, line) {
  percent = one_of("0 0 1 8 25")
  wall_gap = one_of("9 50 999 999")
  start = below(width) "," below(height)
  goal = below(width) "," below(height)
  print "chart", width, height
  for (y = 0; y < height; y++) {
    line = ""
    for (x = 0; x < width; x++) {
      is_land = (x + 1) % wall_gap == 0 ? below(20) > 0 : below(100) < percent
      line = line (is_land && x "," y != start && x "," y != goal ? "#" : ".")
    }
    print line
  }
  print "start " start "\ngoal " goal
}

# Each zone keeps its wind for a while. There is no gale at first, so that the ship can set out.
function print_forecast(minutes,   side, columns, zones, periods, each, gales, changes, period, zone, winds) {
  side = one_of("1 3 17 40 62 63 64 125 999")
  columns = int((width + side - 1) / side)
  zones = columns * int((height + side - 1) / side)
  periods = one_of("1 4 30 200 3000")
  if (periods * zones > 100000) periods = 1 + int(100000 / zones)
  if (minutes > 1000000) minutes = 1000000
  if (periods > minutes) periods = minutes
  each = int(minutes / periods)
  gales = one_of("0 2 10 25")
  changes = one_of("5 30 100")
  print "zone-cells " side "\nperiod-minutes " each
  for (period = 0; period < periods; period++) {
    print "minute " period * each
    for (zone = 0; zone < zones; zone++) {
      if (period == 0 || below(100) < changes) {
        winds[zone] = below(361) "/" (period > 0 && below(100) < gales ? 35 + below(70) : below(35))
      }
      printf "%s%s", winds[zone], (zone + 1) % columns == 0 ? "\n" : " "
    }
  }
  print "end"
}

BEGIN {
  state = 1 + seed * 7919
  width = 11 + below(250)
  height = 11 + below(250)
  miles = one_of("0.1 0.3 2 12 30 200")  # A leg takes from one minute to days.
  print_ship()
  print "cell-miles " miles
  print_chart()
  print_forecast(int((width + height) * (1 + 10 * miles) * one_of("0.3 1 3")))
}

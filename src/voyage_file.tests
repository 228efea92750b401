import ./samples { cell, drawn, random_voyage }

const small = """
  wind-limit 30
  winds 0 20
  angle 0 0 0
  angle 45 3 6.00
  cell-miles 1
  chart 2 2
  .#
  ..
  start 0,0
  goal 1,1
  zone-cells 1
  period-minutes 60
  minute 0
  270/10 270/20
  90/10 270/31
  end
  """

const headland: [u8] = embed "../examples/headland.txt"

test "a file reads as the voyage that it describes" {
  expect parse(small) == drawn([".#", ".."], ["wW e!"])
}

test "comments, blank lines, indents and CR LF change nothing" {
  expect parse(small.replace("\n", " \r\n\n// a note\n\t")) == parse(small)
}

test "the example reads" {
  voyage = parse(headland.utf8_lossy())
  expect voyage.goal == cell(10, 1) and voyage.forecast.end() == 600
}

test "what is written reads back the same" (seed: u32) {
  voyage = random_voyage(seed, 5)
  expect parse(format(voyage)) == voyage
}

fn mistake_after(before: Str, after: Str) -> Text {
  _ = parse(small.replace(before, after)) catch e { return "{e.line}: {e.message}" }
  "no mistake"
}

test mistake_after {
  "limit 30", "limit 256"     => "1: wind-limit has to be a whole number from 0 to 255"
  "wind-limit", "wind-limits" => "1: expected `wind-limit`"
  "winds 0 20", "winds"       => "2: the winds have to start at 0 and rise"
  "winds 0 20", "winds 0 0"   => "2: the winds have to start at 0 and rise"
  "angle 0", "angle 5"        => "3: the angles have to start at 0 and rise"
  "angle 45", "angle 181"     => "4: an angle has to be a whole number from 0 to 180"
  "3 6.00", "3"               => "4: expected an angle and 2 speeds"
  "6.00", "-1"                => "4: a speed has to be from 0 to 1000, with up to two decimals"
  "6.00", "6.125"             => "4: a speed has to be from 0 to 1000, with up to two decimals"
  "miles 1", "miles 0"        => "5: cell-miles has to be from 0.01 to 1000, with up to two decimals"
  "chart 2 2", "chart 2"      => "6: expected a width and a height"
  "chart 2 2", "chart 0 2"    => "6: the width has to be a whole number from 1 to 65535"
  ".#", ".#."                 => "7: expected 2 cells, with . for water and # for land"
  ".#", ".x"                  => "7: expected 2 cells, with . for water and # for land"
  "start 0,0", "start 0 0"    => "9: expected a cell such as 3,0"
  "start 0,0", "start 1,0"    => "9: the start is on land"
  "goal 1,1", "goal 1,2"      => "10: y has to be a whole number from 0 to 1"
  "minute 0", "minute 60"     => "13: expected `minute 0`"
  "270/20", ""                => "14: expected 2 winds"
  "270/20", "270"             => "14: expected a wind such as 270/15"
  "270/20", "361/20"          => "14: a wind's direction has to be a whole number from 0 to 360"
  "end", "0/0 0/0"            => "16: expected `minute` or `end`"
  "end", "end\nend"           => "17: expected nothing after `end`"
}

test "a forecast can't be longer than the limit" {
  longest = small.replace("minutes 60", "minutes 1000000")
  expect parse(longest).forecast.end() == 1_000_000
  expect parse(longest.replace("end", "minute 1000000")) fails Mistake {
    line: 16,
    message: "a forecast can cover at most 1,000,000 minutes",
  }
}

test "a file that's cut short anywhere is refused" {
  expect parse(small[..each(0..small.size)]) fails Mistake { .. }
}

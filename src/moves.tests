import ./samples { cell, drawn }

// Lists the moves from the first cell, each as its cell, its spell and its minute.
fn moves_from_start(rows: [Str], periods: [Str], minute: Minute) -> Text {
  var found = List<Text>()
  Moves(drawn(rows, periods)).each_next(
    Candidate { cell: cell(0, 0), spell: 0, minute },
    next => found.push("{next.cell} #{next.spell} at {next.minute}"),
  )
  found.join("; ")
}

test "moves stay on the chart, and clear of land and its corners" {
  expect moves_from_start(["..", ".."], ["ww ww"], 0) == "1,0 #0 at 20; 1,1 #0 at 29; 0,1 #0 at 20"
  expect moves_from_start([".#", ".."], ["ww ww"], 0) == "0,1 #0 at 20"
}

test "the ship waits for a better wind only if that's quicker" {
  expect moves_from_start([".."], ["ww", "WW"], 49) == "1,0 #0 at 69"
  expect moves_from_start([".."], ["ww", "WW"], 55) == "1,0 #0 at 70"
  expect moves_from_start([".."], ["ee", "ee", "ww"], 0) == "1,0 #0 at 140"
}

test "each spell of the next cell gets its own move" {
  expect moves_from_start([".."], ["w!", "ww", "w!", "w!", "ww"], 0)
    == "1,0 #0 at 80; 1,0 #1 at 260"
}

test "the ship can't wait through a gale" {
  expect moves_from_start([".."], ["ew", "!w", "ww"], 0) == ""
}

test "a leg has to end before its cells close" {
  periods: [Str] = ["ww", each("w!", "!w")]
  expect moves_from_start([".."], periods, 39) == "1,0 #0 at 59"
  expect moves_from_start([".."], periods, 40) == ""
}

test "a diagonal waits for a gale beside it to pass" {
  expect moves_from_start(["..", ".."], ["w! ww", "ww ww"], 0)
    == "1,0 #0 at 80; 1,1 #0 at 89; 0,1 #0 at 20"
}

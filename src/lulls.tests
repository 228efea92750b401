import ./samples { as_read, drawn }

// When each lull ends, and the minutes that it allows for a cell.
fn lulls_in(periods: [Str]) -> List<(Int, Int)> {
  listed = drawn([".."], periods)
  voyage = if each(true, false) { as_read(listed) } else { listed }
  paces = Paces(voyage)
  overall = Estimate(voyage.goal, paces.fastest_legs(below: paces.kinds.forbidden())[..8])
  find(voyage, paces, overall).map(lull => (Int(lull.until), Int(lull.estimate.side)))
}

test "a lull lasts until a stronger wind first blows anywhere, unless that's a gale" {
  expect lulls_in(["ww", "ee", "wW", "ww"]) == [(120, 20)]
  expect lulls_in(["ww", "!!", "ww", "Ww"]) == [(180, 20)]
}

test "there is none if the wind never gets stronger, or is strong from the start" {
  expect lulls_in(["ww", "!w"]).is_empty() and lulls_in(["wW", "ww"]).is_empty()
}

test "it can last for many pieces of packed winds" {
  expect lulls_in(List<Str>.filled(333, "w!") + ["Ww", "ww"]) == [(333 * 60, 20)]
}

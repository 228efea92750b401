import ./samples { cell }

// These coordinates fall on both sides of a block's edge, and at the same place in two blocks.
table Coordinate | value: Int {
  first          | 0
  before_edge    | 15
  after_edge     | 16
}

type Small = u32 where it <= 3
data Offer { x: Coordinate, y: Coordinate, spell: Small, minute: Small }

test "it agrees with a Map" (offers: List<Offer>) {
  var arrivals = Arrivals(17, 17), model = Map<(Cell, u32), u32>()
  for Offer { x, y, spell, minute } in offers {
    candidate = Candidate { cell: cell(x.value, y.value), spell, minute }
    state = (candidate.cell, spell)
    is_earlier = model.get(state) is not some(known) or minute < known
    if is_earlier { model[state] = minute }

    expect arrivals.improve(candidate) == is_earlier
    expect arrivals.has(candidate) == (model.get(state) == minute)

    in_cell = arrivals.in_cell(candidate.cell)
    expect in_cell.size == model.count(((each_cell, _), _) => each_cell == candidate.cell)
    expect in_cell.all(found => model.get((found.cell, found.spell)) == found.minute)
  }
}

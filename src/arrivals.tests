import ./samples { cell }

// These coordinates fall on both sides of a block's edge, and at the same place in two blocks.
table Coordinate | value: Int {
  first          | 0
  before_edge    | 31
  after_edge     | 32
}

type Small = u32 where it <= 3
data Offer { x: Coordinate, y: Coordinate, spell: Small, minute: Small }

test "it agrees with a Map" (offers: List<Offer>) {
  var arrivals = Arrivals(33, 33), model = Map<(Cell, u32), u32>()
  for Offer { x, y, spell, minute } in offers {
    candidate = Candidate { cell: cell(x.value, y.value), spell, minute }
    state = (candidate.cell, spell)
    is_earlier = model.get(state) is not some(known) or minute < known
    if is_earlier { model[state] = minute }

    expect arrivals.improve(candidate) == is_earlier
    expect arrivals.has(candidate) == (model.get(state) == minute)

    in_cell = arrivals.in_cell(candidate.cell)
    expect in_cell.size == model.count(((each_cell, _), _) => each_cell == candidate.cell)
    expect in_cell.all(found => model.get((found.cell, found.spell)) == found.minute)
  }
}

test "improving all of a cell's neighbors at once is the same as improving each" (
  rounds: List<[Small?; 8]>,
) {
  from = Candidate { cell: cell(each(1, 30), each(1, 33)), spell: 1, minute: 0 }
  var together = Arrivals(40, 40), singly = Arrivals(40, 40)
  expect together.improve(from) and singly.improve(from)

  for round in rounds {
    var minutes = [unreached; 8], expected: u32 = 0
    for i, heading in Heading.all {
      minutes[i] = round[i] else continue
      next = Candidate { cell: from.cell.neighbor(heading), spell: 1, minute: minutes[i] }
      if singly.improve(next) { expected |= u32(1) << i }
    }

    expect together.improve_around(from, minutes) == expected
    for heading in Heading.all {
      neighbor = from.cell.neighbor(heading)
      expect together.in_cell(neighbor) == singly.in_cell(neighbor)
    }
  }
}

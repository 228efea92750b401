// These fall on both sides of a shelf's edge, and at the same place on two shelves.
table Coordinate | value: u16 {
  first          | 0
  before_edge    | 15
  after_edge     | 16
}

data Choice { column: Coordinate, row: Coordinate, is_later: Bool }

test "it agrees with a Map" (choices: List<Choice>) {
  var numbers = PageNumbers(Blocks(17, 17, 1, 1)), model = Map<Place, u32>()
  for Choice { column, row, is_later } in choices {
    block = Block { column: column.value, row: row.value }
    place = Place { block, closes: if is_later { 9 } else { 1 } }
    expect numbers.get(place) == model.get(place)
    if model.has(place) { continue }
    numbers.add(place, u32(model.size))
    model[place] = u32(model.size)
  }

  expect model.all((place, number) => numbers.get(place) == number)
}

import ./samples { cell }

fn Owners.of_cell(self, at: Cell) -> Thread {
  blocks = Blocks(256, 256, 7, @tile_cells)
  @of_block(blocks, blocks.around(at))
}

test "all of a tile's cells have the same owner" (x: u8, y: u8, threads: ThreadCount) {
  owners = Owners(10, threads)
  expect owners.of_cell(cell(x, y)) == owners.of_cell(cell(x - x % 10, y - y % 10))
}

test "each thread owns about its share of the tiles" {
  threads = each(1, 2, 3, 4, 7)
  owners = Owners(1, threads)
  blocks = Blocks(64, 64, 64, 1)
  var shares = List.filled(threads, 0)
  for index in 0..64 * 64 {
    shares[owners.of_block(blocks, blocks.around(cell(index % 64, index / 64)))] += 1
  }

  expect shares.all(share => (share * threads - 64 * 64).abs() < 64 * 64 / 10)
}

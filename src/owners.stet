// Decides which thread owns a position, at every time.
//
// This is Zobrist hashing over square tiles of cells. A move inside a tile needs no mail, and the
// hash scatters the tiles, so that each thread has a share of wherever the search is busy.
import random
import ./chart { Cell, Side }

pub type ThreadCount = Int where 1 <= it <= 256
pub type Thread = u8

pub type Owners { pub readonly threads: ThreadCount, column_keys: List<u32>, row_keys: List<u32> }

pub fn Owners.new(width: Side, height: Side, tile_cells: Side, threads: ThreadCount) -> Owners {
  claim result.threads == threads

  var rng = random.new(0)
  column_keys = keys_by_tile(edit rng, width, tile_cells)
  row_keys = keys_by_tile(edit rng, height, tile_cells)
  Owners { threads, column_keys, row_keys }
}

pub inline fn Owners.of_cell(self, cell: Cell) -> Thread {
  // The owner is one of the threads that run.
  claim result < @threads

  u8((Int(@column_keys[cell.x] ^ @row_keys[cell.y]) * @threads) >> 32)
}

fn keys_by_tile(edit rng: random.Rng, cells: Side, tile_cells: Side) -> List<u32> {
  keys = List.filled_by(cells.ceil_div(tile_cells), _ => u32.wrap(rng.next()))
  List.filled_by(cells, i => keys[i / tile_cells])
}

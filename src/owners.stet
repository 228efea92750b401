// Decides which thread owns a position, at every time.
//
// This is a multiplicative hash of square tiles of cells. A move inside a tile needs no mail, and
// the hash spreads the tiles, so that each thread has a share of wherever the search is busy.
import ./chart { Cell, Side }

pub type ThreadCount = Int where 1 <= it <= 256
pub type Thread = u8

// The inverse of the plastic number and of its square, in units of 2^-32. With these, even a few
// tiles along a front are shared out more evenly than random numbers would do it.
const column_step: u32 = 0xc13f_a9a9
const row_step: u32 = 0x91e1_0da5

pub type Owners { pub readonly threads: ThreadCount, tile_cells: Side }

pub fn Owners.new(tile_cells: Side, threads: ThreadCount) -> Owners {
  claim result.threads == threads

  Owners { threads, tile_cells }
}

pub inline fn Owners.of_cell(self, cell: Cell) -> Thread {
  // The owner is one of the threads that run.
  claim result < @threads

  side = u32(@tile_cells)
  hash = (cell.x / side) *% column_step +% (cell.y / side) *% row_step
  u8((Int(hash) * @threads) >> 32)
}

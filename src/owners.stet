// Decides which thread owns a position, at every time.
//
// This is a multiplicative hash of square tiles of cells. A move inside a tile needs no mail, and
// the hash spreads the tiles, so that each thread has a share of wherever the search is busy.
import ./blocks { Block, Blocks }
import ./chart { Cell, Side }

pub type ThreadCount = Int where 1 <= it <= 256
pub type Thread = u8

// The inverse of the plastic number and of its square, in units of 2^-32. With these, even a few
// tiles along a front are shared out more evenly than random numbers would do it.
const column_step: u32 = 0xc13f_a9a9
const row_step: u32 = 0x91e1_0da5

pub type Owners { pub readonly threads: ThreadCount, pub readonly tile_cells: Side }

pub fn Owners.new(tile_cells: Side, threads: ThreadCount) -> Owners {
  claim result.threads == threads and result.tile_cells == tile_cells

  Owners { threads, tile_cells }
}

// The owner of all of a block's cells.
pub inline fn Owners.of_block(self, blocks: Blocks, block: Block) -> Thread {
  // The owner is one of the threads that run.
  claim result < @threads

  // Where the blocks were cut to fit the tiles, all of a tile's cells have the same owner.
  claim if blocks.tile_cells == @tile_cells {
    every cell: Cell {
      if blocks.holds(block, cell) {
        result == owner_of_tile(u32(cell.x / @tile_cells), u32(cell.y / @tile_cells), @threads)
      }
    }
  }

  corner = blocks.area(block).corner()
  side = u32(@tile_cells)
  owner_of_tile(corner.x / side, corner.y / side, @threads)
}

inline fn owner_of_tile(column: u32, row: u32, threads: ThreadCount) -> Thread {
  claim never panics
  claim result < threads

  hash = column *% column_step +% row *% row_step
  u8((Int(hash) * threads) >> 32)
}

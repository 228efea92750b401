// The earliest minute that is known for each state. A thread reaches only a part of all states, so
// memory is taken a page at a time: one square block of cells, in one spell.
import ./chart { Cell, Heading, Side }
import ./moves { ByHeading, Candidate, unreached }

const block_side = 32
const page_size = block_side * block_side

type Page = Box<[u32; page_size]>

// `pages` is indexed by block, and then by spell.
pub type Arrivals { blocks_across: Int, pages: List<List<Page?>> }

pub fn Arrivals.new(width: Side, height: Side) -> Arrivals {
  blocks_across = width.ceil_div(block_side)
  Arrivals { blocks_across, pages: List.filled(blocks_across * height.ceil_div(block_side), []) }
}

// Records the candidate, and returns true, if it's earlier than any other for its state.
pub inline fn Arrivals.improve(edit self, candidate: Candidate) -> Bool {
  edit spells = @pages[@block_of(candidate.cell)]
  if candidate.spell >= spells.size or spells[candidate.spell] is none {
    add_page(edit spells, candidate.spell)
  }

  edit page = spells[candidate.spell] else panic("the page was just added")
  edit earliest = page.value[place_of(candidate.cell)]
  if candidate.minute >= earliest { return false }
  earliest = candidate.minute
  true
}

// Whether a cell's eight neighbors are in the same block as it is.
pub inline fn is_inside_block(cell: Cell) -> Bool {
  0 < cell.x % block_side < block_side - 1 and 0 < cell.y % block_side < block_side - 1
}

// Does what `improve` does for each neighbor of a recorded candidate, in the same spell, without a
// branch. Returns a bit for each heading whose minute was recorded.
pub inline fn Arrivals.improve_around(edit self, from: Candidate, minutes: ByHeading) -> u32 {
  require is_inside_block(from.cell)

  edit page = @pages[@block_of(from.cell)][from.spell] else panic("the candidate was recorded")
  center = place_of(from.cell)
  var improved: u32 = 0
  for i in 0..8 {
    edit earliest = page.value[center + Heading.all[i].dy * block_side + Heading.all[i].dx]
    improved |= u32(Int(minutes[i] < earliest)) << i
    earliest = min(earliest, minutes[i])
  }

  improved
}

// Whether this is the earliest candidate that has been recorded for its state.
pub inline fn Arrivals.has(self, candidate: Candidate) -> Bool {
  @minute(candidate.cell, candidate.spell) == candidate.minute
}

// The earliest candidate for each spell in which the cell has been reached.
pub fn Arrivals.in_cell(self, cell: Cell) -> List<Candidate> {
  var found = List<Candidate>()
  for spell in 0..@pages[@block_of(cell)].size {
    minute = @minute(cell, u32(spell))
    if minute != unreached { found.push(Candidate { cell, spell: u32(spell), minute }) }
  }

  found
}

inline fn Arrivals.minute(self, cell: Cell, spell: u32) -> u32 {
  spells = @pages[@block_of(cell)]
  if spell < spells.size and spells[spell] is some(page) { return page.value[place_of(cell)] }
  unreached
}

inline fn Arrivals.block_of(self, cell: Cell) -> Int {
  Int(cell.y) / block_side * @blocks_across + Int(cell.x) / block_side
}

inline fn place_of(cell: Cell) -> Int {
  Int(cell.y) % block_side * block_side + Int(cell.x) % block_side
}

fn add_page(edit spells: List<Page?>, spell: u32) {
  spells.grow_to(Int(spell) + 1, none)
  spells[spell] = Box.of([unreached; page_size])
}

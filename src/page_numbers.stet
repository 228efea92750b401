// Finds a thread's page for a place. It's a Map, but much quicker for a block's first spell, which
// most often is its only one.
import ./blocks { Block, Blocks }
import ./forecast { Minute }
import ./queue { PageNumber }
import ./sea { Place }

const shelf_side = 16
const shelf_size = shelf_side * shelf_side

// No spell closes at minute 0, so that marks an empty slot.
type Slot { closes: Minute = 0, number: PageNumber = 0 }

// A shelf has the slots for a square of blocks. All squares share shelf 0 while they have no pages.
pub type PageNumbers {
  shelves_across: Size,
  shelves: List<u32>,
  slots: List<Slot> = List.filled(shelf_size, Slot {}),
  others: Map<Place, PageNumber> = Map(),
}

pub fn PageNumbers.new(blocks: Blocks) -> PageNumbers {
  shelves_across = blocks.columns.size.ceil_div(shelf_side)
  shelves = List.filled(shelves_across * blocks.rows.size.ceil_div(shelf_side), u32(0))
  PageNumbers { shelves_across, shelves }
}

pub inline fn PageNumbers.get(self, place: Place) -> PageNumber? {
  slot = @slots[@slot_of(place.block)]
  if slot.closes == place.closes { return slot.number }
  if slot.closes == 0 { none } else { @other(place) }
}

// The place has to be new.
pub fn PageNumbers.add(edit self, place: Place, number: PageNumber) {
  square = @square_of(place.block)
  if @shelves[square] == 0 {
    @shelves[square] = u32(@slots.size / shelf_size)
    @slots.grow_by(shelf_size, Slot {})
  }

  at = @slot_of(place.block)
  if @slots[at].closes == 0 {
    @slots[at] = Slot { closes: place.closes, number }
  } else {
    @others[place] = number
  }
}

fn PageNumbers.other(self, place: Place) -> PageNumber? { try @others.get(place) }

inline fn PageNumbers.square_of(self, block: Block) -> Int {
  Int(block.row) / shelf_side * @shelves_across + block.column / shelf_side
}

inline fn PageNumbers.slot_of(self, block: Block) -> Int {
  on_shelf = Int(block.row) % shelf_side * shelf_side + block.column % shelf_side
  Int(@shelves[@square_of(block)]) * shelf_size + on_shelf
}

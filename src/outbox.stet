// Candidates as they travel between threads, and the letters that a thread has yet to post.
part of post_office

// Candidates for the states on one rim. Their minutes count from `first`, and cells that have no
// candidate are far.
pub data Strip { place: Place, rim: Rim, first: Minute, minutes: Row }

pub spec fn Strip.candidates(self) -> Int { @minutes.count(minute => minute != far) }

// Whether the strip has a candidate that reaches this cell of its rim at this minute.
pub spec fn Strip.offers(self, lane: Int, minute: Int) -> Bool {
  0 <= lane < lanes and @minutes[lane] != far and @first + @minutes[lane] == minute
}

pub data Letter { to: Thread, strip: Strip }

// A mailbox may hold `candidates`, as so many `letters` that each have up to `letter_size`.
pub type MailLimits {
  pub readonly candidates: Capacity,
  pub readonly letter_size: BlockSide,
  pub readonly letters: Capacity,
}
  claim @letter_size * @letters <= @candidates

pub fn MailLimits.new(candidates: Capacity, longest_edge: BlockSide) -> MailLimits {
  claim result.candidates == candidates

  letter_size = min(candidates, longest_edge)
  MailLimits { candidates, letter_size, letters: candidates / letter_size }
}

// The first `posted` of the letters have gone. They're only dropped once all have, so that posting
// a few doesn't move the rest.
pub type Outbox {
  letter_size: BlockSide,
  pub readonly letters: List<Letter> = [],
  posted: Size = 0,
}
  claim @posted <= @letters.size

  // No letter is overfull.
  claim every letter in @letters { letter.strip.candidates() <= @letter_size }

pub fn Outbox.new(limits: MailLimits) -> Outbox { Outbox { letter_size: limits.letter_size } }

pub fn Outbox.waiting(self) -> [Letter] { @letters[@posted..] }

pub fn Outbox.is_empty(self) -> Bool { @posted == @letters.size }

fn Outbox.remove_first(edit self, count: Size) {
  proved require count <= @waiting().size
  claim @waiting() == (old self).waiting()[count..]

  @posted += count
  if @is_empty() {
    @letters.clear()
    @posted = 0
  }
}

// `line` has a candidate for each of the bits in `cells`. They may take several letters, since a
// letter has a limit on its number of candidates, and on how far apart their minutes are.
pub inline fn Outbox.write(edit self, to: Thread, place: Place, rim: Rim, line: Line, cells: u64) {
  claim terminates
  claim (old @letters).is_prefix_of(@letters) and @posted == old @posted

  // The new letters have all of these candidates, and no others.
  claim every i in old @letters.size..@letters.size {
    is_letter_for(@letters[i], to, place, rim, line, cells)
  }

  claim every lane in 0..lanes {
    if has_bit(cells, lane) {
      any i in old @letters.size..@letters.size { @letters[i].strip.offers(lane, line[lane]) }
    }
  }

  var left = cells
  while left != 0 {
    decreases left
    invariant every lane in 0..lanes { has_bit(cells, lane) or not has_bit(left, lane) }

    invariant every lane in 0..lanes {
      if has_bit(cells, lane) and not has_bit(left, lane) {
        any i in old @letters.size..@letters.size { @letters[i].strip.offers(lane, line[lane]) }
      }
    }

    (strip, sent) = next_strip(place, rim, line, left, @letter_size)
    @letters.push(Letter { to, strip })

    left ^= sent
  }
}

spec fn is_letter_for(
  letter: Letter,
  to: Thread,
  place: Place,
  rim: Rim,
  line: Line,
  cells: u64,
) -> Bool {
  letter.to == to
    and letter.strip.place == place
    and letter.strip.rim == rim
    and every lane in 0..lanes {
      letter.strip.minutes[lane] == far
        or (has_bit(cells, lane) and letter.strip.offers(lane, line[lane]))
    }
}

// Returns a strip with some of these cells' candidates, and a bit for each that it has.
inline fn next_strip(
  place: Place,
  rim: Rim,
  line: Line,
  cells: u64,
  letter_size: BlockSide,
) -> (Strip, u64) {
  proved require cells != 0
  claim result.0.place == place and result.0.rim == rim and result.0.candidates() <= letter_size
  claim result.1 != 0 and result.1 & cells == result.1
  claim every lane in 0..lanes {
    if has_bit(result.1, lane) {
      has_bit(cells, lane) and result.0.offers(lane, line[lane])
    } else {
      result.0.minutes[lane] == far
    }
  }

  first = first_from(only(line, cells), 0)
  minutes = counted_from(only(line, cells), first)
  near = cells & earlier(minutes, far_row)

  lowest = masks.first_set_bit(near)
  window = (u64.max_value() >> (lanes - letter_size)) <<% lowest

  sent = near & window

  strip = Strip { place, rim, first, minutes: sweeps.only(minutes, sent) }
  proof count_in_window(strip.minutes, lowest, letter_size)
  (strip, sent)
}

proof fn count_in_window(minutes: [u8], from: Int, size: Int) {
  require from >= 0, size >= 0
  require every lane, minute in minutes { minute == far or from <= lane < from + size }
  claim minutes.count(minute => minute != far) <= max(min(minutes.size - from, size), 0)

  if minutes.size > 0 { count_in_window(minutes[..minutes.size - 1], from, size) }
}

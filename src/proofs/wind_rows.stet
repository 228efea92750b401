// Why the vector code reads the numbers that a line spells.
part of wind_rows

// Whether these numbers are a wind that the vector code can read.
spec fn is_wind(hundreds: u8, rest: u8, knots: u8) -> Bool {
  rest < 100 and knots < 100 and 100 * hundreds + rest <= 360
}

spec fn wind_of(hundreds: u8, rest: u8, knots: u8) -> Wind {
  Wind { from: u16(min(100 * hundreds + rest, 360)), knots }
}

// What `split` stores for the separator at this position.
spec fn is_number_at(text: [u8], at: Int, rest: u8, tag: u8) -> Bool {
  rest > 99
    or tag == 255
    or (is_digit_at(text, at - 1)
      and text.get(at) == tag % 64
      and number_before(text, at) == 100 * (tag / 64) + rest)
}

spec fn are_split(text: [u8], start: Int, end: Int, rests: [u8], tags: [u8]) -> Bool {
  0 <= start <= end <= text.size and every at in start..end {
    if text[at] < '0' {
      separators_in(text, start, at) < min(rests.size, tags.size)
        and is_number_at(
          text,
          at,
          rests[separators_in(text, start, at)],
          tags[separators_in(text, start, at)],
        )
    }
  }
}

// Whether two of the numbers that `split` stored are this wind.
spec fn is_pair(rests: [u8], tags: [u8], columns: Int, i: Int, wind: Wind) -> Bool {
  0 <= i
    and 2 * i + 1 < min(rests.size, tags.size)
    and rests[2 * i] <= 99
    and rests[2 * i + 1] <= 99
    and tags[2 * i] % 64 == '/'
    and (tags[2 * i + 1] == ' ' or i == columns - 1)
    and wind.from == 100 * (tags[2 * i] / 64) + rests[2 * i]
    and wind.knots == rests[2 * i + 1]
}

proof fn pairs_make_row(text: [u8], start: Int, end: Int, rests: [u8], tags: [u8], winds: [Wind]) {
  require is_plain(text, start, end), are_split(text, start, end + 1, rests, tags)
  require separators_in(text, start, end + 1) == 2 * winds.size
  require text[end] < '0', tags.get(2 * winds.size - 1) == text[end]
  require every i, wind in winds { is_pair(rests, tags, winds.size, i, wind) }
  claim is_row_of(text, start, end, winds)
}

spec fn digit_at(text: [u8], at: Int) -> u8 { (text.get(at) else 0) -% '0' }

spec fn rest_at(text: [u8], at: Int) -> Int {
  second = digit_at(text, at - 2)
  min(digit_at(text, at - 1) + if second < 128 { second % 16 * 10 } else { 0 }, 255)
}

spec fn tag_at(text: [u8], at: Int) -> Int {
  third = digit_at(text, at - 3)
  is_read = third < 128 and digit_at(text, at - 2) < 128
  min((text.get(at) else 0) + if is_read { third % 16 * 64 } else { 0 }, 255)
}

proof fn digits_make_number(text: [u8], start: Int, at: Int, rest: u8, tag: u8) {
  require is_plain(text, start, at), start >= 3, at < text.size, text[at] < '0'
  require rest == rest_at(text, at), tag == tag_at(text, at)
  claim is_number_at(text, at, rest, tag)
}

proof fn separators_add_up(text: [u8], start: Int, at: Int, end: Int) {
  require start <= at <= end
  claim separators_in(text, start, end)
    == separators_in(text, start, at) + separators_in(text, at, end)
}

proof fn ones_below(bits: u64, first: Int, count: Int) {
  require 0 <= first < 64, 0 <= count <= 64
  claim count_ones(bits & (u64.max_value() >> (63 - first)), count)
    == count_ones(bits, min(count, first + 1))

  if count > 0 { ones_below(bits, first, count - 1) }
}

proof fn ones_through_first(bits: u64, others: u64, first: Int) {
  require 0 <= first < 64, others.trailing_zeros() == first, others != 0
  claim (bits & (others ^ (others -% 1))).count_ones() == count_ones(bits, first + 1)

  prove others ^ (others -% 1) == u64.max_value() >> (63 - first) by bits

  ones_below(bits, first, 64)
}

// A set of the words in one page, as a bitmap the size of a cache line.

import ./layout { Word, page_words }

const lane_count = page_words / 64

pub type WordSet { lanes: [u64; lane_count] = [0; lane_count] }

pub fn WordSet.new() -> WordSet { WordSet {} }

fn bit_of(word: Word) -> u64 { u64(1) << (word % 64) }

pub fn WordSet.has(self, word: Word) -> Bool { (@lanes[word / 64] & bit_of(word)) != 0 }

pub fn WordSet.add(edit self, word: Word) { @lanes[word / 64] |= bit_of(word) }

pub fn WordSet.is_empty(self) -> Bool {
  var bits: u64 = 0
  for lane in @lanes { bits |= lane }
  bits == 0
}

// The lowest or the highest of the words that `other` lacks.
pub inline fn WordSet.next_not_in(self, other: WordSet, lowest: Bool) -> Word? {
  var nonempty: u8 = 0
  for index in 0..lane_count {
    nonempty |= u8((@lanes[index] & ~other.lanes[index]) != 0) << index
  }

  if nonempty == 0 { return none }
  index = if lowest { nonempty.trailing_zeros() } else { 7 - nonempty.leading_zeros() }
  bits = @lanes[index] & ~other.lanes[index]
  index * 64 + (if lowest { bits.trailing_zeros() } else { 63 - bits.leading_zeros() })
}

// Visits the words in rising order.
pub inline fn WordSet.each(self, visit: fn(Word)) {
  for index, lane in @lanes {
    var bits = lane
    while bits != 0 {
      visit(index * 64 + bits.trailing_zeros())
      bits &= bits - 1
    }
  }
}

// A set whose words have consecutive numbers, in rising order.
pub type NumberedSet { pub readonly words: WordSet, lane_starts: [u32; lane_count] }

pub fn WordSet.numbered_from(self, first: Size) -> NumberedSet {
  var lane_starts = [u32(0); lane_count], next = first
  for index, lane in @lanes {
    lane_starts[index] = u32(next)
    next += lane.count_ones()
  }

  NumberedSet { words: self, lane_starts }
}

// The number of one of the set's words.
pub inline fn NumberedSet.number(self, word: Word) -> Size {
  Int(@lane_starts[word / 64]) + (@words.lanes[word / 64] & (bit_of(word) - 1)).count_ones()
}

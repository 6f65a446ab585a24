// A set of the words in one page, as a bitmap the size of a cache line.

import ./layout { Word, page_words }

const lane_count = page_words / 64

pub type WordSet { lanes: [u64; lane_count] = [0; lane_count] }

// What the bitmap means. Other modules' proofs need only this and `words`.
pub spec fn WordSet.contains(self, word: Int) -> Bool {
  opaque

  claim if result { 0 <= word < page_words }

  0 <= word < page_words and has_bit(@lanes[word / 64], word % 64)
}

spec fn has_bit(bits: u64, index: Int) -> Bool { 0 <= index < 64 and (bits >> index) & 1 == 1 }

// How many of the set's words are below this one.
pub spec fn WordSet.rank(self, word: Int) -> Int {
  opaque

  claim 0 <= result <= max(word, 0)

  if word <= 0 { 0 } else { @rank(word - 1) + Int(@contains(word - 1)) }
}

// The set's words, in rising order.
pub spec fn WordSet.words(self) -> [Int] {
  opaque

  claim result.size == @rank(page_words)
  claim every i in 1..result.size { result[i - 1] < result[i] }
  claim every i, word in result { @contains(word) and @rank(word) == i }
  claim every word in 0..page_words {
    if @contains(word) { result.get(@rank(word)) == word }
  }

  proof lists_by_rank(self, page_words)

  range_list(0, page_words).filter(word => @contains(word))
}

pub proof fn words_are(set: WordSet, is_member: fn(Int) -> Bool) {
  require every word in 0..page_words { set.contains(word) == is_member(word) }

  claim set.words() == range_list(0, page_words).filter(is_member)

  filter_same(range_list(0, page_words), word => set.contains(word), is_member)
}

proof fn lists_by_rank(set: WordSet, end: Int) {
  require end >= 0

  spec words = range_list(0, end).filter(word => set.contains(word))

  claim words.size == set.rank(end)
  claim every i in 1..words.size { words[i - 1] < words[i] }
  claim every i, word in words { set.contains(word) and set.rank(word) == i }
  claim every word in 0..end {
    if set.contains(word) { words.get(set.rank(word)) == word }
  }

  if end > 0 { lists_by_rank(set, end - 1) }
}

pub fn WordSet.new() -> WordSet {
  claim every word in 0..page_words { not result.contains(word) }

  WordSet {}
}

fn bit_of(word: Word) -> u64 { u64(1) << (word % 64) }

pub fn WordSet.has(self, word: Word) -> Bool {
  claim result == @contains(word)

  (@lanes[word / 64] & bit_of(word)) != 0
}

pub fn WordSet.add(edit self, word: Word) {
  claim every other in 0..page_words {
    @contains(other) == (other == word or (old self).contains(other))
  }

  @lanes[word / 64] |= bit_of(word)
}

pub fn WordSet.remove(edit self, word: Word) {
  claim every other in 0..page_words {
    @contains(other) == (other != word and (old self).contains(other))
  }

  @lanes[word / 64] &= ~bit_of(word)
}

pub fn WordSet.add_all(edit self, other: WordSet) {
  claim every word in 0..page_words {
    @contains(word) == (other.contains(word) or (old self).contains(word))
  }

  for index in 0..lane_count { @lanes[index] |= other.lanes[index] }
}

pub fn WordSet.is_empty(self) -> Bool {
  claim result == every word in 0..page_words { not @contains(word) }

  var bits: u64 = 0
  for lane in @lanes { bits |= lane }
  bits == 0
}

// The lowest or the highest of the words that `other` lacks.
pub inline fn WordSet.next_not_in(self, other: WordSet, lowest: Bool) -> Word? {
  claim if result is some(word) { @contains(word) and not other.contains(word) }
  claim if result is none {
    every word in 0..page_words {
      if @contains(word) { other.contains(word) }
    }
  }

  var nonempty: u8 = 0
  for index in 0..lane_count {
    nonempty |= u8((@lanes[index] & ~other.lanes[index]) != 0) << index
  }

  if nonempty == 0 { return none }
  index = if lowest { nonempty.trailing_zeros() } else { 7 - nonempty.leading_zeros() }
  bits = @lanes[index] & ~other.lanes[index]
  bit = if lowest { bits.trailing_zeros() } else { 63 - bits.leading_zeros() }
  proof end_bits(bits)
  index * 64 + bit
}

// Goes through a set's words in rising order. `bits` is what's left of the lane at `index`.
pub type Words {
  pub readonly set: WordSet,
  index: Int where 0 <= it < lane_count,
  bits: u64,
  // The words below this have been given.
  position: ProofOnly<Int>,
}
  claim @index * 64 <= @position <= @index * 64 + 64
  claim every bit in 0..64 {
    has_bit(@bits, bit) == (@index * 64 + bit >= @position and @set.contains(@index * 64 + bit))
  }

// How many words have been given.
pub spec fn Words.done(self) -> Int { @set.rank(@position) }

pub inline fn WordSet.rising(self) -> Words {
  claim result.set == self and result.done() == 0

  Words { set: self, index: 0, bits: @lanes[0], position: proof_only(0) }
}

pub Words is Iterator {
  inline fn next(edit self) -> Word? {
    spec done = (old self).done()

    claim @set == old @set
    claim if result is some(word) {
      @set.words().get(done) == word and @done() == done + 1
    } else {
      done == @set.words().size
    }

    while @bits == 0 {
      invariant @set.rank(@position) == done

      proof gap_keeps_rank(@set, @position, @index * 64 + 64)
      if @index == lane_count - 1 { return none }
      @index += 1
      @bits = @set.lanes[@index]
      @position = proof_only(@index * 64)
    }

    word = @index * 64 + @bits.trailing_zeros()
    proof lowest_bit(@bits)
    proof gap_keeps_rank(@set, @position, word)
    @bits &= @bits - 1
    @position = proof_only(word + 1)
    word
  }
}

proof fn end_bits(bits: u64) {
  require bits != 0

  claim has_bit(bits, bits.trailing_zeros()) and has_bit(bits, 63 - bits.leading_zeros())
}

proof fn lowest_bit(bits: u64) {
  require bits != 0

  spec lowest = bits.trailing_zeros()

  claim has_bit(bits, lowest)
  claim every bit in 0..64 {
    if bit < lowest { not has_bit(bits, bit) }
  }

  claim every bit in 0..64 {
    has_bit(bits & (bits - 1), bit) == (bit != lowest and has_bit(bits, bit))
  }
}

proof fn gap_keeps_rank(set: WordSet, from: Int, to: Int) {
  require from <= to, every word in from..to { not set.contains(word) }
  decreases to - from

  claim set.rank(to) == set.rank(from)

  if from < to { gap_keeps_rank(set, from, to - 1) }
}

// A set whose words have consecutive numbers, in rising order.
pub type NumberedSet { pub readonly words: WordSet, lane_starts: [u32; lane_count] }
  claim every index, start in @lane_starts { start == @first() + @words.rank(index * 64) }

pub spec fn NumberedSet.first(self) -> Int { @lane_starts[0] }

pub fn WordSet.numbered_from(self, first: Size) -> NumberedSet {
  claim result.words == self and result.first() == first

  var lane_starts = [u32(0); lane_count], next = first
  for index, lane in @lanes {
    invariant next == first + @rank(index * 64)
    invariant every i in 0..index { lane_starts[i] == first + @rank(i * 64) }

    proof rank_counts_bits(self, index, 64)
    lane_starts[index] = u32(next)
    next += lane.count_ones()
  }

  NumberedSet { words: self, lane_starts }
}

// The number of one of the set's words.
pub inline fn NumberedSet.number(self, word: Word) -> Size {
  claim result == @first() + @words.rank(word)

  proof rank_counts_bits(@words, word / 64, word % 64)
  Int(@lane_starts[word / 64]) + (@words.lanes[word / 64] & (bit_of(word) - 1)).count_ones()
}

proof fn rank_counts_bits(set: WordSet, index: Int, end: Int) {
  require 0 <= index < lane_count, 0 <= end <= 64

  claim set.rank(index * 64 + end)
    == set.rank(index * 64) + below(set.lanes[index], end).count_ones()

  if end > 0 {
    rank_counts_bits(set, index, end - 1)
    one_more_bit(set.lanes[index], end - 1)
  }
}

spec fn below(bits: u64, end: Int) -> u64 {
  if 0 <= end < 64 { bits & u64((1 << end) - 1) } else { bits }
}

proof fn one_more_bit(bits: u64, end: Int) {
  require 0 <= end < 64

  claim below(bits, end + 1).count_ones()
      == below(bits, end).count_ones() + Int(has_bit(bits, end)) by {
    cases end
  }
}

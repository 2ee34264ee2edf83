// A row of bits, packed 64 to a word. Bit 0 is the first to be shifted.
import masks

pub const word_size = 64

// How many of a word's bits are meant, counting from its lowest.
pub type Width = Int where 1 <= it <= word_size

// The last word's unused bits stay 0, so that `==` and `push` can work on whole words.
pub type Bits { pub readonly words: List<u64> = [], pub readonly size: Size = 0 }
  where words.size == (size + 63) / 64
  claim every at in @size..64 * @words.size { not has_bit(@words[at / 64], at % 64) }

pub fn low_mask(width: Width) -> u64 {
  claim every n in 0..word_size { has_bit(result, n) == (n < width) }

  u64.max_value() >> (word_size - width)
}

pub inline fn only(at: Int) -> u64 {
  require 0 <= at < word_size
  claim every n in 0..word_size { has_bit(result, n) == (n == at) }

  u64(1) << at
}

pub fn Bits.new() -> Bits { Bits {} }

pub fn Bits.zeros(size: Size) -> Bits {
  claim result.size == size
  claim every at in 0..size { not result.has(at) }

  Bits { words: List.filled((size + 63) / 64, u64(0)), size }
}

// `word` is called with each word's index, in order.
pub inline fn Bits.filled_by(size: Size, word: fn(Size) -> u64) -> Bits {
  var words = List.filled_by((size + 63) / 64, index => word(index))
  if size % 64 != 0 { words[size / 64] &= low_mask(size % 64) }
  Bits { words, size }
}

pub spec fn Bits.has(self, at: Int) -> Bool {
  0 <= at < @size and has_bit(@words[at / 64], at % 64)
}

pub fn Bits.get(self, at: Int) -> Bool {
  require 0 <= at < @size
  claim result == @has(at)

  (@words[at / 64] >> (at % 64)) & 1 == 1
}

pub inline fn Bits.word(self, index: Size) -> u64 {
  claim every n in 0..word_size { has_bit(result, n) == @has(index * word_size + n) }

  @words[index]
}

pub fn Bits.set(edit self, at: Int) {
  require 0 <= at < @size
  claim @size == old @size
  claim every other: Int { @has(other) == (other == at or (old self).has(other)) }

  @words[at / 64] |= u64(1) <<% (at % 64)
}

pub fn Bits.clear(edit self, at: Int) {
  require 0 <= at < @size

  @words[at / 64] &= ~(u64(1) <<% (at % 64))
}

// Returns `width` bits, starting with the one at `at`.
pub fn Bits.field(self, at: Int, width: Width) -> u64 {
  require 0 <= at <= @size - width
  claim every n in 0..word_size { has_bit(result, n) == (n < width and @has(at + n)) }

  offset = at % 64
  var value = @words[at / 64] >> offset
  if offset + width > 64 { value |= @words[at / 64 + 1] <<% (64 - offset) }
  value & low_mask(width)
}

// Adds the lowest `width` bits of `value` at the end.
pub fn Bits.push(edit self, value: u64, width: Width) {
  claim @size == old @size + width
  claim every at in 0..@size {
    @has(at) == if at < old @size { (old self).has(at) } else { has_bit(value, at - old @size) }
  }

  kept = value & low_mask(width)
  offset = @size % 64
  if offset == 0 {
    @words.push(kept)
  } else {
    @words[@size / 64] |= kept <<% offset
    if offset + width > 64 { @words.push(kept >> (64 - offset)) }
  }

  @size += width
}

// Adds `count` bits of `source` at the end, starting with the one at `from`.
pub fn Bits.push_range(edit self, source: Bits, from: Int, count: Size) {
  require 0 <= from <= source.size - count
  claim @size == old @size + count
  claim every at in 0..@size {
    @has(at) == if at < old @size { (old self).has(at) } else { source.has(from + at - old @size) }
  }

  for done in 0..count by word_size {
    width = min(count - done, word_size)
    @push(source.field(from + done, width), width)
  }
}

pub fn Bits.append(edit self, source: Bits) { @push_range(source, 0, source.size) }

pub fn Bits.slice(self, from: Int, count: Size) -> Bits {
  var part = Bits {}
  part.push_range(self, from, count)
  part
}

// Visits the position of each bit that's set in `word`, from the lowest.
pub inline fn each_one<E>(word: u64, visit: fn(Size) fails E) {
  var left = word
  while left != 0 {
    visit(left.trailing_zeros())
    left &= left - 1
  }
}

// The positions of the bits that are set in a word, from the lowest.
pub type Ones { left: u64 }

pub inline fn ones(word: u64) -> Ones { Ones { left: word } }

// Whether this position is still to come.
pub spec fn Ones.has(self, at: Int) -> Bool { has_bit(@left, at) }

pub Ones is Iterator {
  inline fn next(edit self) -> Size? {
    claim if result is some(at) {
      at < 64 and (old self).has(at) and every lower in 0..at { not (old self).has(lower) }
    }

    claim if result is none {
      every at in 0..64 { not (old self).has(at) }
    }

    claim every at in 0..64 { @has(at) == ((old self).has(at) and result != at) }

    if @left == 0 { return none }
    at = masks.first_set_bit(@left)
    @left = masks.clear_first_set_bit(@left)
    at
  }
}

// A pattern in which few pins drive, kept as just its words that aren't 0.
import ./bits { word_size }
import ./cells { Line, words_per_line }
import ./protocol { level_cells, row_has }

// Word number `index` of a pattern.
pub data Word { index: Size, cells: u64 }

pub type Pattern { pub readonly words: List<Word> = [] }
  claim every later, word in @words {
    every at in 0..later { @words[at].index < word.index }
  }

pub spec fn Pattern.has(self, cell: Int) -> Bool {
  opaque

  cell >= 0 and any word in @words {
    word.index == cell / word_size and has_bit(word.cells, cell % word_size)
  }
}

pub fn Pattern.new() -> Pattern {
  claim every cell: Int { not result.has(cell) }

  Pattern {}
}

pub fn Pattern.of(wanted: [Size]) -> Pattern {
  claim every cell: Int {
    result.has(cell) == any it in wanted { it == cell }
  }

  // In this order, no word has to be moved.
  var pattern = Pattern.new()
  for cell in wanted.sorted() { pattern.set(cell) }
  pattern
}

// Where word number `index` is, or would go.
inline fn Pattern.place_of(self, index: Size) -> Size {
  claim result <= @words.size and every at, word in @words { (at < result) == (word.index < index) }

  @words.partition_point(word => word.index < index)
}

pub fn Pattern.word(self, index: Size) -> u64 {
  claim every n in 0..word_size { has_bit(result, n) == @has(index * word_size + n) }

  word = @words.get(@place_of(index)) else return 0
  if word.index == index { word.cells } else { 0 }
}

pub fn Pattern.set(edit self, cell: Size) {
  claim every other: Int { @has(other) == (other == cell or (old self).has(other)) }

  (index, bit) = (cell / word_size, bits.only(cell % word_size))
  at = @place_of(index)
  if at < @words.size and @words[at].index == index {
    @words[at].cells |= bit
  } else {
    @words.insert(at, Word { index, cells: bit })
  }
}

// Has each of the pattern's drivers drive its level in all of `count` rows, which are laid out as
// for Wires.shift_rows.
pub fn Pattern.add_to_rows(self, count: Size, edit rows: [Line]) {
  for word in @words {
    (index, k) = (word.index / words_per_line, word.index % words_per_line)
    for edit line in rows[index * count..(index + 1) * count] {
      line[k] = with_drivers(line[k], word.cells)
    }
  }
}

inline fn with_drivers(word: u64, drivers: u64) -> u64 {
  (word & ~((drivers >> 1) & level_cells)) | drivers
}

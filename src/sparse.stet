// A pattern in which few pins drive, kept as just its words that aren't 0.
import ./bits { word_size }
import ./cells { Line, words_per_line }
import ./protocol { level_cells, row_has }

// Word number `index` of a pattern.
pub data Word { index: Size, cells: u64 }

pub type Pattern { pub readonly words: List<Word> = [] }
  claim every later, word in @words {
    every at in 0..later { @words[at].index < word.index }
  }

pub spec fn Pattern.has(self, cell: Int) -> Bool {
  opaque

  cell >= 0 and any word in @words {
    word.index == cell / word_size and has_bit(word.cells, cell % word_size)
  }
}

// The pattern is `idle`, with the driver's enable cell set too.
pub spec fn Pattern.is_probe(self, idle: Pattern, driver: Size?) -> Bool {
  every cell: Int {
    @has(cell) == (idle.has(cell) or (driver is some(pin) and cell == 2 * pin + 1))
  }
}

pub fn Pattern.new() -> Pattern {
  claim every cell: Int { not result.has(cell) }

  Pattern {}
}

pub fn Pattern.of(wanted: [Size]) -> Pattern {
  claim every cell: Int {
    result.has(cell) == any it in wanted { it == cell }
  }

  // In this order, no word has to be moved.
  var pattern = Pattern.new()
  for cell in wanted.sorted() { pattern.set(cell) }
  pattern
}

// Where word number `index` is, or would go.
inline fn Pattern.place_of(self, index: Size) -> Size {
  claim result <= @words.size and every at, word in @words { (at < result) == (word.index < index) }

  @words.partition_point(word => word.index < index)
}

pub fn Pattern.word(self, index: Size) -> u64 {
  claim every n in 0..word_size { has_bit(result, n) == @has(index * word_size + n) }

  word = @words.get(@place_of(index)) else return 0
  if word.index == index { word.cells } else { 0 }
}

pub fn Pattern.set(edit self, cell: Size) {
  claim every other: Int { @has(other) == (other == cell or (old self).has(other)) }

  (index, bit) = (cell / word_size, bits.only(cell % word_size))
  at = @place_of(index)
  if at < @words.size and @words[at].index == index {
    @words[at].cells |= bit
  } else {
    @words.insert(at, Word { index, cells: bit })
  }
}

// Has each of the pattern's drivers drive its level in all of `count` rows, which are laid out as
// for Wires.shift_rows.
pub fn Pattern.add_to_rows(self, count: Size, edit rows: [Line]) {
  claim @is_added(count, old rows, rows)

  for done, word in @words {
    invariant every row in 0..count {
      every cell: Int {
        row_has(rows, count, row, cell)
          == if cell >= 0 and any it in @words[..done] { it.index == cell / word_size } {
            @covers(cell, row_has(old rows, count, row, cell))
          } else {
            row_has(old rows, count, row, cell)
          }
      }
    }

    prove every cell: Int {
      if cell >= 0 and cell / word_size == word.index {
        @has(cell) == has_bit(word.cells, cell % word_size)
          and (cell % 2 == 1 or @has(cell + 1) == has_bit(word.cells, cell % word_size + 1))
      }
    }

    add_word(word, count, edit rows)
  }
}

// What a cell becomes when the pattern is added.
spec fn Pattern.covers(self, cell: Int, was_set: Bool) -> Bool {
  @has(cell) or (was_set and not (cell % 2 == 0 and @has(cell + 1)))
}

pub spec fn Pattern.is_added(self, count: Int, before: [Line], after: [Line]) -> Bool {
  every row in 0..count {
    every cell: Int {
      row_has(after, count, row, cell) == @covers(cell, row_has(before, count, row, cell))
    }
  }
}

spec fn covers_bit(drivers: u64, at: Int, was_set: Bool) -> Bool {
  has_bit(drivers, at) or (was_set and not (at % 2 == 0 and has_bit(drivers, at + 1)))
}

inline fn add_word(word: Word, count: Size, edit rows: [Line]) {
  claim every row in 0..count {
    every cell: Int {
      was_set = row_has(old rows, count, row, cell)
      row_has(rows, count, row, cell)
        == if cell >= 0 and cell / word_size == word.index {
          covers_bit(word.cells, cell % word_size, was_set)
        } else {
          was_set
        }
    }
  }

  (index, k) = (word.index / words_per_line, word.index % words_per_line)
  for at in index * count..(index + 1) * count {
    invariant at == index * count or at <= rows.size

    // Only one word changes in each of the lines that are done.
    invariant every other, line in rows {
      every j in 0..words_per_line {
        was = (old rows)[other][j]
        line[j]
          == if j == k and index * count <= other < at {
            with_drivers(was, word.cells)
          } else {
            was
          }
      }
    }

    rows[at][k] = with_drivers(rows[at][k], word.cells)
  }
}

inline fn with_drivers(word: u64, drivers: u64) -> u64 {
  claim every at in 0..word_size {
    has_bit(result, at) == covers_bit(drivers, at, has_bit(word, at))
  }

  (word & ~((drivers >> 1) & level_cells)) | drivers
}

// Why exchanging corners turns columns into rows.
part of columns

// A word has a row of two squares. These are its pairs of bits in their column `j`.
spec fn pairs_at(word: u64, j: Int) -> u64 {
  opaque

  require 0 <= j < 16

  (word >> (2 * j)) & 0x3_0000_0003
}

spec fn are_mirrored(a: Block, b: Block, k: Int, i: Int, j: Int) -> Bool {
  opaque

  require 0 <= k < words_per_line, 0 <= i < 16, 0 <= j < 16

  pairs_at(a[i][k], j) == pairs_at(b[j][k], i)
}

proof fn rows_are_columns(rows: Block, columns: Block) {
  require every k in 0..words_per_line {
    every i in 0..16 {
      every j in 0..16 { are_mirrored(rows, columns, k, i, j) }
    }
  }

  claim every pin in 0..pins_per_line {
    every number in 0..max_rows {
      has_in_row(rows, number, pin) == has_in_column(columns, number, pin)
        and has_in_column(rows, number, pin) == has_in_row(columns, number, pin)
    }
  } by {
    prove are_mirrored(rows, columns, pin / 32, number / 2, pin % 16)
  }
}

// Word `k` of line `i` is as an exchange of corners should leave it.
spec fn is_exchanged<distance>(word: u64, before: Block, i: Int, k: Int) -> Bool {
  require 0 <= i < 16, 0 <= k < words_per_line, distance is 1 | 2 | 4 | 8

  step = if i / distance % 2 == 0 { distance } else { -distance }
  every j in 0..16 {
    pairs_at(word, j)
      == if j / distance % 2 == i / distance % 2 {
        pairs_at(before[i][k], j)
      } else {
        pairs_at(before[i + step][k], j - step)
      }
  }
}

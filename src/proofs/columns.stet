// Why exchanging corners turns columns into rows.
part of columns

// A word has a row of two squares. These are its pairs of bits in their column `j`.
spec fn pairs_at(word: u64, j: Int) -> u64 {
  opaque

  require 0 <= j < 16

  (word >> (2 * j)) & 0x3_0000_0003
}

spec fn are_mirrored(a: Block, b: Block, k: Int, i: Int, j: Int) -> Bool {
  opaque

  require 0 <= k < words_per_line, 0 <= i < 16, 0 <= j < 16

  pairs_at(a[i][k], j) == pairs_at(b[j][k], i)
}

proof fn rows_are_columns(rows: Block, columns: Block) {
  require every k in 0..words_per_line {
    every i in 0..16 {
      every j in 0..16 { are_mirrored(rows, columns, k, i, j) }
    }
  }

  claim every pin in 0..pins_per_line {
    every number in 0..max_rows {
      has_in_row(rows, number, pin) == has_in_column(columns, number, pin)
        and has_in_column(rows, number, pin) == has_in_row(columns, number, pin)
    }
  } by {
    prove are_mirrored(rows, columns, pin / 32, number / 2, pin % 16)
    prove are_mirrored(rows, columns, pin / 32, pin % 16, number / 2)
    row_is_column(rows, columns, pin / 32, pin / 16 % 2, pin % 16, number / 2, number % 2)
    row_is_column(columns, rows, pin / 32, pin / 16 % 2, pin % 16, number / 2, number % 2)
  }
}

proof fn row_is_column(rows: Block, columns: Block, k: Int, half: Int, j: Int, i: Int, odd: Int) {
  require 0 <= k < words_per_line, 0 <= half < 2, 0 <= j < 16, 0 <= i < 16, 0 <= odd < 2
  require are_mirrored(rows, columns, k, i, j)

  spec pin = 32 * k + 16 * half + j
  claim has_in_row(rows, 2 * i + odd, pin) == has_in_column(columns, 2 * i + odd, pin)

  pairs_have_bit(rows[i][k], j, 32 * half + odd)
  pairs_have_bit(columns[j][k], i, 32 * half + odd)
  prove has_in_row(rows, 2 * i + odd, pin) == has_bit(rows[i][k], 32 * half + odd + 2 * j)
  prove has_in_column(columns, 2 * i + odd, pin) == has_bit(columns[j][k], 32 * half + odd + 2 * i)
}

proof fn pairs_have_bit(word: u64, j: Int, at: Int) {
  require 0 <= j < 16, at is 0 | 1 | 32 | 33
  claim has_bit(pairs_at(word, j), at) == has_bit(word, at + 2 * j)
}

// Word `k` of line `i` is as an exchange of corners should leave it.
spec fn is_exchanged<distance>(word: u64, before: Block, i: Int, k: Int) -> Bool {
  require 0 <= i < 16, 0 <= k < words_per_line, distance is 1 | 2 | 4 | 8

  step = if i / distance % 2 == 0 { distance } else { -distance }
  every j in 0..16 {
    pairs_at(word, j)
      == if j / distance % 2 == i / distance % 2 {
        pairs_at(before[i][k], j)
      } else {
        pairs_at(before[i + step][k], j - step)
      }
  }
}

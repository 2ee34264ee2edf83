// A bit for each cell of the chain's pin registers: a pattern, a reading, or a mask that picks out
// some pins. They're kept in lines of eight words, which the processor handles as one or two
// vectors.
import ./bits { Bits, Ones, word_size }
import ./protocol { cells_per_pin, level_cells, pins_per_word }

pub const words_per_line = 8
pub const cells_per_line = words_per_line * word_size
pub const pins_per_line = cells_per_line / cells_per_pin

pub type Line = [u64; words_per_line]

pub const blank: Line = [0; words_per_line]
pub const full: Line = [u64.max_value(); words_per_line]

pub spec fn has_cell(line: Line, cell: Int) -> Bool {
  0 <= cell < cells_per_line and has_bit(line[cell / 64], cell % 64)
}

pub spec fn has_only_levels(line: Line) -> Bool {
  every k in 0..words_per_line { line[k] & ~level_cells == 0 }
}

pub inline fn line_of(word: fn(Int) -> u64) -> Line {
  var line = blank
  for k in 0..words_per_line { line[k] = word(k) }
  line
}

pub inline fn both(a: Line, b: Line) -> Line {
  claim every cell: Int {
    has_cell(result, cell) == (has_cell(a, cell) and has_cell(b, cell))
  }

  line_of(k => a[k] & b[k])
}

pub inline fn either(a: Line, b: Line) -> Line {
  claim every cell: Int {
    has_cell(result, cell) == (has_cell(a, cell) or has_cell(b, cell))
  }

  line_of(k => a[k] | b[k])
}

pub inline fn without(a: Line, b: Line) -> Line {
  claim every cell: Int {
    has_cell(result, cell) == (has_cell(a, cell) and not has_cell(b, cell))
  }

  line_of(k => a[k] & ~b[k])
}

pub inline fn levels_of(line: Line) -> Line {
  claim has_only_levels(result)
  claim every cell: Int {
    has_cell(result, cell) == (cell % 2 == 0 and has_cell(line, cell))
  }

  line_of(k => line[k] & level_cells)
}

pub inline fn enabled_in(line: Line) -> Line {
  claim every cell: Int {
    has_cell(result, cell) == (cell % 2 == 0 and has_cell(line, cell + 1))
  }

  line_of(k => (line[k] >> 1) & level_cells)
}

// Has a bit for each word that isn't 0.
inline fn used_words(line: Line) -> u8 {
  claim every k in 0..64 { has_bit(result, k) == (k < words_per_line and line[k] != 0) }

  var used: u8 = 0
  for k in 0..words_per_line {
    used |= if line[k] != 0 { u8(1) << k } else { 0 }
  }

  used
}

pub inline fn is_blank(line: Line) -> Bool { used_words(line) == 0 }

// Visits the pin of each cell that's set in `line`, which is the register's line number `index`.
pub inline fn each_pin<E>(index: Size, line: Line, visit: fn(Size) fails E) {
  bits.each_one(used_words(line), k => {
    protocol.each_pin_in(index * words_per_line + k, line[k], pin => visit(pin))
  })
}

// The pins whose level cells are set in a line, from the lowest. Unlike `each_pin`, this lets a
// loop's invariant say which are left.
pub type Pins { first: Size, line: Line, unread: Ones, k: Size, left: Ones }
  claim @k < words_per_line
  claim has_only_levels(@line)
  claim every k in 0..64 {
    if @unread.has(k) { k < words_per_line and @line[k] != 0 }
  }
  claim every at in 0..64 {
    if @left.has(at) {
      at % 2 == 0 and every k in 0..@k + 1 { not @unread.has(k) }
    }
  }

// `line` is the register's line number `index`.
pub inline fn pins_in(index: Size, line: Line) -> Pins {
  claim every pin: Int {
    result.has(pin) == has_cell(line, 2 * (pin - index * pins_per_line))
  }

  levels = levels_of(line)
  unread = bits.ones(used_words(levels))
  Pins { first: index * pins_per_line, line: levels, unread, k: 0, left: bits.ones(0) }
}

// Whether this pin is still to come.
pub spec fn Pins.has(self, pin: Int) -> Bool {
  opaque

  cell = 2 * (pin - @first)
  0 <= cell < cells_per_line
    and ((cell / 64 == @k and @left.has(cell % 64))
      or (@unread.has(cell / 64) and has_cell(@line, cell)))
}

pub Pins is Iterator {
  inline fn next(edit self) -> Size? {
    claim if result is none {
      every pin: Int { not (old self).has(pin) }
    }

    claim if result is some(pin) {
      (old self).has(pin) and every lower in 0..pin { not (old self).has(lower) }
    }

    claim every pin: Int { @has(pin) == ((old self).has(pin) and result != pin) }

    at = @left.next() else {
      @k = try @unread.next()
      @left = bits.ones(@line[@k])
      @left.next() else panic("the word isn't 0")
    }

    @first + @k * pins_per_word + at / cells_per_pin
  }
}

pub fn lines_for(pin_count: Size) -> Size { pin_count.ceil_div(pins_per_line) }

// Any cells after the last pin's stay clear.
pub data Cells { lines: List<Line> }

pub fn Cells.zeros(pin_count: Size) -> Cells {
  Cells { lines: List.filled(lines_for(pin_count), blank) }
}

pub fn Cells.of(row: Bits) -> Cells {
  claim result.lines.size == lines_for(row.size / cells_per_pin)
  claim every cell: Int { result.has(cell) == row.has(cell) }

  var all = Cells.zeros(row.size / cells_per_pin)
  for index, word in row.words {
    invariant all.lines.size == lines_for(row.size / cells_per_pin)
      and index <= all.lines.size * words_per_line
    invariant every at, line in all.lines {
      every k in 0..words_per_line {
        line[k]
          == if at * words_per_line + k < index { row.words[at * words_per_line + k] } else { 0 }
      }
    }

    all.lines[index / words_per_line][index % words_per_line] = word
  }

  all
}

// Keeps only the level cells.
pub fn Cells.levels(self) -> Cells {
  claim result.lines.size == @lines.size
  claim every cell: Int { result.has(cell) == (cell % 2 == 0 and @has(cell)) }

  Cells { lines: @lines.map(line => levels_of(line)) }
}

// Returns the level cells of the pins whose enable cells are set.
pub fn Cells.enabled_pins(self) -> Cells {
  claim result.lines.size == @lines.size
  claim every cell: Int { result.has(cell) == (cell % 2 == 0 and @has(cell + 1)) }

  Cells { lines: @lines.map(line => enabled_in(line)) }
}

// Returns the level cells of the pins that have either cell set.
pub fn Cells.pins(self) -> Cells {
  claim every cell: Int {
    result.has(cell) == (cell % 2 == 0 and (@has(cell) or @has(cell + 1)))
  }

  Cells { lines: @lines.map(line => either(levels_of(line), enabled_in(line))) }
}

// Returns the first `size` cells.
pub fn Cells.to_bits(self, size: Size) -> Bits { Bits.filled_by(size, index => @word(index)) }

pub inline fn Cells.word(self, index: Size) -> u64 {
  @lines[index / words_per_line][index % words_per_line]
}

pub spec fn Cells.has(self, cell: Int) -> Bool {
  0 <= cell < @lines.size * cells_per_line
    and has_cell(@lines[cell / cells_per_line], cell % cells_per_line)
}

pub inline fn Cells.get(self, cell: Size) -> Bool {
  claim result == @has(cell)

  (@lines[cell / cells_per_line][cell / 64 % words_per_line] >> (cell % 64)) & 1 == 1
}

pub inline fn Cells.set(edit self, cell: Size) {
  claim @lines.size == old @lines.size
  claim every other: Int { @has(other) == (other == cell or (old self).has(other)) }

  @lines[cell / cells_per_line][cell / 64 % words_per_line] |= u64(1) <<% (cell % 64)
}

pub inline fn Cells.clear(edit self, cell: Size) {
  claim @lines.size == old @lines.size
  claim every other: Int { @has(other) == (other != cell and (old self).has(other)) }

  @lines[cell / cells_per_line][cell / 64 % words_per_line] &= ~(u64(1) <<% (cell % 64))
}

// Sets each cell that's set in `line`, which is the register's line number `index`.
pub inline fn Cells.set_line(edit self, index: Size, line: Line) {
  claim @lines.size == old @lines.size
  claim every cell: Int {
    @has(cell) == ((old self).has(cell) or has_cell(line, cell - index * cells_per_line))
  }

  @lines[index] = either(@lines[index], line)
}

pub inline fn Cells.clear_line(edit self, index: Size, line: Line) {
  claim @lines.size == old @lines.size
  claim every cell: Int {
    @has(cell) == ((old self).has(cell) and not has_cell(line, cell - index * cells_per_line))
  }

  @lines[index] = without(@lines[index], line)
}

// Returns the cells of one word that are set here, and not in `other`.
pub inline fn Cells.word_without(self, index: Size, other: Cells) -> u64 {
  claim every at in 0..word_size {
    has_bit(result, at) == (@has(index * word_size + at) and not other.has(index * word_size + at))
  }

  @word(index) & ~other.word(index)
}

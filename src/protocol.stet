// What every chip's data sheet says about its test port. The tester and the simulator share this.
import ./bits { Width }
import ./cells { Line }
import ./parts { InstructionSize }
import ./sparse { Pattern }

// The four test wires, as an adapter offers them.
pub port Wires {
  // Gives TCK up to 64 cycles. In cycle n, TMS and TDI carry bit n of their words, and TDO is
  // sampled into bit n of the result.
  clock(tms: u64, tdi: u64, cycles: Width) -> u64

  // Clocks a word for each of `expected`'s, with TMS low and the start of `tdi` on TDI, and
  // compares TDO with it, as a player of JTAG's vector files does. It does just what
  // `compare_by_words` does.
  compare(tdi: Pattern, expected: [Line], edit differences: List<Difference>)

  // Clocks a frame for each of `count` rows in turn, with the row on TDI, and replaces the row with
  // what came out on TDO. The rows are interleaved: line n of row r is `rows[n * count + r]`. It
  // does just what `shift_rows_by_words` does.
  shift_rows(frame: Frame, count: Size, edit rows: [Line])
    require count > 0, rows.size == count * frame.size.ceil_div(cells.cells_per_line)
}

// Whether a row has a cell set, if there are `count` rows laid out as for `shift_rows`.
pub spec fn row_has(rows: [Line], count: Int, row: Int, cell: Int) -> Bool {
  at = cell / cells.cells_per_line * count + row
  cell >= 0 and 0 <= at < rows.size and cells.has_cell(rows[at], cell % cells.cells_per_line)
}

// Whether the pattern in a row has a pin's driver enabled, and its level low.
pub spec fn pulls_low(rows: [Line], count: Int, row: Int, pin: Int) -> Bool {
  row_has(rows, count, row, 2 * pin + 1) and not row_has(rows, count, row, 2 * pin)
}

// The cells of one line in which TDO wasn't as expected.
pub data Difference { index: Size, cells: Line }

// Some cycles of TMS, with TDI low.
pub data Steps { tms: u64, cycles: Width }

// The cycles of a scan. Between its steps, it shifts `size` cells, with TMS high only for the last.
pub data Frame { before: Steps, size: Size, after: Steps }

// A scan of `size` cells, from idle to idle. TMS is high for `select_cycles` to choose a register,
// which is one for data and two for instructions, and low for two to capture it. It's high for the
// last cell of the shift and once more to update, and then low to go idle.
pub spec data Scan { select_cycles: Int, size: Int }

pub spec fn Scan.first_shift(self) -> Int { @select_cycles + 2 }
pub spec fn Scan.cycles(self) -> Int { @first_shift() + @size + 2 }

pub spec fn Scan.tms_at(self, cycle: Int) -> Bool {
  cycle < @select_cycles or cycle == @cycles() - 3 or cycle == @cycles() - 2
}

pub spec fn data_scan(size: Int) -> Scan { Scan { select_cycles: 1, size } }

// The frame's cycles are those of a data scan of `size` cells.
pub spec fn Frame.is_data_scan(self, size: Int) -> Bool {
  scan = data_scan(size)
  @size == size
    and @before.cycles == scan.first_shift()
    and @before.cycles + size + @after.cycles == scan.cycles()
    and (every n in 0..@before.cycles { has_bit(@before.tms, n) == scan.tms_at(n) })
    and every n in 0..@after.cycles {
      has_bit(@after.tms, n) == scan.tms_at(@before.cycles + size + n)
    }
}

// From idle, this selects and captures the data registers. Then it updates them, and goes idle.
pub fn data_frame(size: Size) -> Frame {
  claim if size > 0 { result.is_data_scan(size) }

  Frame { before: Steps { tms: 0b001, cycles: 3 }, size, after: Steps { tms: 0b01, cycles: 2 } }
}

pub inline fn compare_by_words(
  tdi: Pattern,
  expected: [Line],
  edit differences: List<Difference>,
  clock: fn(u64, u64, Width) -> u64,
) {
  differences.clear()
  for index, line in expected {
    first = index * cells.words_per_line
    changed = cells.line_of(k => clock(0, tdi.word(first + k), bits.word_size) ^ line[k])
    if not cells.is_blank(changed) { differences.push(Difference { index, cells: changed }) }
  }
}

pub inline fn shift_rows_by_words(
  frame: Frame,
  count: Size,
  edit rows: [Line],
  clock: fn(u64, u64, Width) -> u64,
) {
  last = rows.size / count - 1
  for row in 0..count {
    _ = clock(frame.before.tms, 0, frame.before.cycles)
    for index in 0..last {
      for edit word in rows[index * count + row] { word = clock(0, word, bits.word_size) }
    }

    edit line = rows[last * count + row]
    line = shift_last_line(line, frame.size - last * cells.cells_per_line, clock)
    _ = clock(frame.after.tms, 0, frame.after.cycles)
  }
}

// Shifts the first `size` cells of `tdi`, with TMS high for the last of them, which ends the shift.
pub inline fn shift_last_line(tdi: Line, size: Int, clock: fn(u64, u64, Width) -> u64) -> Line {
  require 0 < size <= cells.cells_per_line

  var tdo = cells.blank
  last = (size - 1) / bits.word_size
  for k in 0..last { tdo[k] = clock(0, tdi[k], bits.word_size) }
  cycles = size - last * bits.word_size
  tdo[last] = clock(u64(1) << (cycles - 1), tdi[last], cycles)
  tdo
}

pub type Instruction =
  | drive     // selects the pin register, which takes control of the pins (JTAG's EXTEST)
  | preload   // selects the pin register, and leaves the pins alone
  | identify  // selects the ID code, and is in force after a reset
  | bypass    // selects a register of one bit

pub fn Instruction.opcode(self, size: InstructionSize) -> u64 {
  // Each fits in the register, and no other can be taken for :drive, nor can all ones.
  claim result <= bits.low_mask(size) and (result == 0) == (self == :drive)

  match self {
    :drive => 0
    :preload => 1
    :identify => 2
    :bypass => bits.low_mask(size)
  }
}

// The pin register has two cells for each pin.
// - The level cell holds the level to drive. It captures the pin's level, or 0 if it can't read.
// - The enable cell turns the pin's driver on. It captures 1 for a chip's first pin and 0 for the
//   rest, which shows where each chip starts. An instruction register captures 1, 0, 0... likewise.
pub const cells_per_pin = 2

pub fn level_cell(pin: Int) -> Int { cells_per_pin * pin }
pub fn enable_cell(pin: Int) -> Int { cells_per_pin * pin + 1 }

pub const pins_per_word = bits.word_size / cells_per_pin

// The level cells in one word of the register.
pub const level_cells: u64 = 0x5555_5555_5555_5555

// Visits the pin of each cell that's set in the register's word number `index`.
pub inline fn each_pin_in<E>(index: Size, word: u64, visit: fn(Int) fails E) {
  bits.each_one(word, at => visit(index * pins_per_word + at / cells_per_pin))
}

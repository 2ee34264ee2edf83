// Bit-bangs whole scans over the test wires. Each begins and ends with the chips idle.
import ./bits { Bits, word_size }
import ./boards { Board }
import ./cells { Cells, Line, blank, cells_per_line, line_of, words_per_line }
import ./nets { PinId }
import ./protocol { Difference, Instruction, Wires, cells_per_pin, enable_cell, level_cells }

// Five high cycles of TMS reset the chips from any state, and a low one leaves them idle. A reset
// turns every driver off.
pub fn reset() { _ = Wires.clock(0b0_11111, 0, 6) }

// Shifts `input` through the selected registers, and returns what came out. The registers capture
// before the shift, so that's the response to the previous scan's pattern.
pub fn data(input: Bits) -> Bits { run(1, input) }

pub fn instructions(input: Bits) -> Bits { run(2, input) }

// Gives every chip the same instruction.
pub fn load(board: Board, instruction: Instruction) {
  var opcodes = Bits.new()
  for chip in board.chips {
    opcodes.push(instruction.opcode(chip.part.instruction_size), chip.part.instruction_size)
  }

  _ = instructions(opcodes)
}

// TMS is high for `select_cycles` to choose a register, and low for two to capture it. It's high
// for the last bit of the shift and once more to update, and then low to go idle. Those cycles
// share words with the data, so that only a scan's last word is short.
fn run(select_cycles: Int, input: Bits) -> Bits {
  require input.size > 0

  start = select_cycles + 2
  end = start + input.size
  var tms = Bits.zeros(end + 2), tdi = Bits.zeros(start), tdo = Bits.new()
  for cycle in 0..select_cycles { tms.set(cycle) }
  tms.set(end - 1)
  tms.set(end)
  tdi.append(input)
  tdi.push(0, 2)

  for index, word in tdi.words {
    cycles = min(tdi.size - index * word_size, word_size)
    tdo.push(Wires.clock(tms.words[index], word, cycles), cycles)
  }

  tdo.slice(start, input.size)
}

// Shifts in a pattern for `pin_count` pins, in which only the enable cell of `enabled` is set. Any
// line that comes out unlike `expected`'s is passed to `receive`, as its number and the cells that
// differ. `scratch` is only kept for its memory.
inline fn stream(
  pin_count: Size,
  enabled: PinId?,
  expected: [Line],
  edit scratch: List<Difference>,
  receive: fn(Size, Line),
) {
  require pin_count > 0, expected.size == cells.lines_for(pin_count)

  frame = protocol.data_frame(pin_count * cells_per_pin)
  last = expected.size - 1
  var tdi = blank, marked = last
  if enabled is some(pin) {
    cell = enable_cell(pin)
    marked = cell / cells_per_line
    tdi[cell / 64 % words_per_line] = u64(1) << (cell % 64)
  }

  _ = Wires.clock(frame.before.tms, 0, frame.before.cycles)
  Wires.compare(expected[..marked], edit scratch)
  for difference in scratch { receive(difference.index, difference.cells) }
  if marked < last {
    receive(marked, line_of(k => Wires.clock(0, tdi[k], word_size) ^ expected[marked][k]))
    tdi = blank
    Wires.compare(expected[marked + 1..last], edit scratch)
    for difference in scratch { receive(marked + 1 + difference.index, difference.cells) }
  }

  size = frame.size - last * cells_per_line
  tdo = protocol.shift_last_line(tdi, size, (tms, word, n) => Wires.clock(tms, word, n))
  receive(last, line_of(k => tdo[k] ^ expected[last][k]))
  _ = Wires.clock(frame.after.tms, 0, frame.after.cycles)
}

// Sends a pattern that enables at most one pin's driver, and returns the reading that comes out.
pub fn pins(pin_count: Size, enabled: PinId?) -> Cells {
  zeros = Cells.zeros(pin_count)
  var reading = Cells.zeros(pin_count), scratch = List<Difference>()
  scratch.reserve_exact(zeros.lines.size)
  stream(
    pin_count,
    enabled,
    zeros.lines,
    edit scratch,
    (index, line) => reading.lines[index] = line,
  )
  reading
}

// The pins whose levels in a reading weren't as they are at rest.
pub type Changes { pub readonly pins: List<PinId> = [], scratch: List<Difference> = [] }

pub fn Changes.new() -> Changes { Changes {} }

// Sends a pattern as `pins` does.
pub fn changed_pins(pin_count: Size, enabled: PinId?, resting: Cells, edit changes: Changes) {
  var changed = changes.pins.take()
  changed.clear()
  stream(pin_count, enabled, resting.lines, edit changes.scratch, (index, line) => {
    cells.each_pin(index, line_of(k => line[k] & level_cells), pin => changed.push(pin))
  })

  changes.pins = changed
}

// Sends each of `count` patterns, and replaces it with the reading for the one before. They're laid
// out as for Wires.shift_rows.
pub fn batch(pin_count: Size, count: Size, edit rows: [Line]) {
  Wires.shift_rows(protocol.data_frame(pin_count * cells_per_pin), count, edit rows)
}

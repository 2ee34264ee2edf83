// Bit-bangs whole scans over the test wires. Each begins and ends with the chips idle.
import ./bits { Bits, word_size }
import ./boards { Board }
import ./cells { Cells, Line, blank, cells_per_line, line_of, words_per_line }
import ./nets { PinId }
import ./protocol { Instruction, Wires, cells_per_pin, enable_cell, level_cells }

// Five high cycles of TMS reset the chips from any state, and a low one leaves them idle. A reset
// turns every driver off.
pub fn reset() { _ = Wires.clock(0b0_11111, 0, 6) }

// Shifts `input` through the selected registers, and returns what came out. The registers capture
// before the shift, so that's the response to the previous scan's pattern.
pub fn data(input: Bits) -> Bits { run(1, input) }

pub fn instructions(input: Bits) -> Bits { run(2, input) }

// Gives every chip the same instruction.
pub fn load(board: Board, instruction: Instruction) {
  var opcodes = Bits.new()
  for chip in board.chips {
    opcodes.push(instruction.opcode(chip.part.instruction_size), chip.part.instruction_size)
  }

  _ = instructions(opcodes)
}

// TMS is high for `select_cycles` to choose a register, and low for two to capture it. It's high
// for the last bit of the shift and once more to update, and then low to go idle. Those cycles
// share words with the data, so that only a scan's last word is short.
fn run(select_cycles: Int, input: Bits) -> Bits {
  require input.size > 0

  start = select_cycles + 2
  end = start + input.size
  var tms = Bits.zeros(end + 2), tdi = Bits.zeros(start), tdo = Bits.new()
  for cycle in 0..select_cycles { tms.set(cycle) }
  tms.set(end - 1)
  tms.set(end)
  tdi.append(input)
  tdi.push(0, 2)

  for index, word in tdi.words {
    cycles = min(tdi.size - index * word_size, word_size)
    tdo.push(Wires.clock(tms.words[index], word, cycles), cycles)
  }

  tdo.slice(start, input.size)
}

// A block of TDI and one of TDO fit in the processor's nearest cache, with room to spare.
const block_size = 64
const blank_block: [Line; block_size] = [blank; block_size]

// Shifts in a pattern for `pin_count` pins, in which only the enable cell of `enabled` is set. What
// comes out is passed to `receive` a block at a time, with the number of the block's first line.
inline fn stream(pin_count: Size, enabled: PinId?, receive: fn(Size, [Line])) {
  require pin_count > 0

  var marked = blank, marked_index = -1
  if enabled is some(pin) {
    cell = enable_cell(pin)
    marked_index = cell / cells_per_line
    marked[cell / 64 % words_per_line] = u64(1) << (cell % 64)
  }

  frame = protocol.data_frame(pin_count * cells_per_pin)
  _ = Wires.clock(frame.before.tms, 0, frame.before.cycles)
  last_index = cells.lines_for(pin_count) - 1
  var tdo = blank_block, index = 0
  while index < last_index {
    end = if index < marked_index { marked_index } else { last_index }
    count = if index == marked_index { 1 } else { min(end - index, block_size) }
    if index == marked_index {
      Wires.shift([marked], edit tdo[..1])
    } else {
      Wires.shift(blank_block[..count], edit tdo[..count])
    }

    receive(index, tdo[..count])
    index += count
  }

  last_size = frame.size - last_index * cells_per_line
  tdi = if marked_index == last_index { marked } else { blank }
  last = protocol.shift_last_line(tdi, last_size, (tms, word, n) => Wires.clock(tms, word, n))
  receive(last_index, [last])
  _ = Wires.clock(frame.after.tms, 0, frame.after.cycles)
}

// Sends a pattern that enables at most one pin's driver, and returns the reading that comes out.
pub fn pins(pin_count: Size, enabled: PinId?) -> Cells {
  var reading = Cells { lines: [] }
  reading.lines.reserve_exact(cells.lines_for(pin_count))
  stream(pin_count, enabled, (_, lines) => reading.lines.extend(lines))
  reading
}

// The same, but only lists the pins whose levels aren't as they are in `resting`.
pub fn changed_pins(pin_count: Size, enabled: PinId?, resting: Cells, edit changed: List<PinId>) {
  changed.clear()
  stream(pin_count, enabled, (first, lines) => {
    add_changes(first, lines, resting.lines[first..first + lines.size], edit changed)
  })
}

simd fn add_changes(first: Size, lines: [Line], resting: [Line], edit changed: List<PinId>) {
  require resting.size == lines.size

  // Nearly every line is unchanged, so they're tested several at a time.
  for start in 0..lines.size by 8 {
    if start + 8 <= lines.size {
      (group, at_rest) = (lines[start..start + 8], resting[start..start + 8])
      var all = blank
      for index in 0..8 {
        for k in 0..words_per_line { all[k] |= group[index][k] ^ at_rest[index][k] }
      }

      if cells.is_blank(all) { continue }
    }

    for index in start..min(start + 8, lines.size) {
      (line, rest) = (lines[index], resting[index])
      cells.each_pin(
        first + index,
        line_of(k => (line[k] ^ rest[k]) & level_cells),
        pin => changed.push(pin),
      )
    }
  }
}

// Sends each of `count` patterns, and replaces it with the reading for the one before. They're laid
// out as for Wires.shift_rows.
pub fn batch(pin_count: Size, count: Size, edit rows: [Line]) {
  Wires.shift_rows(protocol.data_frame(pin_count * cells_per_pin), count, edit rows)
}

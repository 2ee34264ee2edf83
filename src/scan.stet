// Bit-bangs whole scans over the test wires. Each begins and ends with the chips idle.
import ./bits { Bits, word_size }
import ./boards { Board, Chip }
import ./cells { Cells, Line, blank, cells_per_line, line_of, words_per_line }
import ./nets { PinId }
import ./protocol { Difference, Instruction, Scan, Wires, cells_per_pin, enable_cell, level_cells }
import ./sparse { Pattern }

// How many cycles a function has clocked so far.
spec fn clocked() -> Int {
  Wires.clock.calls.sum(call => call.args.cycles)
    + cells_per_line * Wires.compare.calls.sum(call => call.args.expected.size)
}

// Five high cycles of TMS reset the chips from any state, and a low one leaves them idle. A reset
// turns every driver off.
pub fn reset() {
  claim clocked() == 6
  claim before Wires.clock(tms, _, cycles) {
    every n in 0..cycles { has_bit(tms, n) == (clocked() + n < 5) }
  }

  _ = Wires.clock(0b0_11111, 0, 6)
}

// Shifts `input` through the selected registers, and returns what came out. The registers capture
// before the shift, so that's the response to the previous scan's pattern.
pub fn data(input: Bits) -> Bits {
  claim before run(select_cycles, shifted) { select_cycles == 1 and shifted == input }

  run(1, input)
}

pub fn instructions(input: Bits) -> Bits {
  claim before run(select_cycles, shifted) { select_cycles == 2 and shifted == input }

  run(2, input)
}

// Where a chip's instruction register starts in the chain's.
pub spec fn instruction_start(chips: [Chip], place: Int) -> Int {
  require 0 <= place <= chips.size

  chips[..place].sum(chip => chip.part.instruction_size)
}

pub spec fn are_opcodes(input: Bits, chips: [Chip], instruction: Instruction) -> Bool {
  input.size == instruction_start(chips, chips.size) and every place, chip in chips {
    every n in 0..chip.part.instruction_size {
      input.has(instruction_start(chips, place) + n)
        == has_bit(instruction.opcode(chip.part.instruction_size), n)
    }
  }
}

// Gives every chip the same instruction.
pub fn load(board: Board, instruction: Instruction) {
  claim run.calls.size == 1
  claim before run(select_cycles, input) {
    select_cycles == 2 and are_opcodes(input, board.chips, instruction)
  }

  _ = instructions(opcodes(board.chips, instruction))
}

fn opcodes(chips: [Chip], instruction: Instruction) -> Bits {
  claim are_opcodes(result, chips, instruction)

  var all = Bits.new()
  for count, chip in chips {
    invariant all.size == instruction_start(chips, count)
    invariant every place in 0..count {
      size = chips[place].part.instruction_size
      instruction_start(chips, place) + size <= all.size and every n in 0..size {
        all.has(instruction_start(chips, place) + n) == has_bit(instruction.opcode(size), n)
      }
    }

    all.push(instruction.opcode(chip.part.instruction_size), chip.part.instruction_size)
  }

  all
}

// The cycles that select and update a register share words with the data, so that only a scan's
// last word is short.
fn run(select_cycles: Int, input: Bits) -> Bits {
  require input.size > 0, 1 <= select_cycles <= 2

  // The wires carry one whole scan of the input, and nothing else.
  spec scan = Scan { select_cycles, size: input.size }
  claim clocked() == scan.cycles()
  claim before Wires.clock(tms, tdi, cycles) {
    every n in 0..cycles {
      has_bit(tms, n) == scan.tms_at(clocked() + n)
        and has_bit(tdi, n) == input.has(clocked() + n - scan.first_shift())
    }
  }

  start = select_cycles + 2
  end = start + input.size
  var tms = Bits.zeros(end + 2), tdi = Bits.zeros(start), tdo = Bits.new()
  for cycle in 0..select_cycles { tms.set(cycle) }
  tms.set(end - 1)
  tms.set(end)
  tdi.append(input)
  tdi.push(0, 2)
  prove every cycle in 0..scan.cycles() {
    tms.has(cycle) == scan.tms_at(cycle) and tdi.has(cycle) == input.has(cycle - start)
  }

  for index in 0..tdi.words.size {
    invariant clocked() == min(index * word_size, scan.cycles())

    cycles = min(tdi.size - index * word_size, word_size)
    tdo.push(Wires.clock(tms.word(index), tdi.word(index), cycles), cycles)
  }

  tdo.slice(start, input.size)
}

// The levels that TMS and TDI should have in one cycle of a pattern's scan.
spec fn is_cycle_of(pin_count: Int, pattern: Pattern, cycle: Int, tms: Bool, tdi: Bool) -> Bool {
  scan = protocol.data_scan(2 * pin_count)
  cell = cycle - scan.first_shift()
  0 <= cycle < scan.cycles()
    and tms == scan.tms_at(cycle)
    and tdi == (0 <= cell < scan.size and pattern.has(cell))
}

// Shifts in a pattern for `pin_count` pins. Any line that comes out unlike `expected`'s is passed
// to `receive`, as its number and the cells that differ. `scratch` is only kept for its memory.
inline fn stream(
  pin_count: Size,
  pattern: Pattern,
  expected: [Line],
  edit scratch: List<Difference>,
  receive: fn(Size, Line),
) {
  require pin_count > 0, expected.size == cells.lines_for(pin_count)

  // The wires carry one whole scan of that pattern, and nothing else.
  claim before Wires.clock(tms, tdi, cycles) {
    every n in 0..cycles {
      is_cycle_of(pin_count, pattern, clocked() + n, has_bit(tms, n), has_bit(tdi, n))
    }
  }

  claim before Wires.compare(tdi, lines, _) {
    every n in 0..lines.size * cells_per_line {
      is_cycle_of(pin_count, pattern, clocked() + n, false, tdi.has(n))
    }
  }

  claim clocked() == protocol.data_scan(2 * pin_count).cycles()
  claim never uses Wires except [Wires.clock, Wires.compare]

  frame = protocol.data_frame(pin_count * cells_per_pin)
  last = expected.size - 1

  _ = Wires.clock(frame.before.tms, 0, frame.before.cycles)
  Wires.compare(pattern, expected[..last], edit scratch)
  for difference in scratch { receive(difference.index, difference.cells) }

  // TMS is high for the last cell, which ends the shift.
  (first_word, last_word) = (last * words_per_line, (frame.size - 1) / word_size)
  var tdo = blank
  for index in first_word..last_word {
    invariant clocked() == 3 + index * word_size

    tdo[index - first_word] = Wires.clock(0, pattern.word(index), word_size)
  }

  cycles = frame.size - last_word * word_size
  tdo[last_word - first_word] = Wires.clock(bits.only(cycles - 1), pattern.word(last_word), cycles)
  receive(last, line_of(k => tdo[k] ^ expected[last][k]))
  _ = Wires.clock(frame.after.tms, 0, frame.after.cycles)
}

// Sends a pattern, and returns the reading that comes out.
pub fn pins(pin_count: Size, pattern: Pattern) -> Cells {
  claim stream.calls.size == 1
  claim before stream(count, sent, _, _, _) { count == pin_count and sent == pattern }

  zeros = Cells.zeros(pin_count)
  var reading = Cells.zeros(pin_count), scratch = List<Difference>()
  scratch.reserve_exact(zeros.lines.size)
  stream(
    pin_count,
    pattern,
    zeros.lines,
    edit scratch,
    (index, line) => reading.lines[index] = line,
  )
  reading
}

// The pins whose levels in a reading weren't as they are at rest. A reading answers the pattern
// before the one that fetched it, so this tracks both for claims.
pub type Changes {
  pub readonly pins: List<PinId> = [],
  pub readonly answered: ProofOnly<PinId?> = proof_only(none),
  pub readonly sent: ProofOnly<PinId?> = proof_only(none),
  scratch: List<Difference> = [],
}

pub fn Changes.new() -> Changes { Changes {} }

// Sends the pattern `idle`, with the enable cell of `enabled` set too.
pub fn changed_pins(
  pin_count: Size,
  idle: Pattern,
  enabled: PinId?,
  resting: Cells,
  edit changes: Changes,
) {
  proved require if enabled is some(pin) { pin < pin_count }
  claim stream.calls.size == 1
  claim before stream(count, sent, _, _, _) { count == pin_count and sent.is_probe(idle, enabled) }

  claim changes.answered == old changes.sent and changes.sent == enabled

  var pattern = copy idle
  if enabled is some(pin) { pattern.set(enable_cell(pin)) }

  var changed = changes.pins.take()
  changed.clear()
  stream(pin_count, pattern, resting.lines, edit changes.scratch, (index, line) => {
    cells.each_pin(index, line_of(k => line[k] & level_cells), pin => changed.push(pin))
  })

  changes.pins = changed
  changes.answered = proof_only(changes.sent)
  changes.sent = proof_only(enabled)
}

// Sends each of `count` patterns, and replaces it with the reading for the one before. They're laid
// out as for Wires.shift_rows.
//
// For claims to name, it returns the patterns.
pub fn batch(pin_count: Size, count: Size, edit rows: [Line]) -> ProofOnly<List<Line>> {
  claim result == old rows
  claim before Wires.shift_rows(_, row_count, sent) { row_count == count and sent == old rows }
  claim last Wires.shift_rows(_, _, readings) returned _ and readings == rows

  spec sent = rows
  Wires.shift_rows(protocol.data_frame(pin_count * cells_per_pin), count, edit rows)
  proof_only(sent)
}

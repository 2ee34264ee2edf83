// Bit-bangs whole scans over the test wires. Each begins and ends with the chips idle.
import ./bits { Bits, word_size }
import ./boards { Board }
import ./protocol { Instruction, Wires }

// Five high cycles of TMS reset the chips from any state, and a low one leaves them idle. A reset
// turns every driver off.
pub fn reset() { _ = Wires.clock(0b0_11111, 0, 6) }

// Shifts `input` through the selected registers, and returns what came out. The registers capture
// before the shift, so that's the response to the previous scan's pattern.
pub fn data(input: Bits) -> Bits { run(1, input) }

pub fn instructions(input: Bits) -> Bits { run(2, input) }

// Gives every chip the same instruction.
pub fn load(board: Board, instruction: Instruction) {
  var opcodes = Bits.new()
  for chip in board.chips {
    opcodes.push(instruction.opcode(chip.part.instruction_size), chip.part.instruction_size)
  }

  _ = instructions(opcodes)
}

// TMS is high for `select_cycles` to choose a register, and low for two to capture it. It's high
// for the last bit of the shift and once more to update, and then low to go idle. Those cycles
// share words with the data, so that only a scan's last word is short.
fn run(select_cycles: Int, input: Bits) -> Bits {
  require input.size > 0

  start = select_cycles + 2
  end = start + input.size
  var tms = Bits.zeros(end + 2), tdi = Bits.zeros(start), tdo = Bits.new()
  for cycle in 0..select_cycles { tms.set(cycle) }
  tms.set(end - 1)
  tms.set(end)
  tdi.append(input)
  tdi.push(0, 2)

  for index, word in tdi.words {
    cycles = min(tdi.size - index * word_size, word_size)
    tdo.push(Wires.clock(tms.words[index], word, cycles), cycles)
  }

  tdo.slice(start, input.size)
}

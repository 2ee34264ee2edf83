// A unit's chips, as they answer on the four test wires.
//
// The chips share TMS and TCK, so they're always in the same state. While they shift, their
// registers act as one queue, which moves a word at a time.
import /src/bits { Bits, Width }
import /src/boards { Board }
import /src/parts { IdCode, InstructionSize }
import /src/protocol { Instruction, Wires }
import /src/units { Unit }
import ./circuit { Circuit, Word, bits_of, words_of }
import ./controller { State }

type Chip {
  id: IdCode,
  instruction_size: InstructionSize,
  first_cell: Size,
  cell_count: Size,
  instruction: Instruction = :identify,
}

pub type Chain {
  chips: List<Chip>,  // from TDO up to the first one that's missing
  is_broken: Bool,
  circuit: Circuit,
  cell_count: Size,
  latched: List<Word>,  // the last pattern that each pin register was given
  state: State = :reset,
  queue: Bits = Bits.new(),  // all that was captured, and all that has been shifted in since
  shifted_out: Size = 0,
}

pub fn Chain.new(board: Board, unit: Unit) -> Chain {
  var chips = List<Chip>(), cell_count = 0
  for fitted in unit.fitted {
    part = fitted else break
    chips.push(Chip {
      id: part.id,
      instruction_size: part.instruction_size,
      first_cell: cell_count,
      cell_count: part.pins.size() * protocol.cells_per_pin,
    })

    cell_count += part.pins.size() * protocol.cells_per_pin
  }

  Chain {
    is_broken: chips.size < unit.fitted.size,
    chips,
    circuit: Circuit.new(board, unit),
    cell_count,

    // The latches power up in the worst state, with every driver enabled.
    latched: words_of(Bits.filled_by(cell_count, _ => u64.max_value())),
  }
}

pub Chain is Wires {
  fn clock(edit self, tms: u64, tdi: u64, cycles: Width) -> u64 {
    if not @circuit.has_power { return 0 }

    // Behind a missing chip, the next one's TDI floats high.
    input = if @is_broken { u64.max_value() } else { tdi }
    var tdo: u64 = 0, done = 0
    while done < cycles {
      var run = 1
      if @state is :shift_data | :shift_instruction {
        // Shifting goes on up to and including the first cycle in which TMS is high.
        run = min((tms >> done).trailing_zeros() + 1, cycles - done)
        tdo |= @shift(input >> done, run) << done
      }

      done += run
      @step((tms >> (done - 1)) & 1 == 1)
    }

    tdo
  }
}

fn Chain.shift(edit self, input: u64, count: Width) -> u64 {
  @queue.push(input, count)
  @shifted_out += count
  @queue.field(@shifted_out - count, count)
}

fn Chain.step(edit self, is_tms_high: Bool) {
  @state = if is_tms_high { @state.if_high } else { @state.if_low }
  match @state {
    :capture_data => @capture_data()
    :capture_instruction => @capture_instructions()
    :update_data => @update_data()
    :update_instruction => @update_instructions()
    :reset => {
      for edit chip in @chips { chip.instruction = :identify }
      @drive_pins()
    }
    else => {}
  }
}

fn Chain.empty_queue(edit self) {
  @queue = Bits.new()
  @shifted_out = 0
}

fn Chain.capture_instructions(edit self) {
  @empty_queue()
  for chip in @chips { @queue.push(1, chip.instruction_size) }
}

fn Chain.update_instructions(edit self) {
  var at = @shifted_out
  for edit chip in @chips {
    size = chip.instruction_size
    opcode = @queue.field(at, size)
    chip.instruction = Instruction.all.first_where(it => it.opcode(size) == opcode) else :bypass
    at += size
  }

  @drive_pins()
}

fn Chain.capture_data(edit self) {
  @empty_queue()
  levels = @circuit.levels.to_bits(@cell_count)
  for chip in @chips {
    match chip.instruction {
      :drive | :preload => @queue.push_range(levels, chip.first_cell, chip.cell_count)
      :identify => @queue.push(chip.id, parts.id_size)
      :bypass => @queue.push(0, 1)
    }
  }
}

fn Chain.update_data(edit self) {
  before = bits_of(@latched, @cell_count)
  var latched = Bits.new(), at = @shifted_out
  for chip in @chips {
    if chip.instruction is :drive | :preload {
      latched.push_range(@queue, at, chip.cell_count)
    } else {
      latched.push_range(before, chip.first_cell, chip.cell_count)
    }

    at += match chip.instruction {
      :drive | :preload => chip.cell_count
      :identify => parts.id_size
      :bypass => 1
    }
  }

  @latched = words_of(latched)
  @drive_pins()
}

fn Chain.drive_pins(edit self) {
  driving = @chips.count(chip => chip.instruction == :drive)
  if driving == 0 { return @circuit.drive([]) }
  if driving == @chips.size { return @circuit.drive(@latched) }

  latched = bits_of(@latched, @cell_count)
  var driven = Bits.new()
  for chip in @chips {
    if chip.instruction == :drive {
      driven.push_range(latched, chip.first_cell, chip.cell_count)
    } else {
      driven.append(Bits.zeros(chip.cell_count))
    }
  }

  @circuit.drive(words_of(driven))
}

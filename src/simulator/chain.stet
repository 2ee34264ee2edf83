// A unit's chips, as they answer on the four test wires.
//
// The chips share TMS and TCK, so they're always in the same state. While they shift, their
// registers act as one queue, which moves a word or many lines at a time.
import cpu/simd512
import /src/bits { Bits, Width }
import /src/boards { Board }
import /src/cells { Line, cells_per_line, words_per_line }
import /src/parts { IdCode, InstructionSize }
import /src/protocol { Difference, Frame, Instruction, Wires }
import /src/sparse { Pattern, Word }
import /src/units { Unit }
import ./circuit { Circuit, bits_of, words_of }
import ./controller { State }

type Chip {
  id: IdCode,
  instruction_size: InstructionSize,
  first_cell: Size,
  cell_count: Size,
  instruction: Instruction = :identify,
}

pub type Chain {
  chips: List<Chip>,  // from TDO up to the first one that's missing
  is_broken: Bool,
  circuit: Circuit,
  cell_count: Size,
  latched: List<Word>,  // the last pattern that each pin register was given
  state: State = :reset,
  driving_count: Size = 0,     // of the chips whose instruction is :drive
  selects_pins: Bool = false,  // whether every chip's instruction selects its pin register

  // All that was captured, and all that has been shifted in since. While `is_direct`, that isn't
  // copied to `queue`: it's the circuit's levels, followed by a pattern with the words in
  // `received`.
  queue: Bits = Bits.new(),
  is_direct: Bool = false,
  received: List<Word> = [],
  shifted_out: Size = 0,
}

pub fn Chain.new(board: Board, unit: Unit) -> Chain {
  var chips = List<Chip>(), cell_count = 0
  for fitted in unit.fitted {
    part = fitted else break
    chips.push(Chip {
      id: part.id,
      instruction_size: part.instruction_size,
      first_cell: cell_count,
      cell_count: part.pins.size() * protocol.cells_per_pin,
    })

    cell_count += part.pins.size() * protocol.cells_per_pin
  }

  Chain {
    is_broken: chips.size < unit.fitted.size,
    chips,
    circuit: Circuit.new(board, unit),
    cell_count,

    // The latches power up in the worst state, with every driver enabled.
    latched: words_of(Bits.filled_by(cell_count, _ => u64.max_value())),
  }
}

pub Chain is Wires {
  fn clock(edit self, tms: u64, tdi: u64, cycles: Width) -> u64 { @clock_word(tms, tdi, cycles) }

  fn compare(edit self, tdi: Pattern, expected: [Line], edit differences: List<Difference>) {
    end = expected.size * cells_per_line
    is_in_step = @is_direct and @shifted_out == 0 and end <= @cell_count
    if is_in_step and @state == :shift_data and not @is_broken {
      compare_lines(@circuit.levels.lines[..expected.size], expected, edit differences)
      @received.extend(tdi.words[..tdi.words.partition_point(word => word.index < end / 64)])
      @shifted_out = end
    } else {
      protocol.compare_by_words(
        tdi,
        expected,
        edit differences,
        (tms, word, n) => @clock_word(tms, word, n),
      )
    }
  }

  fn shift_rows(edit self, frame: Frame, count: Size, edit rows: [Line]) {
    if not @exchange_rows(frame, count, edit rows) {
      protocol.shift_rows_by_words(
        frame,
        count,
        edit rows,
        (tms, word, n) => @clock_word(tms, word, n),
      )
    }
  }
}

// If each scan is just as long as the pin registers, its row replaces the last as what's driven.
// Otherwise, this returns false and does nothing.
fn Chain.exchange_rows(edit self, frame: Frame, count: Size, edit rows: [Line]) -> Bool {
  is_driving = @driving_count == @chips.size and not @is_broken
  if not is_driving or @state != :idle or frame != protocol.data_frame(@cell_count) { return false }

  var last_row = List<Word>()
  for index in 0..rows.size / count {
    add_words(index, rows[(index + 1) * count - 1], edit last_row)
  }

  if not @circuit.answer_rows(count, edit rows) { return false }

  // Any cells beyond the frame weren't sent.
  @latched = if last_row.is_empty() { [] } else { words_of(bits_of(last_row, @cell_count)) }
  @drive_pins()
  true
}

inline fn add_words(index: Size, line: Line, edit words: List<Word>) {
  if cells.is_blank(line) { return }
  for k, word in line {
    if word != 0 {
      words.push(Word { index: index * words_per_line + k, cells: word })
    }
  }
}

// Nearly every line is as expected, so this many are tested at a time.
const group_size = 8

simd fn compare_lines(tdo: [Line], expected: [Line], edit differences: List<Difference>) {
  require tdo.size == expected.size

  simd512.enable()
  differences.clear()
  for start in 0..tdo.size by group_size {
    if start + group_size <= tdo.size {
      (group, wanted) = (tdo[start..start + group_size], expected[start..start + group_size])
      var all = cells.blank
      for index in 0..group_size {
        for k in 0..words_per_line { all[k] |= group[index][k] ^ wanted[index][k] }
      }

      if cells.is_blank(all) { continue }
    }

    for index in start..min(start + group_size, tdo.size) {
      (line, wanted) = (tdo[index], expected[index])
      changed = cells.line_of(k => line[k] ^ wanted[k])
      if not cells.is_blank(changed) { differences.push(Difference { index, cells: changed }) }
    }
  }
}

fn Chain.clock_word(edit self, tms: u64, tdi: u64, cycles: Width) -> u64 {
  if not @circuit.has_power { return 0 }

  // Behind a missing chip, the next one's TDI floats high.
  input = if @is_broken { u64.max_value() } else { tdi }
  var tdo: u64 = 0, done = 0
  while done < cycles {
    var run = 1
    if @state is :shift_data | :shift_instruction {
      // Shifting goes on up to and including the first cycle in which TMS is high.
      run = min((tms >> done).trailing_zeros() + 1, cycles - done)
      tdo |= @shift_word(input >> done, run) << done
    }

    done += run
    @step((tms >> (done - 1)) & 1 == 1)
  }

  tdo
}

fn Chain.shift_word(edit self, input: u64, count: Width) -> u64 {
  at = @shifted_out
  if @is_direct and (at % 64 != 0 or at + count > @cell_count) { @fill_queue() }
  @shifted_out += count
  if not @is_direct {
    @queue.push(input, count)
    return @queue.field(at, count)
  }

  mask = bits.low_mask(count)
  if input & mask != 0 { @received.push(Word { index: at / 64, cells: input & mask }) }
  @circuit.levels.word(at / 64) & mask
}

fn Chain.fill_queue(edit self) {
  @queue = @circuit.levels.to_bits(@cell_count)
  @queue.append(bits_of(@received, @shifted_out))
  @is_direct = false
}

fn Chain.step(edit self, is_tms_high: Bool) {
  @state = if is_tms_high { @state.if_high } else { @state.if_low }
  match @state {
    :capture_data => @capture_data()
    :capture_instruction => @capture_instructions()
    :update_data => @update_data()
    :update_instruction => @update_instructions()
    :reset => {
      for edit chip in @chips { chip.instruction = :identify }
      @follow_instructions()
    }
    else => {}
  }
}

fn Chain.empty_queue(edit self) {
  @queue = Bits.new()
  @is_direct = false
  @received.clear()
  @shifted_out = 0
}

fn Chain.capture_instructions(edit self) {
  @empty_queue()
  for chip in @chips { @queue.push(1, chip.instruction_size) }
}

fn Chain.update_instructions(edit self) {
  var at = @shifted_out
  for edit chip in @chips {
    size = chip.instruction_size
    opcode = @queue.field(at, size)
    chip.instruction = Instruction.all.first_where(it => it.opcode(size) == opcode) else :bypass
    at += size
  }

  @follow_instructions()
}

fn Chain.follow_instructions(edit self) {
  @driving_count = @chips.count(chip => chip.instruction == :drive)
  @selects_pins = @chips.all(chip => chip.instruction is :drive | :preload)
  @drive_pins()
}

fn Chain.capture_data(edit self) {
  @empty_queue()
  @is_direct = @selects_pins
  if @is_direct { return }

  levels = @circuit.levels.to_bits(@cell_count)
  for chip in @chips {
    match chip.instruction {
      :drive | :preload => @queue.push_range(levels, chip.first_cell, chip.cell_count)
      :identify => @queue.push(chip.id, parts.id_size)
      :bypass => @queue.push(0, 1)
    }
  }
}

fn Chain.update_data(edit self) {
  if @is_direct and @shifted_out == @cell_count {
    swap(edit @latched, edit @received)
  } else {
    if @is_direct { @fill_queue() }
    @latch_queue()
  }

  @drive_pins()
}

fn Chain.latch_queue(edit self) {
  before = bits_of(@latched, @cell_count)
  var latched = Bits.new(), at = @shifted_out
  for chip in @chips {
    if chip.instruction is :drive | :preload {
      latched.push_range(@queue, at, chip.cell_count)
    } else {
      latched.push_range(before, chip.first_cell, chip.cell_count)
    }

    at += match chip.instruction {
      :drive | :preload => chip.cell_count
      :identify => parts.id_size
      :bypass => 1
    }
  }

  @latched = words_of(latched)
}

fn Chain.drive_pins(edit self) {
  if @driving_count == 0 { return @circuit.release() }
  if @driving_count == @chips.size { return @circuit.drive(@latched) }

  latched = bits_of(@latched, @cell_count)
  var driven = Bits.new()
  for chip in @chips {
    if chip.instruction == :drive {
      driven.push_range(latched, chip.first_cell, chip.cell_count)
    } else {
      driven.append(Bits.zeros(chip.cell_count))
    }
  }

  @circuit.drive(words_of(driven))
}

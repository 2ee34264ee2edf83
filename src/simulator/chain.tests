import random { Rng }
import sim
import tasks
import /src/fixtures
import /src/patterns { idle_pattern }
import /src/samples

// Every pin is spare, so no pattern can do harm, and a pin reads only its own driver.
fn spare_chain(pin_counts: [Int]) -> Chain {
  var text = ""
  for index, count in pin_counts {
    pins = List.filled_by(count, pin => "P{pin}").join(" ")
    text.add("part p{index} 0x{index}a1 {index + 2}\nio {pins}\nchip U{index} p{index}\n")
  }

  board = fixtures.unwired_board(text)
  Chain.new(board, units.flawless(board))
}

// A plain model of one chip, with a register of its own that moves a bit at a time.
type PlainChip {
  id: Int,
  instruction_size: Int,
  latched: List<Bool>,
  opcode: Int = 2,
  register: List<Bool> = [],
  state: State = :reset,
}

fn binary(n: Int, size: Int) -> List<Bool> { List.filled_by(size, at => (n >> at) % 2 == 1) }

fn PlainChip.captured_cell(self, cell: Int) -> Bool {
  if cell % 2 == 1 { return cell == 1 }
  if @opcode == 0 and @latched[cell + 1] { @latched[cell] } else { true }
}

fn PlainChip.cycle(edit self, tms: Bool, tdi: Bool) -> Bool {
  var tdo = false
  match @state {
    :capture_instruction => @register = binary(1, @instruction_size)
    :capture_data => @register = match @opcode {
      0 | 1 => List.filled_by(@latched.size, cell => @captured_cell(cell))
      2 => binary(@id, 32)
      else => binary(0, 1)
    }
    :shift_data | :shift_instruction => {
      tdo = @register.remove(0)
      @register.push(tdi)
    }
    else => {}
  }

  @state = if tms { @state.if_high } else { @state.if_low }
  if @state == :reset { @opcode = 2 }
  if @state == :update_data and @opcode <= 1 { @latched = @register }
  if @state == :update_instruction {
    @opcode = 0
    for at, is_set in @register { @opcode += Int(is_set) << at }
  }

  tdo
}

test "words of any clocks agree with plain chips that shift a bit at a time" (seed: u64) {
  pin_counts = [3, 37, 1]
  var chain = spare_chain(pin_counts), rng = random.new(seed)
  var plain = List.filled_by(3, index => PlainChip {
    id: index * 256 + 0xa1,
    instruction_size: index + 2,
    latched: List.filled(2 * pin_counts[index], true),
  })

  for _ in 0..100 {
    // Thinning a word out gives long shifts on TMS, and the low opcodes on TDI.
    var tms = rng.next(), tdi = rng.next()
    for _ in 0..rng.below(7) { tms &= rng.next() }
    for _ in 0..rng.below(3) { tdi &= rng.next() }

    cycles = rng.between(1, 64)
    var expected: u64 = 0
    for at in 0..cycles {
      var bit = (tdi >> at) % 2 == 1
      for index in reverse 0..plain.size { bit = plain[index].cycle((tms >> at) % 2 == 1, bit) }
      expected |= u64(Int(bit)) << at
    }

    with Wires = edit chain { expect Wires.clock(tms, tdi, cycles) == expected }
  }
}

// Takes the chain from idle, through a scan of `size` bits of `tdi`, and back.
fn scan_one_word(edit chain: Chain, lead: u64, lead_size: Width, tdi: u64, size: Width) {
  _ = chain.clock_word(lead, 0, lead_size)
  _ = chain.clock_word(u64(1) << (size - 1), tdi, size)
  _ = chain.clock_word(0b01, 0, 2)
}

test "comparing many lines is the same as clocking each of their words" (seed: u64) {
  var chain = spare_chain([700, 324]), rng = random.new(seed)
  _ = chain.clock_word(0, 0, 1)
  scan_one_word(edit chain, 0b0011, 4, u64([0, 0, 0b001_00, 0b000_11][rng.below(4)]), 5)

  // This one is made to copy its queue out, so that it never takes a short cut.
  var plain = copy chain
  for _ in 0..4 {
    lead = [3, 3, 3, 4, 64][rng.below(5)]
    expect chain.clock_word(0b001, 0, lead) == plain.clock_word(0b001, 0, lead)
    if plain.is_direct { plain.fill_queue() }

    expected = List.filled_by([3, 3, 2, 5][rng.below(4)], index => {
      if index < 4 and rng.chance(0.7) {
        chain.circuit.levels.lines[index]
      } else {
        cells.line_of(_ => rng.next())
      }
    })

    var tdi = Pattern.new()
    for _ in 0..rng.below(20) { tdi.set(rng.below(6 * cells_per_line)) }

    var found = List<Difference>(), by_words = List<Difference>()
    with Wires = edit chain { Wires.compare(tdi, expected, edit found) }
    protocol.compare_by_words(
      tdi,
      expected,
      edit by_words,
      (tms, word, n) => plain.clock_word(tms, word, n),
    )
    expect found == by_words

    last = cells.line_of(_ => rng.next())
    expect protocol.shift_last_line(last, 512, (tms, word, n) => chain.clock_word(tms, word, n))
      == protocol.shift_last_line(last, 512, (tms, word, n) => plain.clock_word(tms, word, n))
    expect chain.clock_word(0b01, 0, 2) == plain.clock_word(0b01, 0, 2)
    expect chain.latched == plain.latched and chain.circuit.levels == plain.circuit.levels
  }
}

// A chain whose chips have their pins, and drive only the holders.
fn driving_chain(board: Board, unit: Unit) -> Chain {
  var chain = Chain.new(board, unit)
  chain.latched = idle_pattern(board.wiring).words
  _ = chain.clock_word(0, 0, 1)
  for edit chip in chain.chips { chip.instruction = :drive }
  chain.follow_instructions()
  chain
}

// Each row enables at most one pin on a net. It's the same pin in every row, unless `may_vary`.
fn random_rows(edit rng: Rng, board: Board, count: Size, may_vary: Bool) -> List<Line> {
  var rows = List.filled(count * cells.lines_for(board.wiring.pin_count()), cells.blank)
  for edit line in rows { line = cells.line_of(_ => rng.next() & protocol.level_cells) }
  share = [0.0, 0.01, 0.8][rng.below(3)]
  for net in 2..board.wiring.net_count() {
    pins = board.wiring.pins_on(net)
    if pins.is_empty() or board.wiring.holds.has(net) or not rng.chance(share) { continue }
    var pin = Int(pins[rng.below(pins.size)])
    for row in 0..count {
      if may_vary { pin = pins[rng.below(pins.size)] }
      rows[pin / 256 * count + row][pin / 32 % 8] |= (rng.next() % 2) << (2 * (pin % 32) + 1)
    }
  }

  idle_pattern(board.wiring).add_to_rows(count, edit rows)
  rows
}

test "a batch of rows is the same as clocking each of their words" (seed: u64) {
  var rng = random.new(seed)
  sample = samples.sample(edit rng, 200)
  board = boards.parse(sample.board)
  unit = units.parse(board, sample.unit)
  if Chain.new(board, unit).cell_count != 2 * board.wiring.pin_count() { return }

  var chain = driving_chain(board, unit), plain = copy chain
  frame = protocol.data_frame(chain.cell_count)
  for _ in 0..3 {
    count = [1, 2, 3, 9, 32, 33][rng.below(6)]
    may_vary = rng.chance(0.2)
    var rows = random_rows(edit rng, board, count, may_vary), expected = copy rows
    with Wires = edit chain { Wires.shift_rows(frame, count, edit rows) }
    protocol.shift_rows_by_words(
      frame,
      count,
      edit expected,
      (tms, word, n) => plain.clock_word(tms, word, n),
    )
    expect rows == expected
    expect chain.latched == plain.latched and chain.circuit.levels == plain.circuit.levels
  }
}

fn send_in_batch(patterns: [u64], holds: Str = "") {
  board = fixtures.board("part p 0x1 2\nio A B C\nchip U p\nnet X U.A U.B\nground U.C\n{holds}")
  var rows = patterns.map(word => cells.line_of(k => if k == 0 { word } else { 0 }))
  with Wires = driving_chain(board, units.flawless(board)) {
    Wires.shift_rows(protocol.data_frame(6), patterns.size, edit rows)
  }
}

test "an unsafe pattern stops the simulation, wherever it is in a batch" {
  send_in_batch([0b00_00_10, 0b00_10_00, 0])
  var patterns = [u64(0); 3]
  patterns[each(0..3)] = each(0b00_11_11, 0b10_00_00)
  sim.allow_panics(1)
  expect tasks.isolated(() => send_in_batch(patterns)) fails tasks.StopReport { .. }
}

test "so does one that disturbs a held net" {
  var patterns = [u64(0b00_00_10); 3]
  send_in_batch(patterns, "hold low U.A")
  patterns[each(0..3)] = each(0, 0b00_00_11, 0b00_10_10)
  sim.allow_panics(1)
  expect tasks.isolated(() => send_in_batch(patterns, "hold low U.A")) fails tasks.StopReport { .. }
}

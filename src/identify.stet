// Checks that the chain has the described chips, without driving any pin.
import ./bits { Bits }
import ./boards { Board, Chip }
import ./cells { Cells }
import ./parts { IdCode, id_size }
import ./protocol { Wires }
import ./scan
import ./sparse { Pattern }

// What the chain says is in one place.
pub type Answer = chip(IdCode) | end | silence

// A place counts chips from TDO. The one after the last chip should have the chain's end.
pub data Difference { place: Size, found: Answer }

pub type Mismatch =
  | wrong_ids(List<Difference>)
  | wrong_instruction_size(place: Size)
  | wrong_pin_count(place: Size)

// This follows the IDs through the chain, to show where it ends. It's even, so it isn't an ID.
const end_marker: u32 = 0x5a5a_5a5a

// `codes` has the chips' IDs in order, and then the end of the chain.
spec fn are_ids_of(chips: [Chip], codes: [u32]) -> Bool {
  codes.size == chips.size + 1
    and codes[chips.size] == end_marker
    and every place, chip in chips { codes[place] == chip.part.id }
}

// A register of each of these sizes starts with a mark and has no other, and one more follows the
// last.
spec fn are_marked_off(sizes: [Int], is_mark: fn(Int) -> Bool) -> Bool {
  every place, size in sizes {
    every offset in 0..size + 1 {
      is_mark(sizes[..place].sum() + offset) == (offset == 0 or offset == size)
    }
  }
}

// So chips whose registers have other sizes can't give the same marks.
pub proof fn marks_show_sizes(described: [Int], fitted: [Int], marks: [Bool]) {
  require described.size == fitted.size
  require every size in described + fitted { size > 0 }
  require are_marked_off(described, at => marks.get(at) == true)
  require are_marked_off(fitted, at => marks.get(at) == true)
  claim described == fitted

  prove every count in 0..described.size + 1 { described[..count] == fitted[..count] }
}

spec fn shows_instruction_sizes(chips: [Chip], output: Bits) -> Bool {
  are_marked_off(chips.map(chip => Int(chip.part.instruction_size)), at => output.has(at))
}

spec fn shows_pin_counts(chips: [Chip], output: Cells) -> Bool {
  are_marked_off(chips.map(chip => Int(chip.part.pins.size())), pin => output.has(2 * pin + 1))
}

// This leaves every chip bypassed, however long its register really is.
spec fn is_all_ones(chips: [Chip], input: Bits) -> Bool {
  input.size >= chips.size * parts.max_instruction_size
    and every at in 0..input.size { input.has(at) }
}

spec fn have_ids_matched(chips: [Chip]) -> Bool {
  last read_ids returned codes and are_ids_of(chips, codes)
}

spec fn have_instruction_sizes_matched(chips: [Chip]) -> Bool {
  any scan.instructions(input) returned output {
    is_all_ones(chips, input) and shows_instruction_sizes(chips, output)
  }
}

pub fn check(board: Board) {
  // It succeeds only if the chips' IDs and the lengths of both their registers are as described.
  claim if succeeds { have_ids_matched(board.chips) }
  claim if succeeds { have_instruction_sizes_matched(board.chips) }
  claim if succeeds {
    last scan.pins returned output and shows_pin_counts(board.chips, output)
  }

  // Only an instruction can give the chips their pins, and these are the only two that are sent.
  // Each is only sent once the chips are known well enough for it to land as it's meant to.
  claim never uses Wires except [scan.reset, scan.data, scan.instructions, scan.pins]
  claim before scan.instructions(input) {
    have_ids_matched(board.chips)
      and (is_all_ones(board.chips, input)
        or (have_instruction_sizes_matched(board.chips)
          and scan.are_opcodes(input, board.chips, :preload)))
  }

  // Whatever the chips were doing, they've let go of their pins before any data is shifted.
  claim before scan.run(_, _) { scan.reset returned _ }
  claim before scan.pins(_, _) { scan.reset returned _ }
  claim before scan.load(_, instruction) { instruction != :drive }

  scan.reset()
  differences = compare_ids(board.chips, read_ids(board.chips.size + 1))
  if not differences.is_empty() { fail Mismatch.wrong_ids(differences) }

  // A register of another length would shift the patterns onto the wrong pins. The instructions
  // come first, since it takes one to select the pin registers.
  check_instruction_sizes(board)
  check_pin_counts(board)
}

fn read_ids(count: Size) -> List<u32> {
  // Each code is just what the chain sent for its place.
  claim last scan.data returned output and every place, code in result {
    every n in 0..id_size { has_bit(code, n) == output.has(place * id_size + n) }
  }

  var input = Bits.new()
  for _ in 0..count { input.push(end_marker, id_size) }
  output = scan.data(input)
  List.filled_by(count, place => u32(output.field(place * id_size, id_size)))
}

fn compare_ids(chips: [Chip], codes: [u32]) -> List<Difference> {
  require codes.size == chips.size + 1
  claim result.is_empty() == are_ids_of(chips, codes)

  var differences = List<Difference>()
  for place, code in codes {
    invariant differences.is_empty() == every earlier in 0..place {
      codes[earlier] == if earlier < chips.size { u32(chips[earlier].part.id) } else { end_marker }
    }

    expected = if place < chips.size { u32(chips[place].part.id) } else { end_marker }
    if code == expected { continue }
    found = answer_in(code)
    differences.push(Difference { place, found })
    if found is not :chip(_) { break }  // Nothing can be seen beyond a break or the end.
  }

  differences
}

fn answer_in(code: u32) -> Answer {
  if code == end_marker { return :end }
  if IdCode.of(code) is some(id) { :chip(id) } else { :silence }
}

fn check_instruction_sizes(board: Board) {
  claim if succeeds { have_instruction_sizes_matched(board.chips) }
  claim before scan.instructions(input) { is_all_ones(board.chips, input) }

  ones = Bits.filled_by((board.chips.size + 1) * parts.max_instruction_size, _ => u64.max_value())
  output = scan.instructions(ones)
  sizes = board.chips.map(chip => Int(chip.part.instruction_size))
  if first_wrong_size(sizes, output) is some(place) { fail Mismatch.wrong_instruction_size(place) }
}

// Returns the first register whose next mark isn't where its size says.
fn first_wrong_size(sizes: [Int], marks: Bits) -> Size? {
  claim (result is none) == are_marked_off(sizes, at => marks.has(at))

  var start = 0
  for place, size in sizes {
    invariant start == sizes[..place].sum()

    for offset in 0..size + 1 {
      if marks.get(start + offset) != (offset == 0 or offset == size) { return place }
    }

    start += size
  }

  none
}

fn check_pin_counts(board: Board) {
  claim if succeeds {
    last scan.pins returned output and shows_pin_counts(board.chips, output)
  }

  scan.load(board, :preload)

  // One extra pin goes in first, and comes out marked like the start of another chip.
  pin_count = board.wiring.pin_count()
  output = scan.pins(pin_count + 1, Pattern.of([protocol.enable_cell(0)]))
  if first_wrong_mark(output, expected_marks(board.chips, pin_count)) is some(pin) {
    // A mark that's missing from a chip's start shows that the chip before it is too long.
    place = board.chips.partition_point(chip => chip.first_pin < pin) - 1
    fail Mismatch.wrong_pin_count(max(place, 0))
  }

  proof starts_show_pin_counts(board.chips, pin_count, output)
}

spec fn is_start(chips: [Chip], pin_count: Int, pin: Int) -> Bool {
  pin == pin_count or any chip in chips { chip.first_pin == pin }
}

fn expected_marks(chips: [Chip], pin_count: Size) -> Cells {
  claim result.lines.size == cells.lines_for(pin_count + 1)
  claim every pin: Int { result.has(2 * pin + 1) == is_start(chips, pin_count, pin) }

  var marks = Cells.zeros(pin_count + 1)
  for place, chip in chips {
    // Saying this makes the proof quick.
    invariant every pin: Int {
      marks.has(2 * pin + 1) == any done in 0..place { chips[done].first_pin == pin }
    }

    marks.set(protocol.enable_cell(chip.first_pin))
  }

  marks.set(protocol.enable_cell(pin_count))
  marks
}

// Returns the first pin whose enable cell isn't as expected.
fn first_wrong_mark(output: Cells, expected: Cells) -> Size? {
  claim if result is none {
    every pin in 0..expected.lines.size * cells.pins_per_line {
      output.has(2 * pin + 1) == expected.has(2 * pin + 1)
    }
  }

  for index, marks in expected.lines {
    invariant every pin in 0..index * cells.pins_per_line {
      output.has(2 * pin + 1) == expected.has(2 * pin + 1)
    }

    line = output.lines[index]
    var wrong = cells.pins_in(index, cells.line_of(k => (line[k] ^ marks[k]) >> 1))
    if wrong.next() is some(pin) { return pin }
  }

  none
}

proof fn starts_show_pin_counts(chips: [Chip], pin_count: Int, output: Cells) {
  require boards.are_end_to_end(chips, pin_count)
  require every pin in 0..pin_count + 1 {
    output.has(2 * pin + 1) == is_start(chips, pin_count, pin)
  }

  claim shows_pin_counts(chips, output)

  sizes = chips.map(chip => Int(chip.part.pins.size()))
  prove every place in 0..chips.size { chips[place].first_pin == sizes[..place].sum() }
  prove every later in 0..chips.size {
    every place in 0..later {
      chips[place].first_pin + sizes[place] <= chips[later].first_pin
    }
  }

  prove every place in 0..chips.size { chips[place].first_pin + sizes[place] <= pin_count }
}

// Checks that the chain has the described chips, without driving any pin.
import ./bits { Bits }
import ./boards { Board, Chip }
import ./cells { Cells }
import ./parts { IdCode, id_size }
import ./protocol { level_cells }
import ./scan

// What the chain says is in one place.
pub type Answer = chip(IdCode) | end | silence

// A place counts chips from TDO. The one after the last chip should have the chain's end.
pub data Difference { place: Size, found: Answer }

pub type Mismatch =
  | wrong_ids(List<Difference>)
  | wrong_instruction_size(place: Size)
  | wrong_pin_count(place: Size)

// This follows the IDs through the chain, to show where it ends. It's even, so it isn't an ID.
const end_marker: u32 = 0x5a5a_5a5a

// `codes` has the chips' IDs in order, and then the end of the chain.
spec fn are_ids_of(chips: [Chip], codes: [u32]) -> Bool {
  codes.size == chips.size + 1
    and codes[chips.size] == end_marker
    and every place, chip in chips { codes[place] == chip.part.id }
}

pub fn check(board: Board) {
  claim if succeeds {
    last read_ids returned codes and are_ids_of(board.chips, codes)
  }

  claim before scan.load(_, instruction) { instruction != :drive }

  scan.reset()
  differences = compare_ids(board.chips, read_ids(board.chips.size + 1))
  if not differences.is_empty() { fail Mismatch.wrong_ids(differences) }

  // A register of another length would shift the patterns onto the wrong pins. The instructions
  // come first, since it takes one to select the pin registers.
  check_instruction_sizes(board)
  check_pin_counts(board)
}

fn read_ids(count: Size) -> List<u32> {
  var input = Bits.new()
  for _ in 0..count { input.push(end_marker, id_size) }
  output = scan.data(input)
  List.filled_by(count, place => u32(output.field(place * id_size, id_size)))
}

fn compare_ids(chips: [Chip], codes: [u32]) -> List<Difference> {
  require codes.size == chips.size + 1
  claim result.is_empty() == are_ids_of(chips, codes)

  var differences = List<Difference>()
  for place, code in codes {
    invariant differences.is_empty() == every earlier in 0..place {
      codes[earlier] == if earlier < chips.size { u32(chips[earlier].part.id) } else { end_marker }
    }

    expected = if place < chips.size { u32(chips[place].part.id) } else { end_marker }
    if code == expected { continue }
    found = answer_in(code)
    differences.push(Difference { place, found })
    if found is not :chip(_) { break }  // Nothing can be seen beyond a break or the end.
  }

  differences
}

fn answer_in(code: u32) -> Answer {
  if code == end_marker { return :end }
  if IdCode.of(code) is some(id) { :chip(id) } else { :silence }
}

// This shifts in enough ones to leave every chip bypassed, however long its register really is.
fn check_instruction_sizes(board: Board) {
  var ones = Bits.new()
  for _ in 0..=board.chips.size { ones.push(u64.max_value(), parts.max_instruction_size) }
  output = scan.instructions(ones)
  sizes = board.chips.map(chip => Int(chip.part.instruction_size))
  if first_wrong_size(sizes, at => output.get(at)) is some(place) {
    fail Mismatch.wrong_instruction_size(place)
  }
}

fn check_pin_counts(board: Board) {
  scan.load(board, :preload)

  // One extra pin goes in first, and comes out marked like the start of another chip.
  pin_count = board.wiring.pin_count()
  output = scan.pins(pin_count + 1, 0)
  var marks = Cells.zeros(pin_count + 1)
  for chip in board.chips { marks.set(protocol.enable_cell(chip.first_pin)) }
  marks.set(protocol.enable_cell(pin_count))

  for index in 0..marks.lines.size {
    wrong = cells.line_of(k => (output.lines[index][k] ^ marks.lines[index][k]) & ~level_cells)
    cells.each_pin(index, wrong, pin => {
      // A mark that's missing from a chip's start shows that the chip before it is too long.
      place = board.chips.partition_point(chip => chip.first_pin < pin) - 1
      fail Mismatch.wrong_pin_count(max(place, 0))
    })
  }
}

// Each register starts with a mark, and one more follows the last. Returns the first register
// whose next mark isn't where its size says.
fn first_wrong_size(sizes: [Int], is_mark: fn(Int) -> Bool) -> Size? {
  var start = 0
  for place, size in sizes {
    for offset in 0..=size {
      if is_mark(start + offset) != (offset == 0 or offset == size) { return place }
    }

    start += size
  }

  none
}

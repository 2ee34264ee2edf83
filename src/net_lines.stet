// Looks up the pins of ordinary `net` lines, which are most of a large description. Pieces of a
// text don't depend on each other, so they can be done at once.
part of boards

// The chips and passive parts that were declared before the first net.
pub type Known { chips: List<Chip>, chip_names: NameTable, passive_names: NameTable }

// A line that's left to `Draft.read`. It comes after `net_count` of the piece's nets.
data OtherLine { start: Size, net_count: Size }

// A passive part's pin on one of the piece's nets, and where its label is.
data PassiveLabel { net: Size, start: Size, end: Size }

// What was found in some whole lines. Nothing has been checked for repeats.
// `kept` has the labels and lines that the lists point to, so that the text can be dropped.
pub type Piece {
  names: NameList = NameList.new(),
  members: List<u32> = [],
  starts: List<u32> = [0],  // as in a Wiring
  passive_labels: List<PassiveLabel> = [],
  other_lines: List<OtherLine> = [],
  kept: Text = "",
}

// The text is searched this many bytes at a time, and names are loaded eight at a time.
const stride = 64
const margin = stride + max_short_size

// Pins are found in a loop of their own, where the processor can wait for many tables at once.
pub fn Piece.of(known: Known, text: Str) -> Piece {
  var piece = Piece {}, pin_names = List<u64>()
  piece.names.reserve(text.size / 32)
  piece.starts.reserve(text.size / 32)
  piece.members.reserve(text.size / 8)
  pin_names.reserve(text.size / 8)

  piece.split_lines(known, text, edit pin_names)
  find_pins(known.chips, text, pin_names, edit piece.members)

  for edit label in piece.passive_labels {
    start = piece.kept.size
    piece.kept.add(text[label.start..label.end])
    (label.start, label.end) = (start, piece.kept.size)
  }

  // Each line keeps its own ending, since an added LF would make a CR at the file's end look right.
  for edit line in piece.other_lines {
    start = piece.kept.size
    rest = text[line.start..]
    piece.kept.add(rest.first_bytes(rest.bytes.find_or_end('\n') + 1))
    line.start = start
  }

  piece
}

// This leaves each pin's chip in `members`, and its name in `pin_names`.
simd fn Piece.split_lines(edit self, known: Known, text: [u8], edit pin_names: List<u64>) {
  var at: Size = 0
  while at < text.size {
    if @add_net(known, text, at, edit pin_names) is some(next) {
      @starts.push(u32(@members.size))
      at = next
    } else {
      net_count = @starts.size - 1
      @names.truncate(net_count)
      @members.truncate(@starts[net_count])
      pin_names.truncate(@members.size)
      while @passive_labels.last()?.net == net_count { _ = @passive_labels.pop() }
      @other_lines.push(OtherLine { start: at, net_count })
      at += text[at..].find_or_end('\n') + 1
    }
  }
}

inline fn bytes_where(text: [u8], at: Size, test: fn(u8) -> Bool) -> u64 {
  require at + stride <= text.size

  masks.bitmask_x64(k => test(text[at + k]))
}

inline fn short_key(text: [u8], start: Size, size: Int) -> u64 {
  text.load_le64(start) & bits.low_mask(8 * size)
}

// Returns where the next line starts, or none if this one isn't an ordinary net, of chips that are
// already known.
inline fn Piece.add_net(
  edit self,
  known: Known,
  text: [u8],
  start: Size,
  edit pin_names: List<u64>,
) -> Size? {
  var base = start + 4
  if base + margin > text.size or text.load_le32(start) != "net ".bytes.load_le32(0) { return none }

  // These have a bit for each byte from `base` on. A gap is cleared once it has been passed.
  var gaps = bytes_where(text, base, byte => byte <= ' ')
  var dots = bytes_where(text, base, byte => byte == '.')

  // A name with a dot might be a pin's, and one that isn't ASCII might not be safe to print.
  name_size = gaps.trailing_zeros()
  oddities = dots | bytes_where(text, base, byte => byte > '~')
  if name_size == 0 or oddities.trailing_zeros() <= name_size or text[base] == '#' { return none }
  if name_size <= max_short_size {
    @names.push_short(short_key(text, base, name_size))
  } else {
    @names.push(text[base..base + name_size])
  }

  var at = base + name_size, has_pin = false
  while text[at] == ' ' or text[at] == '\t' {
    at += 1
    gaps &= gaps -% 1
    if gaps == 0 {
      base = at
      if base + margin > text.size { return none }
      gaps = bytes_where(text, base, byte => byte <= ' ')
      dots = bytes_where(text, base, byte => byte == '.')
      if gaps == 0 { return none }
    }

    end = base + gaps.trailing_zeros()
    dot = at + (dots >> (at - base)).trailing_zeros()
    if at < dot < end - 1 and find_name(known.chip_names, text, at, dot) is some(chip) {
      @members.push(u32(chip))
      pin_names.push(pin_name(text, dot + 1, end))
      has_pin = true
    } else if at < end {
      if text[at] == '#' { break }
      if not known.is_plain_passive_pin(text[at..end]) { return none }
      @passive_labels.push(PassiveLabel { net: @starts.size - 1, start: at, end })
      has_pin = true
    }

    at = end
  }

  if not has_pin { return none }
  match text[at] {
    '\n' => at + 1
    '\r' if text[at + 1] == '\n' => at + 2
    '#' => (try statements.find_ending(text, at)).1
    else => none
  }
}

inline fn find_name(names: NameTable, text: [u8], start: Size, end: Size) -> Size? {
  if end - start > max_short_size { return names.find(text[start..end]) }
  names.find_short(short_key(text, start, end - start))
}

const long_mark = 0xff

// A short name is its key. A long one has its start and its size, above a byte that no key starts
// with, since UTF-8 never uses it.
inline fn pin_name(text: [u8], start: Size, end: Size) -> u64 {
  if end - start > max_short_size {
    return (u64(start) << 16) | (u64(end - start) << 8) | long_mark
  }

  short_key(text, start, end - start)
}

// Replaces each chip in `members` with its pin of the name in `names`.
fn find_pins(chips: [Chip], text: [u8], names: [u64], edit members: [u32]) {
  require names.size == members.size

  var missed = [(0, u32(0)); 256]
  for first in 0..names.size by missed.size {
    // Which names are in their first slots can't be predicted, so this doesn't branch on it.
    var count = 0
    for at in first..min(first + missed.size, names.size) {
      missed[count] = (at, members[at])
      chip = chips[members[at]]
      (index, is_right) = chip.part.pins.guess(names[at])
      members[at] = u32(chip.first_pin + index)
      count += Int(not is_right)
    }

    for (at, place) in missed[..count] {
      (chip, name) = (chips[place], names[at])
      index = if name & 0xff != long_mark {
        chip.part.pins.find_short(name)
      } else {
        chip.part.pins.find(text[Int(name >> 16)..][..Int((name >> 8) & 0xff)])
      }

      members[at] = u32(chip.first_pin + (index else fail HasMistake {}))
    }
  }
}

fn Known.is_plain_passive_pin(self, label: [u8]) -> Bool {
  label.all(byte => byte <= '~') and is_passive_pin(@passive_names, label)
}

// Looks up the pins of ordinary `net` lines, which are most of a large description. It only reads
// the board, so several pieces of a text can be done at once.
part of boards

// A line that's left to `Draft.read`. It comes after `net_count` of the piece's nets.
data OtherLine { start: Size, net_count: Size }

// A passive part's pin on one of the piece's nets, and where its label is in the text.
data PassiveLabel { net: Size, start: Size, end: Size }

// The lines that start from `from` up to `to` in some text. Nothing has been checked for repeats.
type Piece {
  from: Size = 0,
  to: Size = 0,
  names: NameList = NameList.new(),
  members: List<u32> = [],
  starts: List<u32> = [0],  // as in a Wiring
  passive_labels: List<PassiveLabel> = [],
  other_lines: List<OtherLine> = [],

  // Until `find_pins` has run, `members` has each pin's chip, and this has the pin's name.
  pin_names: List<u64> = [],
}

// The text is searched this many bytes at a time, and names are loaded eight at a time.
const stride = 64
const margin = stride + max_short_size

// Pins are found in a loop of their own, where the processor can wait for many tables at once.
fn Piece.resolve(edit self, draft: Draft, text: [u8]) {
  @split_lines(draft, text)
  find_pins(draft.board.chips, text, @pin_names, edit @members)
}

simd fn Piece.split_lines(edit self, draft: Draft, text: [u8]) {
  @names.truncate(0)
  @members.clear()
  @pin_names.clear()
  @starts.truncate(1)
  @passive_labels.clear()
  @other_lines.clear()

  var at = @from
  while at < @to {
    if @add_net(draft, text, at) is some(end) {
      @starts.push(u32(@members.size))
      at = end + 1
    } else {
      net_count = @starts.size - 1
      @names.truncate(net_count)
      @members.truncate(@starts[net_count])
      @pin_names.truncate(@members.size)
      while @passive_labels.last()?.net == net_count { _ = @passive_labels.pop() }
      @other_lines.push(OtherLine { start: at, net_count })
      at += text[at..].find_or_end('\n') + 1
    }
  }
}

inline fn bytes_where(text: [u8], at: Size, test: fn(u8) -> Bool) -> u64 {
  require at + stride <= text.size

  masks.bitmask_x64(k => test(text[at + k]))
}

inline fn short_key(text: [u8], start: Size, size: Int) -> u64 {
  text.load_le64(start) & bits.low_mask(8 * size)
}

// Returns where the line ends, or none if it's not an ordinary net, of chips that are already
// known.
inline fn Piece.add_net(edit self, draft: Draft, text: [u8], start: Size) -> Size? {
  var base = start + 4
  if base + margin > text.size or text.load_le32(start) != "net ".bytes.load_le32(0) { return none }

  // These have a bit for each byte from `base` on. A gap is cleared once it has been passed.
  var gaps = bytes_where(text, base, byte => byte <= ' ')
  var dots = bytes_where(text, base, byte => byte == '.')

  // A name with a dot might be a pin's, and one that isn't ASCII might not be safe to print.
  name_size = gaps.trailing_zeros()
  oddities = dots | bytes_where(text, base, byte => byte > '~')
  if name_size == 0 or oddities.trailing_zeros() <= name_size or text[base] == '#' { return none }
  if name_size <= max_short_size {
    @names.push_short(short_key(text, base, name_size))
  } else {
    @names.push(text[base..base + name_size])
  }

  var at = base + name_size, has_pin = false
  while text[at] == ' ' or text[at] is '\t' | '\r' {
    at += 1
    gaps &= gaps -% 1
    if gaps == 0 {
      base = at
      if base + margin > text.size { return none }
      gaps = bytes_where(text, base, byte => byte <= ' ')
      dots = bytes_where(text, base, byte => byte == '.')
      if gaps == 0 { return none }
    }

    end = base + gaps.trailing_zeros()
    dot = at + (dots >> (at - base)).trailing_zeros()
    if at < dot < end - 1 and find_name(draft.board.chip_names, text, at, dot) is some(chip) {
      @members.push(u32(chip))
      @pin_names.push(pin_name(text, dot + 1, end))
      has_pin = true
    } else if at < end {
      if text[at] == '#' {
        return if has_pin { at + text[at..].find_or_end('\n') } else { none }
      }

      if not draft.is_plain_passive_pin(text[at..end]) { return none }
      @passive_labels.push(PassiveLabel { net: @starts.size - 1, start: at, end })
      has_pin = true
    }

    at = end
  }

  if has_pin and text[at] == '\n' { at } else { none }
}

inline fn find_name(names: NameTable, text: [u8], start: Size, end: Size) -> Size? {
  if end - start > max_short_size { return names.find(text[start..end]) }
  names.find_short(short_key(text, start, end - start))
}

const long_mark = 0xff

// A short name is its key. A long one has its start and its size, above a byte that no key starts
// with, since UTF-8 never uses it.
inline fn pin_name(text: [u8], start: Size, end: Size) -> u64 {
  if end - start > max_short_size {
    return (u64(start) << 16) | (u64(end - start) << 8) | long_mark
  }

  short_key(text, start, end - start)
}

// Replaces each chip in `members` with its pin of the name in `names`.
fn find_pins(chips: [Chip], text: [u8], names: [u64], edit members: [u32]) {
  require names.size == members.size

  var missed = [(0, u32(0)); 256]
  for first in 0..names.size by missed.size {
    // Which names are in their first slots can't be predicted, so this doesn't branch on it.
    var count = 0
    for at in first..min(first + missed.size, names.size) {
      missed[count] = (at, members[at])
      chip = chips[members[at]]
      (index, is_right) = chip.part.pins.guess(names[at])
      members[at] = u32(chip.first_pin + index)
      count += Int(not is_right)
    }

    for (at, place) in missed[..count] {
      (chip, name) = (chips[place], names[at])
      index = if name & 0xff != long_mark {
        chip.part.pins.find_short(name)
      } else {
        chip.part.pins.find(text[Int(name >> 16)..][..Int((name >> 8) & 0xff)])
      }

      members[at] = u32(chip.first_pin + (index else fail HasMistake {}))
    }
  }
}

fn Draft.is_plain_passive_pin(self, label: [u8]) -> Bool {
  label.all(byte => byte <= '~') and @is_passive_pin(label)
}

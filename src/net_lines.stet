// Looks up the pins of ordinary `net` lines, which are most of a large description. It only reads
// the board, so several pieces of a text can be done at once.
part of boards

// A line that's left to `Draft.read`. It comes after `net_count` of the piece's nets.
data OtherLine { start: Size, net_count: Size }

// A passive part's pin on one of the piece's nets, and where its label is in the text.
data PassiveLabel { net: Size, start: Size, end: Size }

// The lines that start from `from` up to `to` in some text. Nothing has been checked for repeats.
type Piece {
  from: Size = 0,
  to: Size = 0,
  names: NameList = NameList.new(),
  members: List<u32> = [],
  starts: List<u32> = [0],  // as in a Wiring
  passive_labels: List<PassiveLabel> = [],
  other_lines: List<OtherLine> = [],
}

// The text is searched this many bytes at a time, and names are loaded eight at a time.
const stride = 64
const margin = stride + max_short_size

simd fn Piece.resolve(edit self, draft: Draft, text: [u8]) {
  @names.truncate(0)
  @members.clear()
  @starts.truncate(1)
  @passive_labels.clear()
  @other_lines.clear()

  var at = @from
  while at < @to {
    if @add_net(draft, text, at) is some(end) {
      @starts.push(u32(@members.size))
      at = end + 1
    } else {
      net_count = @starts.size - 1
      @names.truncate(net_count)
      @members.truncate(@starts[net_count])
      while @passive_labels.last()?.net == net_count { _ = @passive_labels.pop() }
      @other_lines.push(OtherLine { start: at, net_count })
      at += text[at..].find_or_end('\n') + 1
    }
  }
}

inline fn bytes_where(text: [u8], at: Size, test: fn(u8) -> Bool) -> u64 {
  require at + stride <= text.size

  masks.bitmask_x64(k => test(text[at + k]))
}

inline fn short_key(text: [u8], start: Size, size: Int) -> u64 {
  text.load_le64(start) & bits.low_mask(8 * size)
}

// Returns where the line ends, or none if it's not an ordinary net of pins that are already known.
inline fn Piece.add_net(edit self, draft: Draft, text: [u8], start: Size) -> Size? {
  var base = start + 4
  if base + margin > text.size or text.load_le32(start) != "net ".bytes.load_le32(0) { return none }

  // These have a bit for each byte from `base` on. A gap is cleared once it has been passed.
  var gaps = bytes_where(text, base, byte => byte <= ' ')
  var dots = bytes_where(text, base, byte => byte == '.')

  // A name with a dot might be a pin's, and one that isn't ASCII might not be safe to print.
  name_size = gaps.trailing_zeros()
  oddities = dots | bytes_where(text, base, byte => byte > '~')
  if name_size == 0 or oddities.trailing_zeros() <= name_size or text[base] == '#' { return none }
  if name_size <= max_short_size {
    @names.push_short(short_key(text, base, name_size))
  } else {
    @names.push(text[base..base + name_size])
  }

  var at = base + name_size, has_pin = false
  while text[at] == ' ' or text[at] is '\t' | '\r' {
    at += 1
    gaps &= gaps -% 1
    if gaps == 0 {
      base = at
      if base + margin > text.size { return none }
      gaps = bytes_where(text, base, byte => byte <= ' ')
      dots = bytes_where(text, base, byte => byte == '.')
      if gaps == 0 { return none }
    }

    end = base + gaps.trailing_zeros()
    if draft.board.find_pin_at(text, at, at + (dots >> (at - base)).trailing_zeros(), end)
        is some(pin) {
      @members.push(u32(pin))
      has_pin = true
    } else if at < end {
      if text[at] == '#' {
        return if has_pin { at + text[at..].find_or_end('\n') } else { none }
      }

      if not draft.is_plain_passive_pin(text[at..end]) { return none }
      @passive_labels.push(PassiveLabel { net: @starts.size - 1, start: at, end })
      has_pin = true
    }

    at = end
  }

  if has_pin and text[at] == '\n' { at } else { none }
}

// The label is from `start` up to `end`, and `dot` is the first dot from `start` on.
inline fn Board.find_pin_at(self, text: [u8], start: Size, dot: Size, end: Size) -> PinId? {
  if not start < dot < end - 1 { return none }
  chip = @chips[try find_at(@chip_names, text, start, dot)]
  chip.first_pin + try find_at(chip.part.pins, text, dot + 1, end)
}

inline fn find_at(names: NameTable, text: [u8], start: Size, end: Size) -> Size? {
  if end - start > max_short_size { return names.find(text[start..end]) }
  names.find_short(short_key(text, start, end - start))
}

fn Draft.is_plain_passive_pin(self, label: [u8]) -> Bool {
  label.all(byte => byte <= '~') and @is_passive_pin(label)
}

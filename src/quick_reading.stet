// Reads a description that has no mistakes, a window of lines at a time and on several cores. It
// only looks for repeats at the end, so it can tell that there's a mistake, but not which is first.
part of boards

// This is enough work to be worth handing to another core.
const default_piece_size = 32 * 1024

pub type QuickReader { draft: Draft, piece_size: Size, pieces: List<Piece> = [] }

pub data HasMistake {}

pub fn QuickReader.new(piece_size: Size = default_piece_size) -> QuickReader {
  require piece_size > 0

  QuickReader { draft: Draft.new(), piece_size }
}

// `text` has whole lines, and no byte order mark.
pub fn QuickReader.add(edit self, text: Str) {
  // The chips usually come first, and have to be known before their pins can be looked up.
  var at: Size = 0, words = List<Str>()
  while at < text.size and not text.bytes[at..].starts_with("net ") {
    at = @draft.read_other_line(text, at, edit words)
  }

  var count = 0
  while at < text.size {
    if count == @pieces.size { @pieces.push(Piece {}) }
    last_byte = min(at + @piece_size, text.size) - 1
    end = min(last_byte + text.bytes[last_byte..].find_or_end('\n') + 1, text.size)
    (@pieces[count].from, @pieces[count].to) = (at, end)
    (at, count) = (end, count + 1)
  }

  @pieces[..count].parallel_each((_, edit shared) => {
    // Neighbors in the list share a cache line, which each push would take from another core.
    var piece = replace(edit shared, Piece { starts: [] })
    piece.resolve(@draft, text)
    shared = piece
  })

  for piece in @pieces[..count] { @draft.add_piece(piece, text, edit words) }
}

fn Draft.read_other_line(edit self, text: Str, start: Size, edit words: List<Str>) -> Size {
  from text

  statements.read_line(text, start, 0, edit words, statement => @read(statement)) catch _ {
    fail HasMistake {}
  }
}

fn Draft.add_piece(edit self, piece: Piece, text: Str, edit words: List<Str>) {
  from text

  var done: Size = 0
  for line in piece.other_lines {
    @add_nets(piece, done, line.net_count, text)
    _ = @read_other_line(text, line.start, edit words)
    done = line.net_count
  }

  @add_nets(piece, done, piece.names.size(), text)
}

// Adds the piece's nets from number `first` up to `end`, but doesn't tell their pins.
fn Draft.add_nets(edit self, piece: Piece, first: Size, end: Size, text: [u8]) {
  if first == end { return }
  @board.catalog.end_part()
  if @wiring.members.is_empty() { @board.net_names.reserve(@wiring.pin_count() / 2) }

  labels = piece.passive_labels
  for label in labels[labels.partition_point(it => it.net < first)..] {
    if label.net >= end { break }
    net = @wiring.net_count() + label.net - first
    if @connect_passive(net, text[label.start..label.end]) is not none { fail HasMistake {} }
  }

  @board.net_names.extend(piece.names, first, end)
  @wiring.add_nets(piece.members, piece.starts[first..end + 1])
}

pub fn QuickReader.finish(take self) -> Board {
  var draft = take @draft
  if draft.board.chips.is_empty() { fail HasMistake {} }

  // The rails are in the list of names, so a net that's named for one is a repeat too.
  var wiring = take draft.wiring
  names = draft.board.net_names
  (_, has_repeat) = if @pieces.size > 1 {
    parallel.both_complete(() => wiring.tell_pins(), () => names.has_repeat())
  } else {
    (wiring.tell_pins(), names.has_repeat())
  }

  draft.wiring = wiring
  board = finish(draft)
  if has_repeat or board.wiring.has_repeat() { fail HasMistake {} }
  board
}

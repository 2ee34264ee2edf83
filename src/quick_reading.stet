// Reads a description that has no mistakes, in pieces that may be prepared on several cores. It
// only looks for repeats at the end, so it can tell that there's a mistake, but not which is first.
part of boards

// With fewer pins, starting a thread would take longer than the work that it's given.
const many_pins = 50_000

pub type QuickReader { draft: Draft, late: LateChecks = LateChecks {} }

pub data HasMistake {}

pub fn QuickReader.new() -> QuickReader { QuickReader { draft: Draft.new() } }

// Reads the lines before the first net, and returns where they end. `text` has whole lines, and no
// byte order mark.
pub fn QuickReader.add_head(edit self, text: Str) -> Size {
  var at: Size = 0, words = List<Str>()
  while at < text.size and not text.bytes[at..].starts_with("net ") {
    at = @read_other_line(text, at, edit words)
  }

  at
}

pub fn QuickReader.known(self) -> Known {
  Known { chips: @draft.chips, chip_names: @draft.chip_names, passive_names: @draft.passive_names }
}

// The piece follows the lines that were added before.
pub fn QuickReader.add_piece(edit self, piece: Piece) {
  var done: Size = 0, words = List<Str>()
  for line in piece.other_lines {
    @draft.add_nets(piece, done, line.net_count)
    _ = @read_other_line(piece.kept, line.start, edit words)
    done = line.net_count
  }

  @draft.add_nets(piece, done, piece.names.size())
}

fn QuickReader.read_other_line(edit self, text: Str, start: Size, edit words: List<Str>) -> Size {
  from text

  statements.read_line(text, start, 0, edit words, statement => {
    @draft.read(statement, edit @late)
  }) catch _ {
    fail HasMistake {}
  }
}

// Adds the piece's nets from number `first` up to `end`.
fn Draft.add_nets(edit self, piece: Piece, first: Size, end: Size) {
  if first == end { return }
  @catalog.end_part()

  // Boards tend to have three or four pins to a net.
  if @listing.net_count() == rail_count { @net_names.reserve(@listing.pin_count() / 3) }

  labels = piece.passive_labels
  for label in labels[labels.partition_point(it => it.net < first)..] {
    if label.net >= end { break }
    net = @listing.net_count() + label.net - first
    if @connect_passive(net, piece.kept.bytes[label.start..label.end]) is not none {
      fail HasMistake {}
    }
  }

  @net_names.extend(piece.names, first, end)
  @listing.add_nets(piece.members, piece.starts[first..end + 1])
}

pub fn QuickReader.finish(take self) -> Board {
  var draft = take @draft, late = take @late
  if draft.chips.is_empty() { fail HasMistake {} }

  // The rails are in the list of names, so a net that's named for one is a repeat too.
  var listing = draft.take_listing()
  names = draft.net_names
  waivers = late.queued_waivers
  (built, (has_repeat, waiver_nets)) = if listing.pin_count() >= many_pins {
    parallel.both_complete(
      () => Wiring.of(replace(edit listing, Listing.new())),
      () => (names.has_repeat(), names.find_all(waivers)),
    )
  } else {
    (Wiring.of(listing), (names.has_repeat(), names.find_all(waivers)))
  }

  if has_repeat { fail HasMistake {} }
  wiring = built else fail HasMistake {}
  late.settle(draft, wiring.pin_nets, waiver_nets) catch _ { fail HasMistake {} }
  draft.finish(wiring, late)
}

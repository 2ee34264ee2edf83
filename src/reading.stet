// Reads a board's description, a statement at a time.
part of boards

// The board gets its wiring at the end.
type Draft {
  board: Board = Board {},
  listing: Listing = Listing.new(),
  passive_names: NameTable = NameTable.new(),
  used_net_names: NameTable = NameTable.new(),
  part_with_id: Map<u32, Text> = Map(),
}

pub data NoChips {}

pub fn parse(text: Str) -> Board {
  tested claim if succeeds { is_well_formed(result) }

  parse_quickly(text) catch _ { parse_carefully(text) }
}

fn parse_quickly(text: Str) -> Board {
  var reader = QuickReader.new()
  lines = statements.without_marks(text)
  rest = lines[reader.add_head(lines)..]
  reader.add_piece(Piece.of(reader.known(), rest))
  reader.finish()
}

// This stops at the first mistake.
fn parse_carefully(text: Str) -> Board {
  var draft = Draft.new()
  each_statement(text, statement => draft.read(statement))
  if draft.board.chips.is_empty() { fail NoChips {} }
  wiring = Wiring.of(draft.listing) else panic("a pin that's listed twice was refused")
  finish(draft.board, wiring)
}

fn Draft.new() -> Draft {
  var draft = Draft {}
  for rail in ["ground", "power"] { draft.board.net_names.push(rail) }
  draft
}

fn Draft.read(edit self, statement: Statement) {
  if @board.catalog.read(statement) { return }
  match statement.keyword {
    "chip" => @add_chip(statement)
    "passive" => for name in statement.operands {
      @check_new_name(name, statement)
      _ = @passive_names.add(name)
    }
    "net" => @add_net(statement)
    "ground" => for label in statement.operands { @connect(ground, label, statement) }
    "power" => for label in statement.operands { @connect(power, label, statement) }
    else => fail statement.invalid("a board has no statement {statement.keyword}")
  }
}

fn Draft.check_new_name(self, name: Str, statement: Statement) {
  if name.has('.') { fail statement.invalid("the name {name} can't have a dot") }
  if @board.chip_names.has(name) or @passive_names.has(name) {
    fail statement.invalid("{name} is already on the board")
  }
}

fn Draft.add_chip(edit self, statement: Statement) {
  [name, part_name] = statement.operands else fail statement.invalid("expected: chip NAME PART")
  part = @board.catalog.find(part_name, statement)

  // If two parts shared an ID, either could be fitted in the other's place unnoticed.
  owner = @part_with_id.get_or_insert(part.id, part.name)
  if owner != part.name {
    fail statement.invalid("{part.name} has the same ID as {owner}")
  }

  @check_new_name(name, statement)
  _ = @board.chip_names.add(name)
  first_pin = @listing.pin_count()
  @listing.kinds.append(part.kinds)
  @board.chips.push(Chip { name, part, first_pin })
}

fn Draft.add_net(edit self, statement: Statement) {
  [name, _, ..] = statement.operands else fail statement.invalid("expected: net NAME PIN...")
  if name == "ground" or name == "power" {
    fail statement.invalid("{name} is a rail, so leave out the word net")
  }

  // Otherwise a net whose name was left out would silently lose its first pin.
  if @board.find_pin(name) is not none or is_passive_pin(@passive_names, name) {
    fail statement.invalid("{name} is a pin, so it can't name a net")
  }

  if not @used_net_names.add(name) { fail statement.invalid("there's already a net {name}") }
  @board.net_names.push(name)
  for label in statement.operands[1..] { @connect(@listing.net_count(), label, statement) }
  @listing.end_net()
}

// `net` is a rail, or the net that's being added.
fn Draft.connect(edit self, net: NetId, label: Str, statement: Statement) {
  other = if @board.find_pin(label) is some(pin) {
    @listing.connect(pin, net)
  } else if is_passive_pin(@passive_names, label) {
    @connect_passive(net, label)
  } else {
    fail statement.invalid("there's no pin {label}")
  }

  if other is some(id) {
    fail statement.invalid("{label} is already on {@board.net_name(id)}")
  }
}

// If the pin is already on a net, this returns that net and changes nothing.
fn Draft.connect_passive(edit self, net: NetId, label: [u8]) -> NetId? {
  if @board.passive_labels.find(label) is some(index) { return @board.passive_nets[index] }
  _ = @board.passive_labels.add(label)
  @board.passive_nets.push(net)
  none
}

// A passive part's pins aren't declared, so they may have any names.
fn is_passive_pin(passive_names: NameTable, label: [u8]) -> Bool {
  (owner, some(name)) = label.cut('.') else return false
  not name.is_empty() and passive_names.has(owner)
}

fn finish(take unwired: Board, take wiring: Wiring) -> Board {
  var board = unwired
  board.wiring = Frozen.of(wiring)
  for label, net in board.passive_nets { board.passive_pins.push(PassivePin { net, label }) }
  board.passive_pins.sort_by(pin => pin.net)
  board
}

// Reads a board's description, a statement at a time.
part of boards

// A Board's fields while they grow, and what it takes to notice a mistake.
type Draft {
  catalog: Catalog = Catalog.new(),
  chips: List<Chip> = [],
  listing: Listing = Listing.new(),
  chip_names: NameTable = NameTable.new(),
  net_names: NameList = NameList.new(),
  passive_labels: NameTable = NameTable.new(),
  passive_nets: List<NetId> = [],
  passive_names: NameTable = NameTable.new(),
  used_net_names: NameTable = NameTable.new(),
  dotted_nets: List<DottedNet> = [],
  stated_holds: List<StatedHold> = [],
  waivers: Waivers = Waivers {},
  part_with_id: Map<u32, Text> = Map(),
}

// A net whose name has a dot, and so could have a pin in it that's declared later. It came after
// `owner_count` chips and passive parts.
data DottedNet { net: NetId, line: Int, owner_count: Int }

// One pin of a `hold` statement, which came after the first `net_count` nets.
data StatedHold { label: Text, level: Level, line: Int, net_count: Size }

pub data NoChips {}
pub data NoConnections {}

pub fn parse(text: Str) -> Board {
  parse_quickly(text) catch _ { parse_carefully(text) }
}

fn parse_quickly(text: Str) -> Board {
  var reader = QuickReader.new()
  lines = statements.without_marks(text)
  rest = lines[reader.add_head(lines)..]
  reader.add_piece(Piece.of(reader.known(), rest))
  reader.finish()
}

// This stops at the first mistake.
fn parse_carefully(text: Str) -> Board {
  var draft = Draft.new(), holds = Map<NetId, Hold>()
  each_statement(text, statement => {
    draft.read(statement)
    draft.place_holds(draft.listing.pin_nets, edit holds)
    if statement.keyword == "waive" { draft.check_waivers(statement) }
  })

  if draft.chips.is_empty() { fail NoChips {} }
  wiring = Wiring.of(draft.take_listing()) else panic("a pin that's listed twice was refused")
  waived = draft.waivers.find_nets(draft.net_names) else panic("a bad waiver was refused")
  draft.finish(wiring, waived)
}

fn Draft.new() -> Draft {
  var draft = Draft {}
  for rail in ["ground", "power"] { draft.net_names.push(rail) }
  draft
}

fn Draft.read(edit self, statement: Statement) {
  if @catalog.read(statement) { return }
  match statement.keyword {
    "chip" => @add_chip(statement)
    "passive" => for name in statement.operands {
      @check_new_name(name, statement)
      _ = @passive_names.add(name)
    }
    "net" => @add_net(statement)
    "ground" => for label in statement.operands { @connect(ground, label, statement) }
    "power" => for label in statement.operands { @connect(power, label, statement) }
    "hold" => @add_holds(statement)
    "waive" => @add_waivers(statement)
    else => fail statement.invalid("a board has no statement {statement.keyword}")
  }
}

fn Draft.check_new_name(self, name: Str, statement: Statement) {
  if name.has('.') { fail statement.invalid("the name {name} can't have a dot") }
  if @chip_names.has(name) or @passive_names.has(name) {
    fail statement.invalid("{name} is already on the board")
  }
}

fn Draft.add_chip(edit self, statement: Statement) {
  [name, part_name] = statement.operands else fail statement.invalid("expected: chip NAME PART")
  part = @catalog.find(part_name, statement)

  // If two parts shared an ID, either could be fitted in the other's place unnoticed.
  owner = @part_with_id.get_or_insert(part.id, part.name)
  if owner != part.name {
    fail statement.invalid("{part.name} has the same ID as {owner}")
  }

  @check_new_name(name, statement)
  _ = @chip_names.add(name)
  first_pin = @listing.pin_count()
  @listing.kinds.append(part.kinds)
  @chips.push(Chip { name, part, first_pin })
}

fn Draft.add_net(edit self, statement: Statement) {
  [name, _, ..] = statement.operands else fail statement.invalid("expected: net NAME PIN...")
  if name == "ground" or name == "power" {
    fail statement.invalid("{name} is a rail, so leave out the word net")
  }

  if name.has('.') {
    line = statement.line
    @check_net_name(name, line)
    @dotted_nets.push(DottedNet { net: @net_names.size(), line, owner_count: @owner_count() })
  }

  if not @used_net_names.add(name) { fail statement.invalid("there's already a net {name}") }
  @net_names.push(name)
  for label in statement.operands[1..] { @connect(@listing.net_count(), label, statement) }
  @listing.end_net()
}

fn Draft.owner_count(self) -> Int { @chip_names.size() + @passive_names.size() }

// A net mustn't silently lose its first pin if its name, or the space after that, was left out.
fn Draft.check_net_name(self, name: Str, line: Int) {
  is_chip_pin = find_pin(@chips, @chip_names, name) is not none
  if is_chip_pin or starts_with_passive_pin(@passive_names, name) {
    fail Invalid { line, message: "{name} is a pin, so it can't name a net" }
  }

  if @has_chip_pin_in(name) {
    fail Invalid { line, message: "the name {name} has a pin in it" }
  }
}

// Around each dot, this only tries the sizes that names really have, so a long word is quick too.
fn Draft.has_chip_pin_in(self, word: [u8]) -> Bool {
  var rest = word
  while rest.cut('.') is (before, some(after)) {
    for size in @chip_names.name_sizes {
      if size > before.size { continue }
      place = @chip_names.find(before.last_items(size)) else continue
      pins = @chips[place].part.pins
      if pins.name_sizes.any(it => it <= after.size and pins.has(after[..it])) { return true }
    }

    rest = after
  }

  false
}

// `net` is a rail, or the net that's being added.
fn Draft.connect(edit self, net: NetId, label: Str, statement: Statement) {
  other = if find_pin(@chips, @chip_names, label) is some(pin) {
    @listing.connect(pin, net)
  } else if is_passive_pin(@passive_names, label) {
    @connect_passive(net, label)
  } else {
    fail statement.invalid("there's no pin {label}")
  }

  if other is some(id) {
    fail statement.invalid("{label} is already on {@net_names.text(id)}")
  }
}

// If the pin is already on a net, this returns that net and changes nothing.
fn Draft.connect_passive(edit self, net: NetId, label: [u8]) -> NetId? {
  if @passive_labels.find(label) is some(index) { return @passive_nets[index] }
  _ = @passive_labels.add(label)
  @passive_nets.push(net)
  none
}

// A passive part's pins aren't declared, so they may have any names. But a second dot could be the
// next pin's, after a lost space.
fn is_passive_pin(passive_names: NameTable, label: [u8]) -> Bool {
  starts_with_passive_pin(passive_names, label) and label.count(byte => byte == '.') == 1
}

fn starts_with_passive_pin(passive_names: NameTable, label: [u8]) -> Bool {
  (owner, some(name)) = label.cut('.') else return false
  not name.is_empty() and passive_names.has(owner)
}

fn Draft.add_holds(edit self, statement: Statement) {
  usage = "expected: hold low PIN... or hold high PIN..."
  [name, _, ..] = statement.operands else fail statement.invalid(usage)
  level = Level.from_name(name) else fail statement.invalid(usage)
  net_count = @listing.net_count()
  for label in statement.operands[1..] {
    @stated_holds.push(StatedHold { label, level, line: statement.line, net_count })
  }
}

// Adds the stated holds that `holds` doesn't have yet. This is a step of its own because the quick
// reader only knows its pins' nets at the end.
fn Draft.place_holds(self, pin_nets: [u32], edit holds: Map<NetId, Hold>) {
  for stated in @stated_holds[holds.size..] {
    (label, line) = (stated.label[..], stated.line)
    (holder, net) = @find_holder(stated, pin_nets)
      else fail Invalid { line, message: "no earlier net has {label}" }

    if holder is :scanned(pin) and not @can_drive(pin) {
      fail Invalid { line, message: "{label} can't drive, so it can't hold a net" }
    }

    if holds.has(net) {
      fail Invalid { line, message: "{@net_names.text(net)} is already held" }
    }

    holds[net] = Hold { holder, level: stated.level }
  }
}

// Returns none unless a `net` line before the hold has its pin.
fn Draft.find_holder(self, stated: StatedHold, pin_nets: [u32]) -> (Terminal, NetId)? {
  (holder, net) = if find_pin(@chips, @chip_names, stated.label) is some(pin) {
    (Terminal.scanned(pin), NetId(try pin_nets.get(pin)))
  } else {
    label = try @passive_labels.find(stated.label)
    (Terminal.passive(label), @passive_nets[label])
  }

  if is_rail(net) or net >= stated.net_count { none } else { (holder, net) }
}

fn Draft.can_drive(self, pin: PinId) -> Bool {
  chip = @chips[@chips.partition_point(it => it.first_pin <= pin) - 1]
  parts.kind_at(chip.part.kinds, pin - chip.first_pin).can_drive
}

fn Draft.take_listing(edit self) -> Listing { replace(edit @listing, Listing.new()) }

// Every board is made here. The readers aren't proved, so this checks what they've left.
fn Draft.finish(take self, take wiring: Wiring, take waived: Bits) -> Board {
  for dotted in @dotted_nets {
    if dotted.owner_count == @owner_count() { break }  // The rest were checked against every pin.
    @check_net_name(@net_names.text(dotted.net), dotted.line)
  }

  @catalog.end_part()

  var holds = Map<NetId, Hold>()
  @place_holds(wiring.pin_nets, edit holds)
  if holds.any((net, _) => net >= @net_names.size()) { panic("a spare is held") }
  wiring.set_holds(holds)

  var passive_pins = List<PassivePin>()
  for label, net in @passive_nets { passive_pins.push(PassivePin { net, label }) }
  passive_pins.sort_by(pin => pin.net)

  if not rail_count <= @net_names.size() <= wiring.net_count() { panic("a name has no net") }
  check_chips(@chips, wiring.pin_count())
  check_nets(wiring, passive_pins)
  has_rail = has_any_pin(wiring, passive_pins, ground) or has_any_pin(wiring, passive_pins, power)
  if @net_names.size() == rail_count and not has_rail { fail NoConnections {} }

  Board {
    catalog: take @catalog,
    chips: take @chips,
    wiring: Frozen.of(wiring),
    passive_pins,
    waived,
    chip_names: take @chip_names,
    net_names: take @net_names,
    passive_labels: take @passive_labels,
    passive_nets: take @passive_nets,
  }
}

fn check_chips(chips: [Chip], pin_count: Size) {
  claim are_end_to_end(chips, pin_count)

  var end = 0
  for place, chip in chips {
    invariant if place == 0 { end == 0 } else { are_end_to_end(chips[..place], end) }

    if chip.first_pin != end or chip.part.pins.size() == 0 { panic("a chip is out of place") }
    end += chip.part.pins.size()
  }

  if chips.is_empty() or end != pin_count { panic("the chips don't have the chain's pins") }
}

fn check_nets(wiring: Wiring, passive_pins: [PassivePin]) {
  proved require are_in_order(passive_pins)
  claim has_no_bare_net(wiring, passive_pins)

  starts = wiring.starts[..]
  for net in rail_count..starts.size - 1 {
    if starts[net] == starts[net + 1] and not has_passive_pin(passive_pins, net) {
      panic("a net has no pins")
    }
  }
}

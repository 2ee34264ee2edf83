// Reads a board's description, a statement at a time.
part of boards

// A Board's fields while they grow, and what it takes to notice a mistake.
type Draft {
  catalog: Catalog = Catalog.new(),
  chips: List<Chip> = [],
  listing: Listing = Listing.new(),
  chip_names: NameTable = NameTable.new(),
  net_names: NameList = NameList.new(),
  passive_labels: NameTable = NameTable.new(),
  passive_nets: List<NetId> = [],
  passive_names: NameTable = NameTable.new(),
  used_net_names: NameTable = NameTable.new(),  // Only the careful reader puts every net here.
  part_with_id: Map<u32, Text> = Map(),
}

pub data NoChips {}
pub data NoConnections {}

pub fn parse(text: Str) -> Board {
  parse_quickly(text) catch _ { parse_carefully(text) }
}

fn parse_quickly(text: Str) -> Board {
  var reader = QuickReader.new()
  lines = statements.without_marks(text)
  rest = lines[reader.add_head(lines)..]
  reader.add_piece(Piece.of(reader.known(), rest))
  reader.finish()
}

// This stops at the first mistake.
fn parse_carefully(text: Str) -> Board {
  var draft = Draft.new(), late = LateChecks {}
  each_statement(text, statement => {
    draft.read(statement, edit late)
    if late.is_settled() { return }
    waiver_nets = draft.used_net_names.find_all(late.queued_waivers)
    late.settle(draft, draft.listing.pin_nets, waiver_nets) catch e {
      fail statement.invalid(e.message)
    }
  })

  if draft.chips.is_empty() { fail NoChips {} }
  wiring = Wiring.of(draft.take_listing()) else panic("a pin that's listed twice was refused")
  draft.finish(wiring, late)
}

fn Draft.new() -> Draft {
  var draft = Draft {}
  for rail in ["ground", "power"] {
    draft.net_names.push(rail)
    _ = draft.used_net_names.add(rail)
  }

  draft
}

fn Draft.read(edit self, statement: Statement, edit late: LateChecks) {
  if @catalog.read(statement) { return }
  match statement.keyword {
    "chip" => @add_chip(statement, edit late)
    "passive" => @add_passive_parts(statement, edit late)
    "net" => @add_net(statement, edit late)
    "ground" => for label in statement.operands { @connect(ground, label, statement) }
    "power" => for label in statement.operands { @connect(power, label, statement) }
    "hold" => late.add_holds(statement, @net_names.size())
    "waive" => late.add_waivers(statement, @net_names.size())
    else => fail statement.invalid("a board has no statement {statement.keyword}")
  }
}

fn Draft.check_new_name(self, name: Str, statement: Statement) {
  if name.has('.') { fail statement.invalid("the name {name} can't have a dot") }
  if @chip_names.has(name) or @passive_names.has(name) {
    fail statement.invalid("{name} is already on the board")
  }
}

fn Draft.add_chip(edit self, statement: Statement, edit late: LateChecks) {
  [name, part_name] = statement.operands else fail statement.invalid("expected: chip NAME PART")
  part = @catalog.find(part_name, statement)

  // If two parts shared an ID, either could be fitted in the other's place unnoticed.
  owner = @part_with_id.get_or_insert(part.id, part.name)
  if owner != part.name {
    fail statement.invalid("{part.name} has the same ID as {owner}")
  }

  @check_new_name(name, statement)
  _ = @chip_names.add(name)
  first_pin = @listing.pin_count()
  @listing.kinds.append(part.kinds)
  @chips.push(Chip { name, part, first_pin })
  late.queue_names()
}

fn Draft.add_passive_parts(edit self, statement: Statement, edit late: LateChecks) {
  for name in statement.operands {
    @check_new_name(name, statement)
    _ = @passive_names.add(name)
    late.queue_names()
  }
}

fn Draft.add_net(edit self, statement: Statement, edit late: LateChecks) {
  [name, _, ..] = statement.operands else fail statement.invalid("expected: net NAME PIN...")
  if name == "ground" or name == "power" {
    fail statement.invalid("{name} is a rail, so leave out the word net")
  }

  if name.has('.') {
    @check_net_name(name, statement.line)
    late.checked_names.push(DottedName { net: @net_names.size(), line: statement.line })
  }

  if not @used_net_names.add(name) { fail statement.invalid("there's already a net {name}") }
  @net_names.push(name)
  for label in statement.operands[1..] { @connect(@listing.net_count(), label, statement) }
  @listing.end_net()
}

// A net mustn't silently lose its first pin if its name, or the space after that, was left out.
fn Draft.check_net_name(self, name: Str, line: Int) {
  is_chip_pin = find_pin(@chips, @chip_names, name) is not none
  if is_chip_pin or starts_with_passive_pin(@passive_names, name) {
    fail Invalid { line, message: "{name} is a pin, so it can't name a net" }
  }

  if @has_chip_pin_in(name) {
    fail Invalid { line, message: "the name {name} has a pin in it" }
  }
}

// Around each dot, this only tries the sizes that names really have, so a long word is quick too.
fn Draft.has_chip_pin_in(self, word: [u8]) -> Bool {
  var rest = word
  while rest.cut('.') is (before, some(after)) {
    for size in @chip_names.name_sizes {
      if size > before.size { continue }
      place = @chip_names.find(before.last_items(size)) else continue
      pins = @chips[place].part.pins
      if pins.name_sizes.any(it => it <= after.size and pins.has(after[..it])) { return true }
    }

    rest = after
  }

  false
}

// `net` is a rail, or the net that's being added.
fn Draft.connect(edit self, net: NetId, label: Str, statement: Statement) {
  other = if find_pin(@chips, @chip_names, label) is some(pin) {
    @listing.connect(pin, net)
  } else if is_passive_pin(@passive_names, label) {
    @connect_passive(net, label)
  } else {
    fail statement.invalid("there's no pin {label}")
  }

  if other is some(id) {
    fail statement.invalid("{label} is already on {@net_names.text(id)}")
  }
}

// If the pin is already on a net, this returns that net and changes nothing.
fn Draft.connect_passive(edit self, net: NetId, label: [u8]) -> NetId? {
  if @passive_labels.find(label) is some(index) { return @passive_nets[index] }
  _ = @passive_labels.add(label)
  @passive_nets.push(net)
  none
}

// A passive part's pins aren't declared, so they may have any names. But a second dot could be the
// next pin's, after a lost space.
fn is_passive_pin(passive_names: NameTable, label: [u8]) -> Bool {
  starts_with_passive_pin(passive_names, label) and label.count(byte => byte == '.') == 1
}

fn starts_with_passive_pin(passive_names: NameTable, label: [u8]) -> Bool {
  (owner, some(name)) = label.cut('.') else return false
  not name.is_empty() and passive_names.has(owner)
}

fn Draft.take_listing(edit self) -> Listing { replace(edit @listing, Listing.new()) }

// Looks for the mistakes that only the whole description can show. `late` has been settled.
fn Draft.finish(take self, take wiring: Wiring, take late: LateChecks) -> Board {
  late.recheck_names(self)

  passive_pins = @passive_pins()
  has_rail = has_any_pin(wiring, passive_pins, ground) or has_any_pin(wiring, passive_pins, power)
  if @net_names.size() <= rail_count and not has_rail { fail NoConnections {} }

  @into_board(wiring, passive_pins, late)
}

fn Draft.passive_pins(self) -> List<PassivePin> {
  claim are_in_order(result)

  var pins = List<PassivePin>()
  for label, net in @passive_nets { pins.push(PassivePin { net, label }) }
  pins.sort_by(pin => pin.net)
  pins
}

// Every board is made here.
fn Draft.into_board(
  take self,
  take wiring: Wiring,
  take passive_pins: List<PassivePin>,
  take late: LateChecks,
) -> Board {
  proved require are_in_order(passive_pins), has_connection(wiring, passive_pins, @net_names.size())

  check_chips(@chips, wiring.pin_count())
  check_nets(wiring, passive_pins, @net_names.size())
  check_holds(late.holds, @net_names.size())

  @catalog.end_part()
  wiring.set_holds(take late.holds)
  var waived = Bits.zeros(@net_names.size())
  for net in late.waived { waived.set(net) }

  Board {
    catalog: take @catalog,
    chips: take @chips,
    wiring: Frozen.of(wiring),
    passive_pins,
    waived,
    chip_names: take @chip_names,
    net_names: take @net_names,
    passive_labels: take @passive_labels,
    passive_nets: take @passive_nets,
  }
}

// The readers aren't proved, so this and the next two check what they've left. Only a bug in them
// could cause these panics.
fn check_chips(chips: [Chip], pin_count: Size) {
  claim are_end_to_end(chips, pin_count)

  var end = 0
  for place, chip in chips {
    invariant if place == 0 { end == 0 } else { are_end_to_end(chips[..place], end) }

    if chip.first_pin != end or chip.part.pins.size() == 0 { panic("a chip is out of place") }
    end += chip.part.pins.size()
  }

  if chips.is_empty() or end != pin_count { panic("the chips don't have the chain's pins") }
}

fn check_nets(wiring: Wiring, passive_pins: [PassivePin], name_count: Size) {
  proved require are_in_order(passive_pins)
  claim has_no_bare_net(wiring, passive_pins)
  claim rail_count <= name_count <= wiring.net_count()

  if not rail_count <= name_count <= wiring.net_count() { panic("a name has no net") }

  starts = wiring.starts[..]
  for net in rail_count..starts.size - 1 {
    if starts[net] == starts[net + 1] and not has_passive_pin(passive_pins, net) {
      panic("a net has no pins")
    }
  }
}

fn check_holds(holds: Map<NetId, Hold>, name_count: Size) {
  claim every net, _ in holds { net < name_count }

  if holds.any((net, _) => net >= name_count) { panic("a spare is held") }
}

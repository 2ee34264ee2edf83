// A board's intended connections, or nets, and the reader of its description.
import ./parts { Catalog, Part, PinKind }
import ./statements { Invalid, Statement, each_statement }

// Pins are numbered along the whole chain, starting nearest TDO.
pub type PinId = Size
pub type NetId = Size

// Every board's first two nets are its rails.
pub const ground = 0
pub const power = 1

pub fn is_rail(net: NetId) -> Bool { net == ground or net == power }

pub data Chip { name: Text, part: Part }
pub data Pin { label: Text, kind: PinKind, net: NetId }

pub data Hold { holder: Text, is_low: Bool }  // with the holder's label

pub data Net {
  name: Text,
  pins: List<PinId> = [],
  passive_pins: List<Text> = [],  // the pins of parts that have no test register
  is_spare: Bool = false,
  hold: Hold? = none,
  has_waiver: Bool = false,
}

// Neither a spare pin nor an unused rail is an intended connection.
pub fn Net.is_connection(self) -> Bool {
  not @is_spare and not (@pins.is_empty() and @passive_pins.is_empty())
}

pub fn Net.is_held_low(self) -> Bool { @hold?.is_low == true }

// What a label such as U1.A4 names.
pub type Terminal = scanned(PinId) | passive(NetId)

pub data Board {
  catalog: Catalog,
  chips: List<Chip>,  // starting nearest TDO
  pins: List<Pin>,
  nets: List<Net>,
  terminals: Map<Text, Terminal>,
}

pub fn Board.net_of(self, terminal: Terminal) -> NetId {
  match terminal {
    :scanned(pin) => @pins[pin].net
    :passive(net) => net
  }
}

type LoosePin { label: Text, kind: PinKind, net: NetId? = none }

type Draft {
  catalog: Catalog = Catalog.new(),
  chips: List<Chip> = [],
  pins: List<LoosePin> = [],
  nets: List<Net> = [Net { name: "ground" }, Net { name: "power" }],
  terminals: Map<Text, Terminal> = Map(),
  is_passive: Map<Text, Bool> = Map(),  // by the name of each chip and passive part
  net_lines: Map<Text, Int> = Map(),    // by the name of each net
  part_with_id: Map<u32, Text> = Map(),
}

pub data NoChips {}
pub data NoConnections {}

pub fn parse(text: Str) -> Board {
  var draft = Draft {}
  each_statement(text, statement => draft.read(statement))
  if draft.chips.is_empty() { fail NoChips {} }
  for name, line in draft.net_lines { draft.check_net_name(name, line) }
  draft.catalog.end_part()
  board = finish(draft)
  if not board.nets.any(net => net.is_connection()) { fail NoConnections {} }
  board
}

fn Draft.read(edit self, statement: Statement) {
  if @catalog.read(statement) { return }
  match statement.keyword {
    "chip" => @add_chip(statement)
    "passive" => for name in statement.operands { @add_name(name, true, statement) }
    "net" => @add_net(statement)
    "ground" => @connect_all(ground, statement.operands, statement)
    "power" => @connect_all(power, statement.operands, statement)
    "hold" => @add_holds(statement)
    "waive" => @add_waivers(statement)
    else => fail statement.invalid("a board has no statement {statement.keyword}")
  }
}

fn Draft.add_name(edit self, name: Str, is_passive: Bool, statement: Statement) {
  if name.has('.') { fail statement.invalid("the name {name} can't have a dot") }
  if @is_passive.has(name) { fail statement.invalid("{name} is already on the board") }
  @is_passive[name] = is_passive
}

fn Draft.add_chip(edit self, statement: Statement) {
  [name, part_name] = statement.operands else fail statement.invalid("expected: chip NAME PART")
  part = @catalog.find(part_name, statement)

  // If two parts shared an ID, either could be fitted in the other's place unnoticed.
  owner = @part_with_id.get_or_insert(part.id, part.name)
  if owner != part.name {
    fail statement.invalid("{part.name} has the same ID as {owner}")
  }

  @add_name(name, false, statement)
  for pin_name, kind in part.pins {
    label = "{name}.{pin_name}"
    @terminals[label] = :scanned(@pins.size)
    @pins.push(LoosePin { label, kind })
  }

  @chips.push(Chip { name, part })
}

fn Draft.add_net(edit self, statement: Statement) {
  [name, _, ..] = statement.operands else fail statement.invalid("expected: net NAME PIN...")
  if name == "ground" or name == "power" {
    fail statement.invalid("{name} is a rail, so leave out the word net")
  }

  @check_net_name(name, statement.line)
  if @net_lines.has(name) { fail statement.invalid("there's already a net {name}") }
  @net_lines[name] = statement.line
  @nets.push(Net { name })
  @connect_all(@nets.size - 1, statement.operands[1..], statement)
}

// A net mustn't silently lose its first pin if its name, or the space after that, was left out.
fn Draft.check_net_name(self, name: Str, line: Int) {
  if @terminals.has(name) or @starts_with_passive_pin(name) {
    fail Invalid { line, message: "{name} is a pin, so it can't name a net" }
  }

  if name.has('.') and @pins.any(pin => name.contains(pin.label)) {
    fail Invalid { line, message: "the name {name} has a pin in it" }
  }
}

fn Draft.connect_all(edit self, net: NetId, labels: [Str], statement: Statement) {
  for label in labels {
    if @connect(net, label, statement) is some(other) {
      fail statement.invalid("{label} is already on {@nets[other].name}")
    }
  }
}

// If the pin is already on a net, this returns that net and changes nothing.
fn Draft.connect(edit self, net: NetId, label: Str, statement: Statement) -> NetId? {
  match @terminals.get(label) {
    some(:passive(other)) => return other
    some(:scanned(pin)) => {
      if @pins[pin].net is some(other) { return other }
      @pins[pin].net = net
      @nets[net].pins.push(pin)
    }
    none => {
      if not @is_passive_pin(label) { fail statement.invalid("there's no pin {label}") }
      @terminals[label] = :passive(net)
      @nets[net].passive_pins.push(label)
    }
  }

  none
}

fn Draft.add_holds(edit self, statement: Statement) {
  if statement.operands.size < 2 or statement.operands[0] is not "low" | "high" {
    fail statement.invalid("expected: hold low PIN... or hold high PIN...")
  }

  for label in statement.operands[1..] {
    edit net = @nets[2..].first_where(it => {
      it.passive_pins.has(label) or it.pins.any(pin => @pins[pin].label == label)
    }) else fail statement.invalid("no earlier net has {label}")

    if @terminals.get(label) is some(:scanned(pin)) and @pins[pin].kind == :input {
      fail statement.invalid("{label} can't drive, so it can't hold a net")
    }

    if net.hold is not none { fail statement.invalid("{net.name} is already held") }
    net.hold = Hold { holder: label, is_low: statement.operands[0] == "low" }
  }
}

fn Draft.add_waivers(edit self, statement: Statement) {
  if statement.operands.is_empty() { fail statement.invalid("expected: waive NAME...") }
  for name in statement.operands {
    edit net = @nets.first_where(it => it.name == name)
      else fail statement.invalid("there's no earlier net {name}")

    net.has_waiver = true
  }
}

// A passive part's pins aren't declared, so they may have any names, with only the one dot.
fn Draft.is_passive_pin(self, label: Str) -> Bool {
  @starts_with_passive_pin(label) and label.count(".") == 1
}

fn Draft.starts_with_passive_pin(self, label: Str) -> Bool {
  (owner, some(name)) = label.cut('.') else return false
  not name.is_empty() and @is_passive.get(owner) == true
}

// Gives each unconnected pin a spare net of its own, so that a bridge to it is found like any
// other.
fn finish(take draft: Draft) -> Board {
  Draft { catalog, chips, pins: loose_pins, nets: named_nets, terminals, .. } = take draft
  var pins = List<Pin>(), nets = named_nets
  for id, pin in take loose_pins {
    net = pin.net else nets.size
    if pin.net is none {
      nets.push(Net { name: pin.label, pins: [id], is_spare: true })
    }

    pins.push(Pin { label: pin.label, kind: pin.kind, net })
  }

  Board { catalog, chips, pins, nets, terminals }
}

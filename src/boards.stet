// A board's chips and intended connections, or nets, with the names that its description gives.
part reading, quick_reading, net_lines, late_checks

import masks
import parallel
import ./bits { Bits }
import ./names { NameList, NameTable, max_short_size }
import ./parts { Catalog, Part }
import ./statements { Invalid, Statement, each_statement }
import ./nets {
  Hold, Level, Listing, NetId, PinId, Terminal, Wiring, ground, is_rail, power, rail_count,
}

pub data Chip { name: Text, part: Frozen<Part>, first_pin: PinId }

// A pin of a part that has no test register. `label` is its index in the board's `passive_labels`.
pub data PassivePin { net: NetId, label: Size }

// The nets that have no names come last. Each is one spare pin's.
pub type Board {
  pub readonly catalog: Catalog,
  pub readonly chips: List<Chip>,  // starting nearest TDO
  pub readonly wiring: Frozen<Wiring>,
  pub readonly passive_pins: List<PassivePin>,
  waived: Bits,  // for each net that has a name
  chip_names: NameTable,
  net_names: NameList,
  passive_labels: NameTable,
  passive_nets: List<NetId>,  // for each of those labels
}
  // Every board is well formed, however its description was read.
  claim are_end_to_end(@chips, @wiring.pin_count())
  claim rail_count <= @net_names.size() <= @wiring.net_count()
  claim are_in_order(@passive_pins)
  claim has_no_bare_net(@wiring, @passive_pins)
  claim has_connection(@wiring, @passive_pins, @net_names.size())
  claim every net, _ in @wiring.holds { net < @net_names.size() }
  claim not @catalog.is_unfinished  // So no other file can add to its parts.

// Each chip's pins follow the last one's, and together they're the whole chain's.
pub spec fn are_end_to_end(chips: [Chip], pin_count: Int) -> Bool {
  chips.size > 0 and chips[0].first_pin == 0 and every place, chip in chips {
    end = if place + 1 < chips.size { chips[place + 1].first_pin } else { pin_count }
    chip.first_pin < end and chip.first_pin + chip.part.pins.size() == end
  }
}

spec fn are_in_order(passive_pins: [PassivePin]) -> Bool {
  every later, pin in passive_pins {
    every at in 0..later { passive_pins[at].net <= pin.net }
  }
}

// A net has at least one pin of some sort, unless it's a rail.
spec fn has_no_bare_net(wiring: Wiring, passive_pins: [PassivePin]) -> Bool {
  every net in rail_count..wiring.net_count() {
    wiring.starts[net] < wiring.starts[net + 1] or any pin in passive_pins { pin.net == net }
  }
}

// There's a named net besides the rails, or a rail has a pin of some sort.
spec fn has_connection(wiring: Wiring, passive_pins: [PassivePin], first_spare: Int) -> Bool {
  first_spare > rail_count or any rail in 0..rail_count {
    wiring.rail_pins[rail].size > 0 or any pin in passive_pins { pin.net == rail }
  }
}

pub fn Board.first_spare(self) -> NetId { @net_names.size() }
pub fn Board.is_spare(self, net: NetId) -> Bool { net >= @first_spare() }

pub fn Board.has_waivers(self) -> Bool { @waived.words.any(word => word != 0) }

// Whether a `waive` line names the net.
pub fn Board.has_waiver(self, net: NetId) -> Bool { net < @waived.size and @waived.get(net) }

// Neither a spare pin nor an unused rail is an intended connection.
pub spec fn Board.is_connection_spec(self, net: Int) -> Bool {
  if not 0 <= net < rail_count { return rail_count <= net < @first_spare() }
  @wiring.rail_pins[net].size > 0 or any pin in @passive_pins { pin.net == net }
}

pub fn Board.is_connection(self, net: NetId) -> Bool {
  claim result == @is_connection_spec(net)

  if not is_rail(net) { return not @is_spare(net) }
  has_any_pin(@wiring, @passive_pins, net)
}

fn has_any_pin(wiring: Wiring, passive_pins: [PassivePin], net: NetId) -> Bool {
  proved require are_in_order(passive_pins)

  not wiring.pins_on(net).is_empty() or has_passive_pin(passive_pins, net)
}

fn has_passive_pin(passive_pins: [PassivePin], net: NetId) -> Bool {
  proved require are_in_order(passive_pins)
  claim result == any pin in passive_pins { pin.net == net }

  passive_pins.get(passive_pins.partition_point(pin => pin.net < net))?.net == net
}

pub fn Board.passive_pins_on(self, net: NetId) -> [PassivePin] {
  rest = @passive_pins[@passive_pins.partition_point(pin => pin.net < net)..]
  rest[..rest.find_where(pin => pin.net != net) else rest.size]
}

pub fn Board.find_chip(self, name: Str) -> Size? { @chip_names.find(name) }

fn find_pin(chips: [Chip], chip_names: NameTable, label: [u8]) -> PinId? {
  (owner, name) = label.cut('.')
  chip = chips[try chip_names.find(owner)]
  chip.first_pin + try chip.part.pins.find(try name)
}

// Finds what a label such as U1.A4 names.
pub fn Board.find_terminal(self, label: Str) -> Terminal? {
  if find_pin(@chips, @chip_names, label) is some(pin) { return :scanned(pin) }
  :passive(try @passive_labels.find(label))
}

pub fn Board.net_of(self, terminal: Terminal) -> NetId {
  match terminal {
    :scanned(pin) => @wiring.net_of(pin)
    :passive(label) => @passive_nets[label]
  }
}

fn Board.write_label(self, pin: PinId, edit out: List<u8>) {
  place = @chips.partition_point(chip => chip.first_pin <= pin) - 1
  @chip_names.list.write(place, edit out)
  out.push('.')
  @chips[place].part.pins.list.write(pin - @chips[place].first_pin, edit out)
}

pub inline fn Board.write_terminal(self, terminal: Terminal, edit out: List<u8>) {
  match terminal {
    :scanned(pin) => @write_label(pin, edit out)
    :passive(label) => @passive_labels.list.write(label, edit out)
  }
}

pub inline fn Board.prefetch(self, net: NetId) {
  @wiring.prefetch(net)
  @net_names.prefetch(net)
}

// A spare net is named for its pin.
pub fn Board.write_net_name(self, net: NetId, edit out: List<u8>) {
  if @is_spare(net) {
    @write_label(@wiring.pins_on(net)[0], edit out)
  } else {
    @net_names.write(net, edit out)
  }
}

pub fn Board.label(self, pin: PinId) -> Text { written((edit out) => @write_label(pin, edit out)) }

pub fn Board.net_name(self, net: NetId) -> Text {
  written((edit out) => @write_net_name(net, edit out))
}

fn written(write: fn(edit List<u8>)) -> Text {
  var bytes = List<u8>()
  write(edit bytes)
  bytes.into_text() else panic("names come from a text")
}

// A board's chips and intended connections, or nets, with the names that its description gives.
part reading, quick_reading, net_lines

import masks
import parallel
import ./bits
import ./names { NameList, NameTable, max_short_size }
import ./parts { Catalog, Part }
import ./statements { Statement, each_statement }
import ./nets { Listing, NetId, PinId, Wiring, ground, is_rail, power }

pub data Chip { name: Text, part: Frozen<Part>, first_pin: PinId }

// A pin of a part that has no test register. `label` is its index in the board's `passive_labels`.
pub data PassivePin { net: NetId, label: Size }

// What a label such as U1.A4 names.
pub type Terminal = scanned(PinId) | passive(NetId)

// The nets that have no names come last. Each is one spare pin's.
pub type Board {
  pub readonly catalog: Catalog = Catalog.new(),
  pub readonly chips: List<Chip> = [],  // starting nearest TDO
  pub readonly wiring: Frozen<Wiring> =
    Frozen.of(Wiring.of(Listing.new()) else panic("it has no pins")),
  pub readonly passive_pins: List<PassivePin> = [],  // in the order of their nets
  chip_names: NameTable = NameTable.new(),
  net_names: NameList = NameList.new(),
  passive_labels: NameTable = NameTable.new(),
  passive_nets: List<NetId> = [],  // for each of those labels
}

// A net has at least one pin of some sort, unless it's a rail.
pub spec fn is_well_formed(board: Board) -> Bool {
  2 <= board.first_spare() <= board.wiring.net_count()
    and every net in 2..board.wiring.net_count() {
      not board.wiring.pins_on(net).is_empty() or board.passive_pins.any(pin => pin.net == net)
    }
}

pub fn Board.first_spare(self) -> NetId { @net_names.size() }
pub fn Board.is_spare(self, net: NetId) -> Bool { net >= @first_spare() }

// Neither a spare pin nor an unused rail is an intended connection.
pub fn Board.is_connection(self, net: NetId) -> Bool {
  if not is_rail(net) { return not @is_spare(net) }
  not (@wiring.pins_on(net).is_empty() and @passive_pins_on(net).is_empty())
}

pub fn Board.passive_pins_on(self, net: NetId) -> [PassivePin] {
  rest = @passive_pins[@passive_pins.partition_point(pin => pin.net < net)..]
  rest[..rest.find_where(pin => pin.net != net) else rest.size]
}

pub fn Board.find_chip(self, name: Str) -> Size? { @chip_names.find(name) }

fn Board.find_pin(self, label: [u8]) -> PinId? {
  (owner, name) = label.cut('.')
  chip = @chips[try @chip_names.find(owner)]
  chip.first_pin + try chip.part.pins.find(try name)
}

pub fn Board.find_terminal(self, label: Str) -> Terminal? {
  if @find_pin(label) is some(pin) { return :scanned(pin) }
  :passive(@passive_nets[try @passive_labels.find(label)])
}

pub fn Board.net_of(self, terminal: Terminal) -> NetId {
  match terminal {
    :scanned(pin) => @wiring.net_of(pin)
    :passive(net) => net
  }
}

pub fn Board.write_label(self, pin: PinId, edit out: List<u8>) {
  place = @chips.partition_point(chip => chip.first_pin <= pin) - 1
  @chip_names.list.write(place, edit out)
  out.push('.')
  @chips[place].part.pins.list.write(pin - @chips[place].first_pin, edit out)
}

pub fn Board.write_passive_label(self, pin: PassivePin, edit out: List<u8>) {
  @passive_labels.list.write(pin.label, edit out)
}

pub inline fn Board.prefetch(self, net: NetId) {
  @wiring.prefetch(net)
  @net_names.prefetch(net)
}

// A spare net is named for its pin.
pub fn Board.write_net_name(self, net: NetId, edit out: List<u8>) {
  if @is_spare(net) {
    @write_label(@wiring.pins_on(net)[0], edit out)
  } else {
    @net_names.write(net, edit out)
  }
}

pub fn Board.label(self, pin: PinId) -> Text { written((edit out) => @write_label(pin, edit out)) }

pub fn Board.net_name(self, net: NetId) -> Text {
  written((edit out) => @write_net_name(net, edit out))
}

fn written(write: fn(edit List<u8>)) -> Text {
  var bytes = List<u8>()
  write(edit bytes)
  bytes.into_text() else panic("names come from a text")
}

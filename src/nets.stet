// Which of the chain's pins are meant to be connected, in flat lists and without any names.
import ./bits { Bits }
import ./parts { PinKind }

// Pins are numbered along the whole chain, starting nearest TDO.
pub type PinId = Size
pub type NetId = Size

// Every board's first two nets are its rails.
pub const ground = 0
pub const power = 1

pub fn is_rail(net: NetId) -> Bool { net == ground or net == power }

// What `pin_nets` has for a pin that isn't on a net yet.
pub const loose: u32 = 0xffff_ffff

// The pins of net n are in `members`, from `starts[n]` up to `starts[n + 1]`. A rail's are kept
// apart, since any statement may add to them.
pub data Wiring {
  kinds: Bits = Bits.new(),  // as in a Part
  pin_nets: List<u32> = [],
  rail_pins: [List<u32>; 2] = [[], []],
  members: List<u32> = [],
  starts: List<u32> = [0, 0, 0],
}

pub inline fn Wiring.pin_count(self) -> Size { @kinds.size / 2 }
pub inline fn Wiring.net_count(self) -> Size { @starts.size - 1 }
pub inline fn Wiring.net_of(self, pin: PinId) -> NetId { @pin_nets[pin] }
pub inline fn Wiring.kind_of(self, pin: PinId) -> PinKind { parts.kind_at(@kinds, pin) }

// In the order that the description lists them.
pub inline fn Wiring.pins_on(self, net: NetId) -> [u32] {
  if is_rail(net) { @rail_pins[net][..] } else { @members[@starts[net]..@starts[net + 1]] }
}

// Makes the pins that were added to `kinds` loose. When the chips come before the nets, as is
// usual, the long lists are made just once.
pub fn Wiring.make_room(edit self) {
  if @pin_nets.size == @pin_count() { return }
  if @pin_nets.is_empty() {
    @pin_nets.reserve_exact(@pin_count())
    @members.reserve_exact(@pin_count())
    @starts.reserve_exact(@pin_count() / 2)
  }

  @pin_nets.grow_to(@pin_count(), loose)
}

// `net` is a rail, or the one that `end_net` will make next.
pub fn Wiring.connect(edit self, pin: PinId, net: NetId) {
  @pin_nets[pin] = u32(net)
  if is_rail(net) { @rail_pins[net].push(u32(pin)) } else { @members.push(u32(pin)) }
}

// Makes a net of the members that were added since the last one.
pub inline fn Wiring.end_net(edit self) { @starts.push(u32(@members.size)) }

// Adds a net for the members between each two of `starts`. Their pins stay loose until `tell_pins`.
pub fn Wiring.add_nets(edit self, members: [u32], starts: [u32]) {
  @make_room()
  offset = @members.size - Int(starts[0])
  @members.extend(members[starts[0]..starts[starts.size - 1]])
  for start in starts[1..] { @starts.push(u32(offset + start)) }
}

// Puts each member on its net.
pub fn Wiring.tell_pins(edit self) {
  @make_room()
  for net in 2..@net_count() {
    for pin in @members[@starts[net]..@starts[net + 1]] { @pin_nets[pin] = u32(net) }
  }
}

// Once no pin is loose, each is listed at least once, so any more mean that one is listed twice.
pub fn Wiring.has_repeat(self) -> Bool {
  @members.size + @rail_pins[ground].size + @rail_pins[power].size > @pin_count()
}

// Gives each loose pin a net of its own, so that a bridge to it is found like any other.
pub fn Wiring.add_spare_nets(edit self) {
  @make_room()
  for pin in 0..@pin_count() {
    if @pin_nets[pin] != loose { continue }
    @connect(pin, @net_count())
    @end_net()
  }
}

// Which of the chain's pins are meant to be connected, in flat lists and without any names.
import masks
import ./bits { Bits }
import ./parts { PinKind }

// Pins are numbered along the whole chain, starting nearest TDO.
pub type PinId = Size
pub type NetId = Size

// Every board's first two nets are its rails.
pub const ground = 0
pub const power = 1

pub fn is_rail(net: NetId) -> Bool { net == ground or net == power }

// What `pin_nets` has for a pin that isn't on a net yet.
pub const loose: u32 = 0xffff_ffff

// The pins of net n are in `members`, from `starts[n]` up to `starts[n + 1]`. A rail's are kept
// apart, since any statement may add to them.
pub data Wiring {
  kinds: Bits = Bits.new(),  // as in a Part
  pin_nets: List<u32> = [],
  rail_pins: [List<u32>; 2] = [[], []],
  members: List<u32> = [],
  starts: List<u32> = [0, 0, 0],
}

// The lists agree: each pin is listed once, on the net that it's said to be on.
pub spec fn is_consistent(wiring: Wiring) -> Bool {
  wiring.kinds.size == 2 * wiring.pin_nets.size
    and wiring.starts.size >= 3
    and (every net in 0..wiring.starts.size - 1 {
      wiring.starts[net] <= wiring.starts[net + 1] <= wiring.members.size
    })
    and (every net in 0..wiring.starts.size - 1 {
      every pin in wiring.pins_on(net) { wiring.pin_nets.get(pin) == u32(net) }
    })
    and (every pin, net in wiring.pin_nets {
      net < wiring.starts.size - 1 and wiring.pins_on(net).count(it => it == pin) == 1
    })
}

pub inline fn Wiring.pin_count(self) -> Size { @kinds.size / 2 }
pub inline fn Wiring.net_count(self) -> Size { @starts.size - 1 }
pub inline fn Wiring.net_of(self, pin: PinId) -> NetId { @pin_nets[pin] }
pub inline fn Wiring.kind_of(self, pin: PinId) -> PinKind { parts.kind_at(@kinds, pin) }

// In the order that the description lists them.
pub inline fn Wiring.pins_on(self, net: NetId) -> [u32] {
  if is_rail(net) { @rail_pins[net][..] } else { @members[@starts[net]..@starts[net + 1]] }
}

// How many nets ahead to prefetch, when only a few of the board's are visited.
pub const lookahead = 8

pub inline fn Wiring.prefetch(self, net: NetId) { @members.prefetch(@starts[net]) }

// Makes the pins that were added to `kinds` loose. When the chips come before the nets, as is
// usual, the long lists are made just once.
pub fn Wiring.make_room(edit self) {
  if @pin_nets.size == @pin_count() { return }
  if @pin_nets.is_empty() {
    @pin_nets.reserve_exact(@pin_count())
    @members.reserve_exact(@pin_count())
    @starts.reserve_exact(@pin_count() / 2)
  }

  @pin_nets.grow_to(@pin_count(), loose)
}

// `net` is a rail, or the one that `end_net` will make next.
pub fn Wiring.connect(edit self, pin: PinId, net: NetId) {
  @pin_nets[pin] = u32(net)
  if is_rail(net) { @rail_pins[net].push(u32(pin)) } else { @members.push(u32(pin)) }
}

// Makes a net of the members that were added since the last one.
pub inline fn Wiring.end_net(edit self) { @starts.push(u32(@members.size)) }

// Adds a net for the members between each two of `starts`. Their pins stay loose until `tell_pins`.
pub fn Wiring.add_nets(edit self, members: [u32], starts: [u32]) {
  @make_room()
  offset = @members.size - Int(starts[0])
  @members.extend(members[starts[0]..starts[starts.size - 1]])
  for start in starts[1..] { @starts.push(u32(offset + start)) }
}

const run_size = 1024

// Puts each member on its net.
pub fn Wiring.tell_pins(edit self) {
  @make_room()

  // Nets are short, so the end of a loop for each would be mispredicted. This marks where they end
  // in a run of members, and then goes through the run.
  var next_net = 2
  for first in 0..@members.size by run_size {
    pins = @members[first..min(first + run_size, @members.size)]
    var net = u32(next_net), ends = [u32(0); run_size]
    for end in @starts[next_net + 1..] {
      if end >= first + pins.size { break }
      ends[end - first] += 1
      next_net += 1
    }

    for at, pin in pins {
      if at + 16 < pins.size { @pin_nets.prefetch(pins[at + 16]) }
      net += ends[at]
      @pin_nets[pin] = net
    }
  }
}

// Once no pin is loose, each is listed at least once, so any more mean that one is listed twice.
pub fn Wiring.has_repeat(self) -> Bool {
  @members.size + @rail_pins[ground].size + @rail_pins[power].size > @pin_count()
}

// Gives each loose pin a net of its own, so that a bridge to it is found like any other.
pub simd fn Wiring.add_spare_nets(edit self) {
  @make_room()
  for first in 0..@pin_nets.size by 64 {
    bits.each_one(loose_pins(@pin_nets[first..]), at => {
      @pin_nets[first + at] = u32(@net_count())
      @members.push(u32(first + at))
      @end_net()
    })
  }
}

// Has a bit for each of the first 64 pins that's loose.
inline fn loose_pins(pin_nets: [u32]) -> u64 {
  if pin_nets.size >= 64 { return masks.bitmask_x64(k => pin_nets[k] == loose) }
  masks.bitmask_x64(k => pin_nets.get(k) == loose)
}

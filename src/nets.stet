// Which of the chain's pins are meant to be connected, in flat lists and without any names.
part listing, holds

import masks
import ./bits { Bits, Width }
import ./cells { Cells }
import ./parts { PinKind }
import ./protocol { level_cells }

// Pins are numbered along the whole chain, starting nearest TDO.
pub type PinId = Size
pub type NetId = Size

// Every board's first two nets are its rails.
pub const ground = 0
pub const power = 1
pub const rail_count = 2

pub fn is_rail(net: NetId) -> Bool { net == ground or net == power }

// A pin of any sort. A passive part's is known by its index in the board's `passive_labels`.
pub type Terminal = scanned(PinId) | passive(label: Size)

// The pins of net n are in `members`, from `starts[n]` up to `starts[n + 1]`. A rail's are kept
// apart, since any statement may add to them.
pub type Wiring {
  pub readonly kinds: Bits,  // as in a Part
  pub readonly pin_nets: List<u32>,
  pub readonly rail_pins: [List<u32>; rail_count],
  pub readonly members: List<u32>,
  pub readonly starts: List<u32>,
  pub readonly holds: Map<NetId, Hold> = Map(),
  pub readonly has_low_hold: Bool = false,
}
  claim @kinds.size == 2 * @pin_nets.size and are_starts(@starts, @members.size)
  claim every pin in 0..@pin_nets.size { @kinds.has(2 * pin) or @kinds.has(2 * pin + 1) }
  claim every pin in @members { pin < @pin_nets.size }
  claim is_consistent(@pin_nets, @rail_pins, @members, @starts)
  claim are_holds(@holds, @has_low_hold, @kinds, @pin_nets, @starts.size - 1)

spec fn are_starts(starts: [u32], member_count: Int) -> Bool {
  starts.size > rail_count
    and starts[rail_count] == 0
    and starts[starts.size - 1] == member_count
    and every later in 0..starts.size {
      every net in 0..later { starts[net] <= starts[later] }
    }
}

spec fn listed_on(
  rail_pins: [List<u32>; rail_count],
  members: [u32],
  starts: [u32],
  net: Int,
) -> [u32] {
  if 0 <= net < rail_count { return rail_pins[net] }
  if not (rail_count <= net < starts.size - 1 and starts[net] <= starts[net + 1] <= members.size) {
    return []
  }

  members[starts[net]..starts[net + 1]]
}

// The lists agree: each pin is listed once, on the net that it's said to be on.
spec fn is_consistent(
  pin_nets: [u32],
  rail_pins: [List<u32>; rail_count],
  members: [u32],
  starts: [u32],
) -> Bool {
  opaque

  (every pin, net in pin_nets {
    any it in listed_on(rail_pins, members, starts, net) { it == pin }
  })
    and every net in 0..starts.size - 1 {
      pins = listed_on(rail_pins, members, starts, net)
      every at, pin in pins {
        pin < pin_nets.size
          and pin_nets[pin] == net
          and every earlier in 0..at { pins[earlier] != pin }
      }
    }
}

pub inline fn Wiring.pin_count(self) -> Size { @kinds.size / 2 }
pub inline fn Wiring.net_count(self) -> Size { @starts.size - 1 }

pub inline fn Wiring.net_of(self, pin: PinId) -> NetId {
  claim result == @pin_nets[pin]
    and result < @net_count()
    and any it in @listed(result) { it == pin }

  @pin_nets[pin]
}

pub inline fn Wiring.kind_of(self, pin: PinId) -> PinKind {
  claim result.can_read == @reads(pin) and result.can_drive == @drives(pin)

  parts.kind_at(@kinds, pin)
}

// In the order that the description lists them.
pub inline fn Wiring.pins_on(self, net: NetId) -> [u32] {
  claim result == @listed(net)

  if is_rail(net) { @rail_pins[net][..] } else { @members[@starts[net]..@starts[net + 1]] }
}

pub spec fn Wiring.listed(self, net: Int) -> [u32] {
  claim every pin in result { pin < @pin_nets.size and @pin_nets[pin] == net }
  claim every at, pin in result {
    every earlier in 0..at { result[earlier] != pin }
  }

  listed_on(@rail_pins, @members, @starts, net)
}

// As `net_of`, but for any number.
pub spec fn Wiring.net_at(self, pin: Int) -> NetId { @pin_nets.get(pin) else ground }

// `readers` has the level cells of just the pins that read.
pub spec fn Wiring.are_readers(self, readers: Cells) -> Bool {
  every pin: Int { readers.has(2 * pin) == @reads(pin) }
}

pub spec fn Wiring.reads(self, pin: Int) -> Bool { @kinds.has(2 * pin) }
pub spec fn Wiring.drives(self, pin: Int) -> Bool { @kinds.has(2 * pin + 1) }

pub proof fn is_on_its_net(wiring: Wiring, pin: Int) {
  require 0 <= pin < wiring.pin_nets.size
  claim wiring.pin_nets[pin] < wiring.net_count()
  claim any it in wiring.listed(wiring.pin_nets[pin]) { it == pin }
}

// How many nets ahead to prefetch, when only a few of the board's are visited.
pub const lookahead = 8

pub inline fn Wiring.prefetch(self, net: NetId) { @members.prefetch(@starts[net]) }

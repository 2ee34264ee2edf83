// Nets that are kept at one level all through the test.
part of nets

pub type Level = low | high

// The holder is the net's only driver.
pub data Hold { holder: Terminal, level: Level }

spec fn is_hold(net: Int, hold: Hold, kinds: Bits, pin_nets: [u32], net_count: Int) -> Bool {
  rail_count <= net < net_count and match hold.holder {
    :scanned(pin) => pin < pin_nets.size and pin_nets[pin] == net and kinds.has(2 * pin + 1)
    :passive(_) => true
  }
}

spec fn are_holds(
  holds: Map<NetId, Hold>,
  has_low_hold: Bool,
  kinds: Bits,
  pin_nets: [u32],
  net_count: Int,
) -> Bool {
  opaque

  every net, hold in holds {
    is_hold(net, hold, kinds, pin_nets, net_count) and (has_low_hold or hold.level == :high)
  }
}

pub fn Wiring.set_holds(edit self, take holds: Map<NetId, Hold>) {
  for net, hold in holds {
    if not rail_count <= net < @net_count() { panic("a hold has no net") }
    if hold.holder is :scanned(pin) and (@net_of(pin) != net or not @kind_of(pin).can_drive) {
      panic("a holder can't drive its net")
    }
  }

  @has_low_hold = holds.any((_, hold) => hold.level == :low)
  @holds = holds
}

pub spec fn Wiring.hold_at(self, net: Int) -> Hold? {
  opaque

  claim if result is some(hold) {
    is_hold(net, hold, @kinds, @pin_nets, @net_count()) and (@has_low_hold or hold.level == :high)
  }

  @holds.get(try NetId.of(net))
}

pub inline fn Wiring.hold_on(self, net: NetId) -> Hold? {
  claim result == @hold_at(net)

  if @holds.is_empty() { none } else { @holds.get(net) }
}

pub spec fn Wiring.is_held(self, net: Int) -> Bool { @hold_at(net) is not none }
pub spec fn Wiring.is_held_low(self, net: Int) -> Bool { @hold_at(net)?.level == :low }

pub spec fn Wiring.is_holder(self, pin: Int) -> Bool {
  @hold_at(@net_at(pin))?.holder is some(:scanned(holder)) and holder == pin
}

pub spec fn Wiring.is_low_holder_spec(self, pin: Int) -> Bool {
  @is_holder(pin) and @is_held_low(@net_at(pin))
}

pub inline fn Wiring.is_low_holder(self, pin: PinId) -> Bool {
  claim result == @is_low_holder_spec(pin)

  @hold_on(@net_of(pin)) == Hold { holder: :scanned(pin), level: :low }
}

// On a flawless board, the net is low all through the test.
pub spec fn Wiring.should_be_low_spec(self, net: Int) -> Bool { net == ground or @is_held_low(net) }

pub inline fn Wiring.should_be_low(self, net: NetId) -> Bool {
  claim result == @should_be_low_spec(net)

  net == ground or @hold_on(net)?.level == :low
}

// Whether only ground could keep this net low at rest. No holder beats a rail.
pub inline fn Wiring.low_means_ground(self, net: NetId) -> Bool {
  is_rail(net) or not @has_low_hold
}

// Returns ground, and then each net that's held low, in order.
pub fn Wiring.low_nets(self) -> List<NetId> {
  claim every net: NetId { result.has(net) == @should_be_low_spec(net) }

  var low: List<NetId> = [ground]
  for net, hold in @holds {
    if hold.level == :low { low.push(net) }
  }

  low.sorted()
}

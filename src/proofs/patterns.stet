// Lemmas about codes, and about how a round is laid out in lines.
part of patterns

// Each driver pulls low in some pattern in which any other doesn't.
pub proof fn codes_are_apart(codes: Codes, a: Size, b: Size) {
  require a < codes.count, b < codes.count
  claim codes.is_low(a, 0) or codes.is_low(a, codes.width)
  claim a == b or any number in 0..64 { codes.is_low(a, number) and not codes.is_low(b, number) }

  if a != b {
    at = masks.first_set_bit(u64(a) ^ u64(b))
    prove at < codes.width and has_bit(u64(a), at) != has_bit(u64(b), at)
  }
}

// What a line's planes and `reached` say about one of its pins.
proof fn line_shows_net(round: Counting, wiring: Wiring, pin: Int, number: Int) {
  require round.is_started(wiring),
    0 <= pin < wiring.pin_nets.size,
    0 <= number < 2 * round.codes.width

  spec net = wiring.pin_nets[pin]
  spec pairs = pairs_for(round.planes, (round.codes.width + 1) / 2, pin / pins_per_line)
  claim round.reached.has(2 * pin) == round.has_driver(net)
  claim if round.has_driver(net) and pairs.size > 0 {
    is_sent_high(pairs, round.codes.width, number, pin % pins_per_line)
      != round.pulls_low(net, number)
  }
}

proof fn code_shows_position(codes: Codes, position: Size, lows: Lows) {
  require position < codes.count

  spec is_code = every number in 0..64 { has_bit(lows, number) == codes.is_low(position, number) }
  claim if is_code { lows >> codes.width == position }
  claim every other: u64 {
    if is_code
        and every number in 0..64 { has_bit(other, number) == codes.is_low(position, number) } {
      other == lows
    }
  } by {
    have_same_bits(other, lows)
  }

  if is_code {
    prove every number in 0..64 {
      has_bit(lows >> codes.width, number) == has_bit(u64(position), number)
    }

    have_same_bits(lows >> codes.width, u64(position))
  }
}

pub proof fn have_same_bits(a: u64, b: u64) {
  claim (a == b) == every at in 0..64 { has_bit(a, at) == has_bit(b, at) } by bits
}

proof fn driver_has_position(round: Counting, wiring: Wiring, pin: Int) {
  require round.is_started(wiring), round.is_driver(pin)

  spec net = wiring.net_at(pin)
  claim 0 <= pin < wiring.pin_count() and net >= rail_count and survey.is_turn(wiring, pin, net)
  claim round.has_driver(net) and round.drivers.get(round.entry_for(net)) is some(it) and it == pin
  claim round.entry_for(net) < round.codes.count
}

// All that the proofs about evidence need to know of a round.
pub proof fn drivers_are_apart(round: Counting, wiring: Wiring, a: Int, b: Int) {
  require round.is_started(wiring), round.is_driver(a), round.is_driver(b)

  spec net = wiring.net_at(a)
  claim 0 <= a < wiring.pin_count()
    and net >= rail_count
    and survey.is_turn(wiring, a, net)
    and round.has_driver(net)
  claim any number in 0..64 { round.pulls_low(net, number) }
  claim a == b or any number in 0..64 {
    round.pulls_low(net, number) and not round.pulls_low(wiring.net_at(b), number)
  }

  driver_has_position(round, wiring, a)
  driver_has_position(round, wiring, b)
  codes_are_apart(round.codes, round.entry_for(net), round.entry_for(wiring.net_at(b)))
  prove every number in 0..64 {
    round.pulls_low(net, number) == round.codes.is_low(round.entry_for(net), number)
      and round.pulls_low(wiring.net_at(b), number)
        == round.codes.is_low(round.entry_for(wiring.net_at(b)), number)
  }
}

pub proof fn is_reached_by_driver(round: Counting, wiring: Wiring, pin: Int) {
  require round.is_started(wiring), 0 <= pin < wiring.pin_count()

  spec net = wiring.net_at(pin)
  claim round.reached.has(2 * pin) == round.has_driver(net)
  claim round.has_driver(net) == any driver in 0..wiring.pin_count() {
    round.is_driver(driver) and wiring.net_at(driver) == net
  }

  claim every number: Int {
    if round.pulls_low(net, number) {
      round.has_driver(net) and 0 <= number < 2 * round.codes.width
    }
  }
}

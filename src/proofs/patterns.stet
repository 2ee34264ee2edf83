// Lemmas about codes, and about how a round is laid out in lines.
part of patterns

// Each driver pulls low in some pattern in which any other doesn't.
pub proof fn codes_are_apart(codes: Codes, a: Size, b: Size) {
  require a < codes.count, b < codes.count
  claim codes.is_low(a, 0) or codes.is_low(a, codes.width)
  claim a == b or any number in 0..64 { codes.is_low(a, number) and not codes.is_low(b, number) }

  if a != b {
    at = masks.first_set_bit(u64(a) ^ u64(b))
    prove at < codes.width and has_bit(u64(a), at) != has_bit(u64(b), at)
    prove (codes.is_low(a, at) and not codes.is_low(b, at))
      or (codes.is_low(a, at + codes.width) and not codes.is_low(b, at + codes.width))
  }
}

// What a line's planes and `reached` say about one of its pins.
proof fn line_shows_net(round: Counting, wiring: Wiring, pin: Int, number: Int) {
  require round.is_started(wiring),
    0 <= pin < wiring.pin_nets.size,
    0 <= number < 2 * round.codes.width

  spec net = wiring.pin_nets[pin]
  spec pairs = pairs_for(round.planes, (round.codes.width + 1) / 2, pin / pins_per_line)
  claim round.reached.has(2 * pin) == round.has_driver(net)
  claim if round.has_driver(net) and pairs.size > 0 {
    is_sent_high(pairs, round.codes.width, number, pin % pins_per_line)
      != round.pulls_low(net, number)
  }

  prove are_reached(
    wiring,
    round.positions,
    pin / pins_per_line,
    round.reached.lines[pin / pins_per_line],
  )
  prove are_planes(wiring, round.positions, pin / pins_per_line, pairs)
  prove wiring.pin_nets.get(pin / pins_per_line * pins_per_line + pin % pins_per_line) == net
}

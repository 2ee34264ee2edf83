import random

// The first two lists are the rails'.
fn listing_of(pin_count: Size, lists: [List<u32>]) -> Listing {
  var listing = Listing {
    kinds: Bits.filled_by(2 * pin_count, _ => u64.max_value()),
    rail_pins: [lists[0], lists[1]],
  }

  for pins in lists[2..] { listing.add_nets(pins, [0, u32(pins.size)]) }
  listing
}

test "lists make a wiring unless a pin is repeated, with empty nets and across runs" (seed: u64) {
  var rng = random.new(seed)
  pin_count = [1, 5, 64, 65, run_size, 2 * run_size + 100][rng.below(6)]
  var free = List.filled_by(pin_count, pin => u32(pin)), lists = List<List<u32>>()
  rng.shuffle(edit free)
  spare_count = rng.below(3) * rng.below(pin_count / 2 + 1)
  while lists.size < 2 or free.size > spare_count {
    size = if rng.chance(0.002) { run_size + 1 } else { rng.below(5) }
    lists.push(free.split_off(max(free.size - size, 0)))
  }

  wiring = Wiring.of(listing_of(pin_count, lists)) else panic("no pin is repeated")
  expected = lists + free.sorted().map(pin => List.filled(1, pin))
  expect List.filled_by(wiring.net_count(), net => copy wiring.pins_on(net)) == expected
  for net, pins in expected { expect pins.all(pin => wiring.net_of(pin) == net) }

  listed = lists.flat_map(pins => pins)
  if listed.is_empty() { return }
  lists[rng.below(lists.size)].push(listed[rng.below(listed.size)])
  expect Wiring.of(listing_of(pin_count, lists)) is none
}

test "a net that wasn't ended makes no wiring" {
  var listing = listing_of(2, [[], []])
  expect listing.connect(1, 2) is none and listing.connect(1, ground) == 2
  expect Wiring.of(listing) is none
}

test "a pin that neither reads nor drives makes no wiring" {
  var listing = listing_of(40, [[], []])
  pin = each(0, 31, 32, 39)
  listing.kinds.clear(2 * pin)
  expect Wiring.of(copy listing)?.kind_of(pin) == :output
  listing.kinds.clear(2 * pin + 1)
  expect Wiring.of(listing) is none
}

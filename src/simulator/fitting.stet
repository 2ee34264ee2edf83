// Puts a unit's chips on the board's pads. Its pins are numbered along the chain that's really
// there, up to the first missing chip.
import /src/bits { Bits }
import /src/boards { Board }
import /src/nets { Listing, PinId, Wiring, ground, is_rail, power }
import /src/units { Unit }

pub data Fitted {
  wiring: Frozen<Wiring>,
  kinds: Bits,
  first_pins: List<PinId>,  // of each chip
  opens: List<PinId>,
}

pub fn fit(board: Board, unit: Unit) -> Fitted {
  var kinds = Bits.new(), first_pins = List<PinId>(), counts = List<Size>()
  for fitted in unit.fitted {
    part = fitted else break
    first_pins.push(kinds.size / 2)
    counts.push(part.pins.size())
    kinds.append(part.kinds)
  }

  if counts == board.chips.map(chip => chip.part.pins.size()) {
    return Fitted { wiring: board.wiring, kinds, first_pins, opens: unit.opens }
  }

  // A chip's pins take its place's pads in order, and either may be left over.
  var pin_on = List<PinId?>()
  for place, chip in board.chips {
    count = counts.get(place) else 0
    for index in 0..chip.part.pins.size() {
      pin_on.push(if index < count { first_pins[place] + index } else { none })
    }
  }

  wiring = Frozen.of(renumbered(board.wiring, pin_on, kinds))
  Fitted { wiring, kinds, first_pins, opens: unit.opens.filter_map(pad => pin_on[pad]) }
}

// The nets keep their numbers, and each pin that has no pad gets a new one. The holds are left
// out, since chips of the wrong length are refused before any level matters.
fn renumbered(pads: Wiring, pin_on: [PinId?], kinds: Bits) -> Wiring {
  var listing = Listing.new()
  listing.kinds = kinds
  for net in 0..pads.net_count() {
    for pad in pads.pins_on(net) {
      if pin_on[pad] is some(pin) { _ = listing.connect(pin, net) }
    }

    if not is_rail(net) { listing.end_net() }
  }

  Wiring.of(listing) else panic("each pad is on one net")
}

// Judges the joints of a held net. No pattern moves it, so only its readers can show anything.
part of diagnosis

fn obstacle_of(hold: Hold) -> Obstacle {
  match hold.level {
    :low => :held_low
    :high => :held_high
  }
}

// A holder that pulls low hears itself, so it isn't one of its net's readers.
spec fn is_listener_spec(wiring: Wiring, pin: Int) -> Bool {
  wiring.reads(pin) and not wiring.is_low_holder_spec(pin)
}

fn is_listener(wiring: Wiring, pin: PinId) -> Bool {
  claim result == is_listener_spec(wiring, pin)

  wiring.kind_of(pin).can_read and not wiring.is_low_holder(pin)
}

// For a net that's held low: it has readers, none is low at rest, and its holder hasn't shown that
// power is the cause.
spec fn has_lost_level_spec(wiring: Wiring, seen: Evidence, id: NetId) -> Bool {
  (any pin in wiring.listed(id) { is_listener_spec(wiring, pin) })
    and every pin in wiring.listed(id) {
      if wiring.is_low_holder_spec(pin) {
        not seen.has_contact(pin)
      } else {
        not seen.is_low_at_rest_spec(wiring, pin)
      }
    }
}

fn has_lost_level(wiring: Wiring, seen: Evidence, id: NetId) -> Bool {
  claim result == has_lost_level_spec(wiring, seen, id)

  pins = wiring.pins_on(id)
  pins.any(pin => is_listener(wiring, pin)) and not pins.any(pin => {
    if wiring.is_low_holder(pin) { seen.conducts(pin) } else { seen.is_low_at_rest(wiring, pin) }
  })
}

// Accounts for a held net's pins that weren't seen to conduct.
fn explain_held(
  wiring: Wiring,
  seen: Evidence,
  id: NetId,
  hold: Hold,
  blames_holder: Bool,
) -> (Fault?, Obstacle?) {
  proved require wiring.hold_at(id) == hold
  proved require if blames_holder { has_lost_level_spec(wiring, seen, id) }
  claim is_held_fault(wiring, seen, id, result.0, blames_holder)
  claim result.1 is some(:held_low | :held_high)
    or (result.1 is none and every pin in wiring.listed(id) {
      seen.has_contact(pin) or would_show_in_held_spec(wiring, pin, result.0, blames_holder)
    })

  fault = fault_in_held(wiring, seen, id, hold, blames_holder)
  is_settled = wiring.pins_on(id).all(pin => {
    seen.conducts(pin) or would_show_in_held(wiring, pin, fault, blames_holder)
  })

  (fault, if is_settled { none } else { obstacle_of(hold) })
}

spec fn is_held_fault(
  wiring: Wiring,
  seen: Evidence,
  id: NetId,
  fault: Fault?,
  blames_holder: Bool,
) -> Bool {
  pins = wiring.listed(id)
  match fault {
    some(:open) => any pin in pins { seen.has_contact(pin) and not wiring.is_low_holder_spec(pin) }
    some(:dead(may_be_power)) => blames_holder
      and (every pin in pins { not seen.has_contact(pin) })
      and (may_be_power
        or (wiring.hold_at(id)?.holder is some(:scanned(pin)) and wiring.reads(pin)))
    else => not blames_holder
  }
}

fn fault_in_held(
  wiring: Wiring,
  seen: Evidence,
  id: NetId,
  hold: Hold,
  blames_holder: Bool,
) -> Fault? {
  proved require wiring.hold_at(id) == hold
  proved require if blames_holder { has_lost_level_spec(wiring, seen, id) }
  claim is_held_fault(wiring, seen, id, result, blames_holder)

  pins = wiring.pins_on(id)

  // Only power could show in a low holder, and then an open reader looks like a sound one.
  if pins.any(pin => seen.conducts(pin) and wiring.is_low_holder(pin)) { return none }

  // If one reader has been low, so has every other whose joint is sound.
  if pins.any(pin => seen.conducts(pin)) {
    has_open = blames_holder or pins.any(pin => is_listener(wiring, pin) and not seen.conducts(pin))
    return if has_open { :open } else { none }
  }

  if not blames_holder { return none }
  :dead(may_be_power: not (hold.holder is :scanned(pin) and wiring.kind_of(pin).can_read))
}

// Whether a held net's fault takes in this pin, unless it was seen to conduct.
spec fn would_show_in_held_spec(
  wiring: Wiring,
  pin: Int,
  fault: Fault?,
  blames_holder: Bool,
) -> Bool {
  fault is some(:open | :dead(_))
    and if wiring.is_low_holder_spec(pin) { blames_holder } else { wiring.reads(pin) }
}

fn would_show_in_held(wiring: Wiring, pin: PinId, fault: Fault?, blames_holder: Bool) -> Bool {
  claim result == would_show_in_held_spec(wiring, pin, fault, blames_holder)

  if fault is none | some(:erratic) { return false }
  is_listener(wiring, pin) or (blames_holder and wiring.is_low_holder(pin))
}

// Returns the net's holder, if that's a passive part's pin and the fault is or may be there.
fn Finding.blamed_passive_pin(self, wiring: Wiring) -> Terminal? {
  if not @blames_holder { return none }
  holder = try wiring.hold_on(@net)?.holder
  if holder is :passive(_) { holder } else { none }
}

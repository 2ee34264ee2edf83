// Judges the joints of a net that isn't held, and says which pins any finding is about.
part of diagnosis

spec fn is_explanation(
  wiring: Wiring,
  seen: Evidence,
  id: NetId,
  stuck_at: Level?,
  fault: Fault?,
  obstacle: Obstacle?,
) -> Bool {
  pins = wiring.listed(id)
  if obstacle is some(:held_low | :held_high) { return false }
  if every pin in pins { seen.has_contact(pin) } {
    return obstacle is none and fault is none | some(:erratic)
  }

  if stuck_at is some(level) {
    return fault is not some(:dead(_)) and every pin in pins {
      seen.has_contact(pin)
        or if would_show_level_spec(wiring, pin, level) {
          fault == :open
        } else {
          obstacle is not none
        }
    }
  }

  match fault {
    some(:open) => obstacle is none and any pin in pins { seen.has_contact(pin) }
    some(:dead(may_be_power)) => obstacle is none
      and is_testable(wiring, id)
      and every pin in pins {
        not seen.has_contact(pin)
          and not (may_be_power and wiring.reads(pin) and wiring.drives(pin))
      }
      and (may_be_power or any pin in pins { wiring.reads(pin) and wiring.drives(pin) })
    else => obstacle is not none
  }
}

// Accounts for a net's pins that weren't seen to conduct.
fn explain_silence(
  wiring: Wiring,
  seen: Evidence,
  id: NetId,
  stuck_at: Level?,
) -> (Fault?, Obstacle?) {
  proved require not wiring.is_held(id)
  claim is_explanation(wiring, seen, id, stuck_at, result.0, result.1)
  claim (result.0 is none and result.1 is none)
    == every pin in wiring.listed(id) { seen.conducting.has(2 * pin) }

  pins = wiring.pins_on(id)
  if pins.all(pin => seen.conducts(pin)) { return (none, none) }
  obstacle = obstacle_in(wiring, id)
  if stuck_at is some(level) {
    has_open = pins.any(pin => not seen.conducts(pin) and would_show_level(wiring, pin, level))
    fault: Fault? = if has_open { :open } else { none }
    if pins.all(pin => seen.conducts(pin) or would_show_level(wiring, pin, level)) {
      return (fault, none)
    }

    return (fault, if is_rail(id) and obstacle is some(own) { own } else { :masked })
  }

  // If any pin conducts, a driver and a reader both reach this copper, so a sound joint would show.
  if pins.any(pin => seen.conducts(pin)) { return (:open, none) }
  if obstacle is not none { return (none, obstacle) }

  // Only a pin that can both drive and read would notice a bridge to power.
  (:dead(may_be_power: not pins.any(pin => wiring.kind_of(pin) == :two_way)), none)
}

// Whether the finding's fault is at this pin of its net, or may be.
spec fn Finding.blames_spec(self, wiring: Wiring, seen: Evidence, pin: Int) -> Bool {
  match @fault {
    none => false
    some(:open) => not seen.has_contact(pin) and not @leaves_untested_spec(wiring, seen, pin)
    some(:dead(_)) => not @leaves_untested_spec(wiring, seen, pin)
    some(:erratic) => seen.has_misread(pin)
  }
}

fn Finding.blames(self, wiring: Wiring, seen: Evidence, pin: PinId) -> Bool {
  claim result == @blames_spec(wiring, seen, pin)

  fault = @fault else return false
  match fault {
    :open => not seen.conducts(pin) and not @leaves_untested(wiring, seen, pin)
    :dead(_) => not @leaves_untested(wiring, seen, pin)
    :erratic => seen.misread(pin)
  }
}

// The chain's pins come in their net's order, and a passive holder last.
pub fn Finding.each_blamed_pin(self, wiring: Wiring, seen: Evidence, handle: fn(Terminal)) {
  for pin in wiring.pins_on(@net) {
    if @blames(wiring, seen, pin) { handle(:scanned(pin)) }
  }

  if @blamed_passive_pin(wiring) is some(holder) { handle(holder) }
}

// Whether the finding's obstacle kept this pin of its net from being tested.
spec fn Finding.leaves_untested_spec(self, wiring: Wiring, seen: Evidence, pin: Int) -> Bool {
  @obstacle is not none
    and not seen.has_contact(pin)
    and if @obstacle is some(:held_low | :held_high) {
      not would_show_in_held_spec(wiring, pin, @fault, @blames_holder)
    } else {
      not (@stuck_at is some(level) and would_show_level_spec(wiring, pin, level))
    }
}

pub fn Finding.leaves_untested(self, wiring: Wiring, seen: Evidence, pin: PinId) -> Bool {
  claim result == @leaves_untested_spec(wiring, seen, pin)

  if @obstacle is none or seen.conducts(pin) { return false }
  if @obstacle is some(:held_low | :held_high) {
    return not would_show_in_held(wiring, pin, @fault, @blames_holder)
  }

  not (@stuck_at is some(level) and would_show_level(wiring, pin, level))
}

// A passive part's pin on the finding's net is either blamed or untested.
pub inline fn Finding.leaves_passive_untested(self, wiring: Wiring, pin: PassivePin) -> Bool {
  @blamed_passive_pin(wiring) != :passive(pin.label)
}

// What keeps the chain from testing this net, even on a flawless board.
fn obstacle_in(wiring: Wiring, id: NetId) -> Obstacle? {
  claim (result is none) == is_testable(wiring, id)
  claim if result is some(:held_low | :held_high) { wiring.is_held(id) }

  pins = wiring.pins_on(id)
  if id == power { return :on_power }
  if id == ground {
    return if pins.all(pin => wiring.kind_of(pin).can_read) { none } else { :output_on_ground }
  }

  if wiring.hold_on(id) is some(hold) { return obstacle_of(hold) }
  if pins.size < 2 { return :alone }
  if not pins.any(pin => wiring.kind_of(pin).can_drive) { return :no_driver }
  if not pins.any(pin => wiring.kind_of(pin).can_read) { return :no_reader }
  none
}

// Whether a sound joint on copper that's stuck at this level would have been noticed. Any reader
// sees a low. A high looks like silence, except to a pin that tried to pull it low.
spec fn would_show_level_spec(wiring: Wiring, pin: Int, level: Level) -> Bool {
  wiring.reads(pin) and (level == :low or (wiring.drives(pin) and wiring.net_at(pin) != power))
}

fn would_show_level(wiring: Wiring, pin: PinId, level: Level) -> Bool {
  claim result == would_show_level_spec(wiring, pin, level)

  kind = wiring.kind_of(pin)
  if level == :low { kind.can_read } else { kind == :two_way and wiring.net_of(pin) != power }
}

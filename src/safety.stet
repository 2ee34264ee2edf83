// What it takes for a pattern to do no harm. These are only used by claims.
import ./cells { Line }
import ./nets { PinId, Wiring, ground, power }
import ./protocol { row_has }
import ./sparse { Pattern }

spec fn may_drive(wiring: Wiring, pin: PinId) -> Bool {
  pin < wiring.pin_nets.size and wiring.pin_nets[pin] != ground and wiring.pin_nets[pin] != power
}

// No row enables a pin that's on a rail or isn't there, or two pins that are on one net.
pub spec fn are_safe_rows(wiring: Wiring, count: Int, rows: [Line]) -> Bool {
  every row in 0..count {
    every a: PinId {
      if row_has(rows, count, row, 2 * a + 1) {
        may_drive(wiring, a) and every b in 0..a {
          if row_has(rows, count, row, 2 * b + 1) { wiring.pin_nets[a] != wiring.pin_nets[b] }
        }
      }
    }
  }
}

// The same, for one pattern.
pub spec fn is_safe(wiring: Wiring, pattern: Pattern) -> Bool {
  every a: PinId {
    if pattern.has(2 * a + 1) {
      may_drive(wiring, a) and every b in 0..a {
        if pattern.has(2 * b + 1) { wiring.pin_nets[a] != wiring.pin_nets[b] }
      }
    }
  }
}

// What a pattern may have in a pin's two cells: a holder drives its level, and no other pin drives
// a held net.
spec fn keeps_hold(wiring: Wiring, pin: Int, is_enabled: Bool, is_high: Bool) -> Bool {
  if wiring.is_holder(pin) {
    return is_enabled and is_high != wiring.is_low_holder_spec(pin)
  }

  not (is_enabled and wiring.is_held(wiring.net_at(pin)))
}

pub spec fn rows_keep_holds(wiring: Wiring, count: Int, rows: [Line]) -> Bool {
  every row in 0..count {
    every pin: PinId {
      keeps_hold(
        wiring,
        pin,
        row_has(rows, count, row, 2 * pin + 1),
        row_has(rows, count, row, 2 * pin),
      )
    }
  }
}

pub spec fn keeps_holds(wiring: Wiring, pattern: Pattern) -> Bool {
  every pin: PinId {
    keeps_hold(wiring, pin, pattern.has(2 * pin + 1), pattern.has(2 * pin))
  }
}

// The holders drive their levels, and every other cell is clear.
pub spec fn is_idle(wiring: Wiring, pattern: Pattern) -> Bool {
  every pin: PinId {
    pattern.has(2 * pin + 1) == wiring.is_holder(pin)
      and pattern.has(2 * pin) == (wiring.is_holder(pin) and not wiring.is_low_holder_spec(pin))
  }
}

// In a probe, one pin pulls low, and nothing else is driven but the holders. Exactly the pins that
// touch it will follow. With no pin, it's the idle pattern.
pub spec fn is_safe_probe(wiring: Wiring, driver: PinId?) -> Bool {
  pin = driver else return true
  may_drive(wiring, pin) and not wiring.is_held(wiring.net_at(pin))
}

pub proof fn probe_is_safe(wiring: Wiring, idle: Pattern, driver: PinId?) {
  require is_idle(wiring, idle), is_safe_probe(wiring, driver)
  claim every probe: Pattern {
    if probe.is_probe(idle, driver) { is_safe(wiring, probe) and keeps_holds(wiring, probe) }
  }
}

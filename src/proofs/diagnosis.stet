// Why a finding is true of any unit that fits the evidence.
part of diagnosis

proof fn finding_is_true(wiring: Wiring, seen: Evidence, solder: Solder, finding: Finding) {
  (id, pins) = (finding.net, wiring.listed(finding.net))

  require seen.fits(wiring, solder), seen.is_final(wiring)
  require is_explanation(wiring, seen, id, finding.rail, finding.fault, finding.obstacle)
  require if finding.rail is some(level) {
    level < 2 and seen.touching.joins(id, level)
  } else {
    not seen.touching.joins(id, ground) and not seen.touching.joins(id, power)
  }

  claim finding.is_true_of(wiring, seen, solder)

  prove every pin in pins {
    if solder.is_open(pin) { not seen.has_contact(pin) }
  }

  prove if finding.rail is some(level) { solder.touch(id, level) }

  // None of the reasons for a sound joint's silence applies to a pin that's named as open.
  prove every pin in pins {
    if finding.fault == :open and finding.is_blamed(wiring, seen, pin) { solder.is_open(pin) }
  } by {
    if not solder.is_open(pin) { evidence.silence_has_a_reason(seen, wiring, solder, pin) }
  }

  if finding.fault is some(:dead(may_be_power)) and every pin in pins { not solder.is_open(pin) } {
    prove every pin in pins {
      not (wiring.reads(pin) and solder.touch(id, ground))
        and not (wiring.drives(pin) and solder.is_noticed(wiring, pin))
    } by {
      evidence.silence_has_a_reason(seen, wiring, solder, pin)
    }

    prove every a in pins {
      every b in pins {
        if a != b and wiring.drives(a) and wiring.reads(b) { not solder.is_follower(wiring, a, b) }
      }
    }

    prove may_be_power and solder.touch(id, power)
  }
}

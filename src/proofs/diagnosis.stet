// Why a finding is true of any unit that fits the evidence.
part of diagnosis

proof fn finding_is_true(wiring: Wiring, seen: Evidence, solder: Solder, finding: Finding) {
  (id, pins) = (finding.net, wiring.listed(finding.net))

  require seen.fits(wiring, solder), seen.is_final(wiring)
  require not wiring.is_held(id), not finding.blames_holder
  require is_explanation(wiring, seen, id, finding.stuck_at, finding.fault, finding.obstacle)
  require seems_stuck_at(wiring, seen, id, finding.stuck_at)

  claim finding.is_true_of(wiring, seen, solder)

  prove every pin in pins {
    if solder.is_open(pin) { not seen.has_contact(pin) }
  }

  prove if finding.stuck_at is some(level) {
    if level == :low { solder.is_kept_low(wiring, id) } else { solder.touch(id, power) }
  }

  // None of the reasons for a sound joint's silence applies to a pin that's named as open.
  prove every pin in pins {
    if finding.fault == :open and finding.blames_spec(wiring, seen, pin) { solder.is_open(pin) }
  } by {
    if not solder.is_open(pin) { evidence.silence_has_a_reason(seen, wiring, solder, pin) }
  }

  if finding.fault is some(:dead(may_be_power)) and every pin in pins { not solder.is_open(pin) } {
    prove every pin in pins {
      not (wiring.reads(pin) and solder.is_kept_low(wiring, id))
        and not (wiring.drives(pin) and solder.is_noticed(wiring, pin))
    } by {
      evidence.silence_has_a_reason(seen, wiring, solder, pin)
    }

    prove every a in pins {
      every b in pins {
        if a != b and wiring.drives(a) and wiring.reads(b) { not solder.is_follower(wiring, a, b) }
      }
    }

    prove may_be_power and solder.touch(id, power)
  }
}

proof fn held_finding_is_true(wiring: Wiring, seen: Evidence, solder: Solder, finding: Finding) {
  (id, pins) = (finding.net, wiring.listed(finding.net))

  require seen.fits(wiring, solder), seen.is_final(wiring), wiring.is_held(id)
  require if finding.blames_holder {
    wiring.is_held_low(id) and has_lost_level_spec(wiring, seen, id)
  }

  require is_held_fault(wiring, seen, id, finding.fault, finding.blames_holder)
  require finding.obstacle is some(:held_low | :held_high)
    or (finding.obstacle is none and every pin in pins {
      seen.has_contact(pin)
        or would_show_in_held_spec(wiring, pin, finding.fault, finding.blames_holder)
    })

  claim finding.is_true_of(wiring, seen, solder)

  // A sound reader is low whenever its net is.
  prove every pin in pins {
    if is_listener_spec(wiring, pin) and not solder.is_open(pin) and not seen.has_contact(pin) {
      not solder.is_kept_low(wiring, id) and finding.fault != :open
    }
  }

  // So if the holder is sound too, only power can be keeping the net high.
  if finding.blames_holder and not solder.has_open_holder(wiring, id) {
    prove solder.is_fixed(wiring, id)
    prove finding.fault != :open
    if wiring.hold_at(id)?.holder is some(:scanned(pin)) and wiring.reads(pin) {
      nets.is_on_its_net(wiring, pin)
      evidence.silence_has_a_reason(seen, wiring, solder, pin)
      prove solder.is_kept_low(wiring, id)
    }
  }
}

proof fn lows_have_sources(
  wiring: Wiring,
  seen: Evidence,
  solder: Solder,
  lows: [NetId],
  sources: [NetId],
) {
  require solder.gives_resting(wiring, seen.resting)
  require every net in lows { is_pulled_low_spec(wiring, seen, net) }
  require lows.size == 0 or every net: NetId { sources.has(net) == wiring.should_be_low_spec(net) }
  claim every net in lows {
    any source in sources { source != net and solder.touch(net, source) }
  } by {
    prove solder.is_kept_low(wiring, net) and not wiring.should_be_low_spec(net)
  }
}

// An open joint's net has a finding, and on a unit that passed, that can only list it as waived.
pub proof fn pass_waives_opens(board: Board, seen: Evidence, solder: Solder, found: Diagnosis) {
  require found.is_true_of(board, seen, solder)
  require every finding in found.findings {
    finding.verdict == :waived and finding.has_right_verdict(board, found.bridges)
  }

  claim found.waives_all_opens(board, seen, solder)
}

# Notes

## Rules that must always hold
1. No pattern enables two drivers on the same intended connection, or any driver on a rail. That
   includes whatever the chips hold at power-up.
2. If the chips found differ from the board description, testing stops before any pin is driven.
3. A connection that can't be tested, or that has an open joint, is never marked as passed.
4. If the readings come from lasting opens and bridges, a good joint is never named as open on its
   own, and connections that don't touch are never called bridged.
5. Faults that the readings can't tell apart are listed together, even when testing stops.
6. A board is quick to test: a good one takes a few dozen patterns for each round of counting and no
   follow-up, with 64 clocks to a word.
7. No unit passes unless at least one connection was tested. A waived one doesn't count, so a unit
   whose connections are all waived is INCOMPLETE.
8. A file is either refused, or each statement that its reader would see on a line of its own takes
   effect.
9. While the test has the pins, each chip's holder drives its level, and no other chain pin drives a
   held net.
10. A held net never passes, and a good unit never fails.
11. A waiver never hides a fault that the test finds.
12. A waived connection is never counted as passed.
13. If the space before a chip's pin is lost or mistyped, the description is refused, so that the
    pin doesn't silently drop off its connection. The exception is a slip that leaves a line which
    could have been meant, such as one that starts a comment or spells another declared pin. That
    line is accepted.

## Other rules
- A pin that nothing drives reads high, low wins when bridged drivers disagree, and a rail beats any
  driver.
- A bridge joins two whole connections, and an open pin takes no part in it. A ball that misses its
  pad and touches a neighbor isn't simulated.
- INCOMPLETE has its own exit code, and isn't a pass.
- A passive part drives only its pins that a `hold` names. A driver outside the chain that changes
  can't be described.
- Readings that contradict each other get no report of their own. Noise or a look-alike chip may be
  reported as a solder fault.
- Follow-ups have no limit.
- A pin that the description doesn't connect is a spare. It's driven and read to find bridges to it,
  and one that's found fails the board. Its own joint isn't tested or reported. A bridge that
  changes no reading, as from a spare `out` pin to a rail or a spare `in` pin to power, leaves the
  board passing.
- A connection with any pin of a passive part never passes, though faults at its other pins are
  found.
- A connection with several `out` pins takes another round of counting for each after the first,
  unless it's held.
- The report counts the follow-ups whose readings were needed. Each goes in while the last one's
  reading comes out, so a pin that this reading clears may be driven too, and isn't counted.
- A pin that read wrongly is reported as `erratic` if its connection has no other fault or bridge,
  and fails that connection.
- A chip is known by its ID and the lengths of its two registers. One that copies all three is taken
  for the real part. Two parts on one board can't share an ID.
- A missing chip hides those beyond it. A unit whose rails are bridged has no power, so its first
  chip gives no answer.
- A pin can be on only one connection, and a net can't be named like a rail or a pin, even one
  that's declared later. Nor can its name have a chip's pin anywhere in it, or start with a passive
  part's, as `J1.1.2` does. If the pin is declared after the net, any other line's mistake may be
  reported first.
- A part's pins come straight after it, in the same file.
- `hold low` and `hold high` make each of their pins its net's holder. Another level, no pins, an
  `in` pin, a pin that no earlier `net` line has and a second hold on one net are refused.
- A chip's holder drives from when the chips get their pins until the final reset, and never if the
  chips are wrong. Held nets take no place in counting or follow-ups, but are still read.
- A holder is an ordinary driver. An `io` holder hears itself, and an open joint cuts a holder off,
  even a passive part's.
- On a net held high, a reader that's ever low is sound and shows a bridge, and the readers that
  stayed high are then open. An `io` holder counts as a reader.
- On a net held low, the readers exclude the holder, and the first of these applies:
  1. An `io` holder reads high. It's sound, and the net is bridged to power.
  2. Some readers are low at rest. They're sound, and the other readers are open.
  3. Some readers follow another net's driver. They're sound and show a bridge, and the holder and
     the other readers are open.
  4. It has readers, and all stay high. One or more of the holder and the readers is open, or else,
     unless the holder is `io`, the net is bridged to power.
- `open` lines name a net's chain pins in its order, and a passive holder last.
- A held net's chain pins that are neither sound nor on an `open` line are untested, as `held low`
  or `held high`. Its passive pins have `no test register`, except a holder that's on an `open`
  line.
- If any net is held low, each other net or spare with a reader that's low at rest gets its own
  `bridge` line, with one or more of ground and every net held low, in the nets' order. Every
  connection on it fails. These lines come before the other bridges, in the nets' order with spares
  last. The net's joints are judged as for a bridge to ground, unless it's held high.
- `waive` names `ground`, `power` or nets from earlier `net` lines. Any other name, or none, is
  refused. A name may be repeated, and a rail needn't have pins.
- A named connection that would be untested is waived: its `untested` lines begin with `waived`, and
  it doesn't keep the unit from passing. One that passes or fails is reported as with no waiver.
- The totals end with the count of waived connections, even 0, just if there's a `waive` line.

# Notes

## Rules that must always hold
1. No pattern enables two drivers on the same intended connection, or any driver on a rail. That
   includes whatever the chips power up with.
2. If the chips found differ from the board description, testing stops before any pin is driven,
   even a holder.
3. A connection that can't be tested, is held, is waived or has an open joint is never counted as
   passed.
4. If the readings come from lasting opens and bridges, a good unit never fails, a good joint is
   never named as open on its own, and connections that don't touch are never called bridged.
5. Faults that the readings can't tell apart are listed together, even when testing stops.
6. A board is quick to test: a good one takes a few dozen patterns for each round of counting and no
   follow-up, with 64 clocks to a word.
7. No unit passes unless at least one connection was tested, and a waived one doesn't count.
8. A file is either refused, or each statement that its reader would see on a line of its own takes
   effect.
9. While the test has the pins, each chip's holder drives its level, and no other chain pin drives a
   held net.
10. A waiver never hides a fault that the test finds.
11. If the space before a chip's pin is lost or mistyped, the description is refused, so that the
    pin doesn't silently drop off its connection. The exception is a slip that leaves a line which
    could have been meant, such as one that starts a comment or spells another declared pin. That
    line is accepted.

## Other rules

### The files
- A part's pins come straight after it, in the same file.
- Two parts on one board can't share an ID.
- A pin can be on only one connection.
- A net can't be named like a rail, and its name can't start with a passive part's pin, as `J1.1.2`
  does.
- `hold` needs `low` or `high`, and at least one pin.
- `waive` needs at least one name. A name may be repeated, and a rail needn't have pins.
- A file's first mistake is the one that's reported. But if a net's name has a pin in it that's
  declared after the net, any other line's mistake comes first.

### The test and its report
- A missing chip hides those beyond it.
- A spare pin is driven and read to find bridges to it, and one that's found fails the unit. Its own
  joint isn't tested or reported.
- A connection with any pin of a passive part never passes, though faults at its other pins are
  found.
- A pin that read wrongly is reported as `erratic` if its connection has no other fault or bridge,
  and fails that connection.
- The report counts the follow-ups whose readings were needed. Each goes in while the last one's
  reading comes out, so a pin that this reading clears may be driven too, and isn't counted.
- `open` lines name a net's chain pins in its order, and a passive holder last.
- The totals end with the count of waived connections, even 0, just if there's a `waive` line.

### Held nets
- Held nets take no place in counting or follow-ups, however many `out` pins they have.
- A holder is an ordinary driver. An `io` holder hears itself, and an open joint cuts a holder off,
  even a passive part's.
- On a net held high, a reader that's ever low is sound and shows a bridge, and the readers that
  stayed high are then open. An `io` holder counts as a reader.
- On a net held low, the readers exclude the holder, and the first of these applies:
  1. An `io` holder reads high. It's sound, and the net is bridged to power.
  2. Some readers are low at rest, when only the holders drive. They're sound, and the other readers
     are open.
  3. Some readers follow another net's driver. They're sound and show a bridge, and the holder and
     the other readers are open.
  4. It has readers, and all stay high. One or more of the holder and the readers is open, or else,
     unless the holder is `io`, the net is bridged to power.
- A held net's chain pins that are neither sound nor on an `open` line are untested, as `held low`
  or `held high`. Its passive pins have `no test register`, except a holder that's on an `open`
  line.
- If any net is held low, each other net or spare with a reader that's low at rest gets its own
  `bridge` line, with one or more of ground and every net held low, in the nets' order. These lines
  come before the other bridges, in the nets' order with spares last. The net's joints are judged as
  for a bridge to ground, unless it's held high.

# Notes

## Open questions
- SPEC.md gives no electrical model. Here a pin that nothing drives reads high, low wins when bridged
  drivers disagree, and a rail beats any driver. The diagnosis relies on all three.
- A bridge is taken to be on the board's side of a joint, so it joins two whole connections, and an
  open pin takes no part in it. Can a ball touch its neighbor and miss its own pad?
- Should a board with no faults, but with connections that couldn't be tested, count as good? Here
  it's INCOMPLETE, with an exit code of its own, so that the line can decide.
- Only the chain's chips and the two rails drive anything. There's no way to describe another
  driver, such as an oscillator.

## Rules that must always hold
1. No pattern enables two drivers on the same intended connection, or any driver on a rail. That
   includes whatever the chips hold at power-up.
2. If the chips found differ from the board description, testing stops before any pin is driven.
3. A connection that can't be tested, or that has an open joint, is never marked as passed.
4. A good joint is never named as open on its own, and connections that don't touch are never
   called bridged.
5. Faults that the readings can't tell apart are listed together.
6. A board is quick to test: a good one takes a few dozen patterns, with 64 clocks to a word.

## Other rules
- A pin that the description doesn't connect is a spare. It's driven and read to find bridges to it,
  and such a bridge fails the board. Its own joint isn't tested or reported.
- A connection with any pin of a passive part never passes, though faults at its other pins are found.
- A connection with several `out` pins takes another round of counting for each after the first.
- The report counts the follow-ups whose readings were needed. Each goes in while the last one's
  reading comes out, so a pin that this reading clears may be driven too, and isn't counted.
- A pin whose readings fit no lasting fault is reported as `erratic`, and fails its connection.
- A chip is known by its ID and the lengths of its two registers. One that copies all three is taken
  for the real part. Two parts on one board can't share an ID.
- A missing chip hides those beyond it. A unit whose rails are bridged has no power, so its first
  chip gives no answer.
- A pin can be on only one connection, and a net can't be named like a pin or a rail.

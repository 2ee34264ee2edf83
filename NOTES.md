# Notes

## Open questions
None.

## Rules that must always hold
1. No pattern enables two drivers on the same intended connection, or any driver on a rail. That
   includes whatever the chips hold at power-up.
2. If the chips found differ from the board description, testing stops before any pin is driven.
3. A connection that can't be tested, or that has an open joint, is never marked as passed.
4. If the readings come from lasting opens and bridges, a good joint is never named as open on its
   own, and connections that don't touch are never called bridged.
5. Faults that the readings can't tell apart are listed together.
6. A board is quick to test: a good one takes a few dozen patterns for each round of counting and no
   follow-up, with 64 clocks to a word.
7. No unit passes unless at least one connection was tested.
8. A file is either refused, or each statement that its reader would see on a line of its own takes
   effect.

## Other rules
- A pin that nothing drives reads high, low wins when bridged drivers disagree, and a rail beats any
  driver.
- A bridge joins two whole connections, and an open pin takes no part in it. A ball that misses its
  pad and touches a neighbor isn't simulated.
- INCOMPLETE has its own exit code, and isn't a pass.
- Only the chain's chips and the two rails drive anything. Any other driver can't be described, and
  mustn't be called `passive`, since the tester would drive against it.
- Readings that contradict each other get no report of their own. Noise or a look-alike chip may be
  reported as a solder fault.
- Follow-ups have no limit.
- A pin that the description doesn't connect is a spare. It's driven and read to find bridges to it,
  and one that's found fails the board. Its own joint isn't tested or reported. A bridge that
  changes no reading, as from a spare `out` pin to a rail or a spare `in` pin to power, leaves the
  board passing.
- A connection with any pin of a passive part never passes, though faults at its other pins are found.
- A connection with several `out` pins takes another round of counting for each after the first.
- The report counts the follow-ups whose readings were needed. Each goes in while the last one's
  reading comes out, so a pin that this reading clears may be driven too, and isn't counted.
- A pin that read wrongly is reported as `erratic` if its connection has no other fault or bridge,
  and fails that connection.
- A chip is known by its ID and the lengths of its two registers. One that copies all three is taken
  for the real part. Two parts on one board can't share an ID.
- A missing chip hides those beyond it. A unit whose rails are bridged has no power, so its first
  chip gives no answer.
- A pin can be on only one connection, and a net can't be named like a rail or a pin, even one
  that's declared later.
- A part's pins come straight after it, in the same file.

# soldertest

Finds open and bridged solder joints under a board's chips, by bit-banging their scan chain over
four test wires. The chips are invented and simulated, with a test port modeled on JTAG's.

It identifies the chips, sends counting patterns and their complements, and then drives each
suspicious pin alone. It prints the faults by pin, and the joints that it couldn't test.

    stet build -o tmp/soldertest
    tmp/soldertest examples/logger.board examples/faulty.unit

prints

    chain     3 chips, as described
    patterns  8 counting, 1 to follow up
    bridge    U1.A3 U2.D2 on DATA2 with U1.A4 U2.D3 on DATA3
    open      U3.CLK on CLOCK
    open      one or more of U3.INT U1.C3 on ALERT, or else ALERT is bridged to power
    untested  U2.WP# on power: an open joint would read high too
    untested  U1.B1 on SERIAL: no other pin of the chain is connected
    untested  J1.2 on SERIAL: no test register
    FAIL: 10 connections, 4 passed, 4 failed, 2 untested

Faults that the readings can't tell apart share a line. A `bridge` line lists connections that
touch, directly or through each other, and the solder could be at any of their pins. A bridge to a
connection that the chain can't reach may go unseen, even if the other connection passes.

A unit whose rails are bridged has no power. So if the chip nearest TDO gives no answer, the report
adds a line such as `U1 is missing, or else power is bridged to ground`.

| Exit code | Meaning |
|-|-|
| 0 | PASS: every connection is sound or waived, and at least one was tested |
| 1 | FAIL: there's a fault |
| 2 | The command line or an input file is wrong |
| 3 | INCOMPLETE: no fault was found, but some connections couldn't be tested and aren't waived, or all are waived. This isn't a pass |
| 4 | STOPPED: the chips differ from the description |
| 5 | The report couldn't be written |

## The two files

Both files are UTF-8. One that isn't is refused at its first line that has other bytes, whatever
else is wrong with it.

Each line is a statement. Spaces or tabs separate its words, and a space that isn't ASCII is
refused. A word that begins with `#` starts a comment, and a name has to be declared before it's
used.

A line ends with LF or CR LF, which may be mixed, and the last one needs no ending. Anything else
that can be shown as a line's end is refused, even in a comment: a CR with no LF straight after it,
vertical tab, form feed, U+0085, U+2028 and U+2029. Nor may a comment hold any other control
character (U+0000 to U+001F, or U+007F to U+009F), apart from tab. It may hold any other text.

The first file describes the board as it's meant to be.

| Statement | Meaning |
|-|-|
| `part wren 0x10a510df 5` | A kind of chip, with its odd 32-bit ID and its instruction's size, from 2 to 32 bits |
| `io A1 A2`, `in C3`, `out D1` | That part's next pins, in its register's order. They drive and read, only read, or only drive |
| `chip U1 wren` | The next chip in the chain, starting nearest TDO |
| `passive J1 R4` | Parts that have no test register, and drive only the pins that a `hold` names |
| `net DATA0 U1.A1 U2.D0 J1.3` | An intended connection |
| `ground U1.C4`, `power U2.WP#` | Pins that are tied to a rail, and so are never driven |
| `hold low U1.D1 PS1.4`, `hold high U1.B1` | Each pin keeps its net at that level all through the test (see Held nets) |
| `waive SERIAL power` | These connections' untested joints are inspected elsewhere (see Waivers) |

A connection is a net, or a rail that has a pin of a chip or of a passive part. A description with
no connections is refused. One that was cut off after some of its nets can't be told from a smaller
board, so a unit can pass with open joints on the nets that were lost.

A net's name can't be a pin, or have a chip's pin anywhere in it, even if that chip is declared
later. So a lost space, as in `net DATA0U1.A1 U2.D0`, is refused. Other dots are allowed, as in
`VCC3.3` on a board with a passive part C3. A passive part's pin has only the one dot, so
`J1.3,U2.D0` is refused too. A chip's declared pins may have more.

**If a `passive` part drives a pin, say so with `hold`,** or the tester will drive against it.

The second file says what's wrong with the simulated unit, and is empty if nothing is. Only the
simulator reads it. The tester has to find its faults through the four wires.

| Statement | Meaning |
|-|-|
| `open U3.CLK U1.C3` | These joints don't conduct |
| `bridge U1.A3 U1.A4` | Solder joins two pins. Either may be `ground` or `power` |
| `fit U2 pipit`, `missing U2`, `extra pipit` | A wrong chip, an empty place, or one more chip at the chain's far end. This file may declare parts too |

## Held nets

A reset, a supply's enable or a chip select mustn't be toggled, and a part outside the chain may
drive a net of its own. examples/held.board ends with

    net SELECT# U1.B1 U2.CS#
    net RESET#  U1.D1 U2.RESET#
    net GOOD#   PS1.4 U1.C3

    hold high U1.B1
    hold low  U1.D1 PS1.4

Each pin of a `hold` is its net's *holder*. It has to be on an earlier `net` line and can't be an
`in` pin, and a net can be held only once. A chip's holder drives its level from when the chips get
their pins until the final reset, and a passive part's is driven by that part. The tester drives no
other pin on a held net, but still reads them.

A held net never passes, since a bridge to the rail of its level looks the same. So a good unit of
such a board is INCOMPLETE, unless its held nets are waived. With examples/held.unit, which bridges
DATA0 to RESET#, the tester prints

    chain     2 chips, as described
    patterns  2 counting, 0 to follow up
    bridge    U1.A1 U2.D0 on DATA0 with one or more of ground RESET# GOOD#
    untested  U1.B1 U2.CS# on SELECT#: held high
    untested  U1.D1 on RESET#: held low
    untested  PS1.4 on GOOD#: no test register
    FAIL: 5 connections, 1 passed, 3 failed, 1 untested

A net that's held low looks just like ground, so the line lists them all, and each connection on it
fails. NOTES.md has the rules for a held net's own joints.

## Waivers

If the line checks a connection's untested joints some other way, such as by X-ray, sign them off
with `waive`, on any number of lines. Each name is `ground`, `power` or a net from an earlier `net`
line. With

    waive SERIAL power

at the end of examples/logger.board, the test of a good unit prints

    chain     3 chips, as described
    patterns  8 counting, 0 to follow up
    waived    U2.WP# on power: an open joint would read high too
    waived    U1.B1 on SERIAL: no other pin of the chain is connected
    waived    J1.2 on SERIAL: no test register
    PASS: 10 connections, 8 passed, 0 failed, 0 untested, 2 waived

A waiver only applies to a connection that would be counted as untested. One that passes or fails is
reported as if it weren't named, with any `untested` lines that it has. The patterns don't change.

At least one connection has to pass, so a unit whose connections are all waived is still INCOMPLETE.

## Limits

- **A unit can pass with a fault on a waived connection, if the chain can't see that fault.**
- A net's name can still swallow a passive part's pin, as in `net DATA0J1.3 U1.A1 U2.D0`. That pin
  is then not listed as untested, and its connection can pass.
- A slip before a chip's pin isn't seen if it leaves a sound line: a `#` after a space starts a
  comment, and `U1.A B.2` without its space is accepted if U1 has a pin named `AB.2`.
- A bridge can still move a held net. Low wins, so one that's held high follows any net that it's
  bridged to, and a rail beats a holder of either level.
- A driver outside the chain that changes, like a running oscillator, can't be described.
- The diagnosis assumes that a pin which nothing drives reads high, that low wins when bridged
  drivers disagree, and that a rail beats any driver.
- A bridge joins whole connections. A ball that misses its pad and touches a neighbor isn't
  simulated.
- A bridge that changes no reading leaves the board passing. That includes one from a spare
  (unconnected) `out` pin to a rail, or from a spare `in` pin to power.
- A look-alike chip, with the right ID and the right lengths of register, is taken for the real one.
- Readings that contradict each other get no report of their own. Noise or a look-alike chip may be
  reported as a solder fault that isn't there. A pin that read wrongly is only called `erratic` if
  its connection has no other fault or bridge.
- Follow-ups have no limit, and a connection takes another round of counting for each `out` pin
  after its first. So some units take minutes (see Speed).

## What's proved, and what's tested

The proofs show that the patterns are safe. With the right chips and no noise, they also show that a
connection with an open joint doesn't pass, and that the opens and bridges which are reported are
real. **That bridges are found at all is only tested,** and so is that a good unit passes.

The proofs start from the board as it was read and the readings as they were gathered, and end at
the diagnosis. So they don't cover reading the statements, or printing the report and its totals.
They don't say that a run never panics.

Proved about the patterns, for any board and any readings:
- Testing stops unless the chips' IDs match the description in number and order, and both registers
  of each chip measure as long as described. Until then, no instruction that drives a pin is sent.
- The chips aren't told to drive until an idle pattern, which enables just the holders, has replaced
  the one that they powered up with. They're reset at the end.
- No test pattern enables two drivers on one connection, or a driver on a rail. A follow-up enables
  only its own pin and the holders.
- Every test pattern enables each chip's holder at its level, and no other pin on a held net. That
  the chips start driving these patterns, and don't let go before the end, is only tested.
- In each scan that the tester clocks, TMS and TDI carry just the pattern or the instruction that
  was meant, cycle by cycle. The adapter clocks the counting patterns itself, which is only tested.

Proved about the verdicts, for any board and any readings:
- A connection passes only if the chain can test it, it isn't held, it has no passive pin, and each
  of its joints was seen to conduct. A waiver makes no difference to that.
- A connection fails just if a fault or a bridge is listed for it, even if it has a waiver. That a
  waiver doesn't change which faults are listed is only tested.
- A connection is waived just if it has a waiver and neither passes nor fails.
- If a pin reads wrongly at rest or in a counting pattern, its connection doesn't pass. Nor does the
  unit, even if that connection has a waiver. This doesn't cover spare pins.
- A unit passes, and its test exits with 0, only if at least one connection passes, all the others
  are waived, and no fault or bridge is listed.
- The outcome is FAIL if a fault or a bridge is listed, and STOPPED just if the chips were refused.
  Turning those two into exit codes 1 and 4 is only tested.

Proved if the readings come from lasting opens and bridges, as src/solder.stet models them, and not
from noise or a look-alike chip:
- A connection that has an open joint doesn't pass. If that joint is a chip's, it's listed as a
  fault, as untested or as waived, and its unit can pass only if it's listed as waived. Listing a
  passive part's pins is only tested.
- A joint that's named as open on its own is open. So one that the readings leave in doubt is never
  singled out. When a line lists several faults as "one or more of", at least one of them is real.
- Connections that are called bridged do touch. A net that's called bridged to "one or more of"
  several touches one of them, and they're just ground and every net that's held low.

Every board, however it was read, has each pin listed once and on its own net. That's proved of the
code that builds it. The rest of being well formed is checked on every run, as the board is made: it
has a connection, each net has a pin, the nets' lists are in order, the chips' pins are end to end,
and each chip's holder can drive and is on the net that it holds, which isn't a rail or a spare.

It's also proved that a line of a unit's file is accepted only if it has no control character, and
nothing that can be shown as a line's end, apart from tabs and its own LF or CR LF. A description
has quicker ways to be read, so there that's only tested.

Checked on every pattern that the chips drive: the simulator panics if two pins drive one
connection, one drives a rail, a holder doesn't drive its level, or another pin drives a held net.
Its chips power up holding the worst pattern, with all their drivers enabled.

Only tested:
- That the diagnosis says all that can be known: that a good unit never fails and passes if it can
  be tested, that bridges in reach are found, and that no joint is left in doubt needlessly. On
  boards of five or six pins, it's run on every combination of opens and bridges, and has to say
  exactly what a plain model says could be known, except that a line lists even those nets held low
  that the readings have cleared. On larger random boards without holds, it's compared with the
  faults that were put in.
- That the right chips are accepted, and that a good board takes few patterns, full words and no
  follow-up.
- That a report which stops names a real fault, and names a short between the rails if there is one.
- Reading the files: that a sound one is accepted, that each statement takes effect, that a net gets
  each pin that its line mentions, that a lost or mistyped space before a chip's pin is refused, and
  that just the connections that are named get waivers.
- That waivers change nothing else in a report, and that a good unit can pass with its gaps waived.
- Gathering TDO's words into readings, and printing the report with its totals.
- The whole report, and each complaint about a file's text, against the plain version in src/plain.
- That a file which isn't UTF-8 is refused on the right line.
- The simulator, against the electrical model, and against plain chips that shift a bit at a time.
  Its handling of whole rows and of many words at once is compared with clocking each by itself.

## Speed

    bench/make_load.py tmp/load
    bench/time_load.py tmp/load tmp/soldertest

times ten units of a board that has 400,000 pins. On four cores, a good one takes about 16 ms and
18 MB, and one with 4,000 faults about 40 ms and 20 MB. Each follow-up is a scan of the whole chain,
which takes about 2 µs there. Outputs that touch each need patterns of their own, so there the time
grows with the square of their number. 80,000 on one net take 5 s. 20,000 nets of an output and an
input, all bridged together, take 5 s too, and 80,000 take over a minute.

With `--holds`, make_load.py holds 300 of the nets. That adds about 5% to a good unit's time, and
15% to that of the one with 4,000 faults, since each follow-up takes about 1 µs more.

With `--waivers`, it waives 10,000 connections. That adds about 3% to a good unit's time, or 10%
with `--long-names`.

A description is read fastest if its chips come before its nets, and each `net` starts its line and
has an ASCII name with no dot. Other layouts can take three times as long.

## The code

src/boards.stet has the board, nets its wiring, and holds the held nets. reading takes a description
a statement at a time, and words any mistake, while board_files, quick_reading and net_lines read a
sound one on all cores. waivers finds the nets that are waived.

src/tester.stet runs the test, with identify, survey, patterns and evidence, and scan turns its
patterns into words. diagnosis, held_nets and report explain the result. src/protocol.stet is the
data sheet of the chips and the adapter, and src/simulator/ has the unit behind the wires.

Patterns and readings are kept as cells, 256 pins to a line. columns turns a batch of them on its
side, so that a pin's net is looked up once for all. sparse has the idle pattern and the follow-ups,
in which few pins drive.

The main claims are on `tester.run`, `identify.check`, `diagnosis.diagnose` and `test_unit` in
src/main.stet. safety, solder and outcomes define their terms, and src/proofs/ has the longer
lemmas.

src/plain/ is the program as it was before tuning, and is only used by tests. To change what the
program does, change both.

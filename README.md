# soldertest

soldertest finds bad solder joints that are hidden beneath a circuit board's chips. A joint is
*open* if it doesn't conduct, and a *bridge* is solder that joins two connections. The program
prints the faults by pin, and lists the joints that it couldn't test.

The chips are invented and simulated, so you need no hardware. You give the program two files. One
describes the *board*, which is the design. The other lists the faults of one *unit*, which is an
assembled copy of that board. Only the simulator sees those faults, and the tester has to find them.

## Testing a unit

From the top of the project, build the program and test a faulty unit of a small data logger.

    stet build -o tmp/soldertest
    tmp/soldertest examples/logger.board examples/faulty.unit

The second command prints

    chain     3 chips, as described
    patterns  8 counting, 1 to follow up
    bridge    U1.A3 U2.D2 on DATA2 with U1.A4 U2.D3 on DATA3
    open      U3.CLK on CLOCK
    open      one or more of U3.INT U1.C3 on ALERT, or else ALERT is bridged to power
    untested  U2.WP# on power: an open joint would read high too
    untested  U1.B1 on SERIAL: no other pin of the chain is connected
    untested  J1.2 on SERIAL: no test register
    FAIL: 10 connections, 4 passed, 4 failed, 2 untested

`U3.CLK on CLOCK` means the pin CLK of the chip U3, which belongs to the connection named CLOCK. The
first two lines say that the right chips were found, and how many test patterns were sent. The last
gives the verdict. The lines between them say what was found:

- A `bridge` line lists connections that touch, directly or through each other. The solder could be
  at any of their pins.
- An `open` line names an open joint. Faults that the test can't tell apart share a line.
- An `untested` line lists joints that couldn't be tested, and says why.
- A `waived` line does the same for joints that you inspect another way (see [Waivers](#waivers)).
- An `erratic` line names a pin whose readings fit no lasting fault.

The exit code gives the verdict too.

| Exit code | Meaning |
|-|-|
| 0 | PASS: every connection is sound or waived, and at least one was tested. |
| 1 | FAIL: the unit has a fault. |
| 2 | The command line or an input file is wrong. |
| 3 | INCOMPLETE: no fault was found, but this isn't a pass. Some connections couldn't be tested and aren't waived, or else all are waived. |
| 4 | STOPPED: the chips differ from the description, so nothing was tested. |
| 5 | The report couldn't be written. |

Read the [limits](#limits) before you rely on a pass.

## How the test works

An intended connection between pins is called a *net*. Ground and power are the two *rails*, and a
rail counts as a connection if any pin is tied to it. A chip's pin that isn't connected to anything
is a *spare*.

Each chip has a test register, through which it can drive its pins high or low and read them. The
chips' registers are joined into one long shift register, the *scan chain*. The tester reaches it
over four wires, which are named as in the JTAG standard. TCK is the clock, TMS chooses what the
chips do, TDI carries bits in, and TDO carries bits out. A *passive* part, such as a connector or a
resistor, has no test register, so a connection that has one of its pins can't be fully tested.

A *pattern* says which pins drive, and at what level. The test has three steps.

1. The tester reads each chip's ID and measures its registers. It stops if they differ from the
   description. A unit whose rails are bridged has no power, so if the chip nearest TDO gives no
   answer, the report adds a line such as `U1 is missing, or else power is bridged to ground`.
2. It sends the *counting patterns*. Each net gets a number, and one of its pins sends that number,
   a bit in each pattern, and then sends it again with every bit flipped. A pin that reads anything
   else shows a fault. A net with several pins that only drive takes one such *round* for each.
3. It *follows up* on each pin that's still in doubt, by driving that pin alone and seeing which
   others change.

## Writing the two files

The board's description has these statements. examples/logger.board is a whole one.

| Statement | Meaning |
|-|-|
| `part wren 0x10a510df 5` | This declares a kind of chip. It gives the chip's odd 32-bit ID, and the length of its instruction register, from 2 to 32 bits. |
| `io A1 A2`, `in C3`, `out D1` | These are that part's next pins, in its register's order. They drive and read, only read, or only drive. |
| `chip U1 wren` | This is the next chip in the chain, starting nearest TDO. |
| `passive J1 R4` | These parts have no test register. Their pins needn't be declared. |
| `net DATA0 U1.A1 U2.D0 J1.3` | These pins are meant to be connected. |
| `ground U1.C4`, `power U2.WP#` | These pins are tied to a rail, so they're never driven. |
| `hold low U1.D1 PS1.4`, `hold high U1.B1` | Each pin keeps its net at that level all through the test (see [Held nets](#held-nets)). |
| `waive SERIAL power` | These connections' untested joints are inspected elsewhere (see [Waivers](#waivers)). |

A description needs at least one chip and one connection. **If a passive part drives a pin, say so
with `hold`,** or the tester will drive against it.

The unit's file has these statements, and is empty if nothing is wrong with the unit.

| Statement | Meaning |
|-|-|
| `open U3.CLK U1.C3` | These joints don't conduct. |
| `bridge U1.A3 U1.A4` | Solder joins these two pins. Either may be `ground` or `power`. |
| `fit U2 pipit`, `missing U2`, `extra pipit` | The unit has a wrong chip, an empty place, or one more chip at the chain's far end. This file may declare parts too. |

In both files, each line is one statement, and spaces or tabs separate its words. A word that begins
with `#` starts a comment. A name has to be declared before it's used.

A few more rules keep a pin or a statement from being lost unnoticed.

- A net's name can't be a pin, or have a chip's pin anywhere in it, even if that chip is declared
  later. So a lost space, as in `net DATA0U1.A1 U2.D0`, is refused. Other dots are allowed, as in
  `VCC3.3` on a board with a passive part C3.
- A passive part's pin has only the one dot, so `J1.3,U2.D0` is refused too. A chip's declared pins
  may have more.
- The files have to be UTF-8. One that isn't is refused at its first line that has other bytes,
  whatever else is wrong with it. Outside a comment, a space that isn't ASCII is refused.
- A line ends with LF or CR LF. The two may be mixed, and the last line needs no ending. Anything
  else that can be shown as a line's end is refused, even in a comment. That means a CR with no LF
  straight after it, vertical tab, form feed, U+0085, U+2028 and U+2029.
- Every other control character (U+0000 to U+001F, and U+007F to U+009F) is refused too, apart from
  tab. A comment may contain any other text.

### Held nets

Some nets mustn't change during the test, such as a reset, a supply's enable or a chip select. A
part outside the chain may also drive a net of its own. Name each of these with `hold`, as the end
of examples/held.board does.

    net SELECT# U1.B1 U2.CS#
    net RESET#  U1.D1 U2.RESET#
    net GOOD#   PS1.4 U1.C3

    hold high U1.B1
    hold low  U1.D1 PS1.4

Each pin of a `hold` is its net's *holder*. It has to be on an earlier `net` line and can't be an
`in` pin, and a net can be held only once. A chip's holder drives its level from when the test takes
over the pins until it resets the chips at the end. A passive part's holder is driven by that part.
The tester drives no other pin on a held net, but it still reads them.

A held net never passes, since a bridge to the rail of its level would look the same. So a good unit
of such a board is INCOMPLETE, unless its held nets are waived. This unit bridges DATA0 to RESET#.

    tmp/soldertest examples/held.board examples/held.unit

That command prints

    chain     2 chips, as described
    patterns  2 counting, 0 to follow up
    bridge    U1.A1 U2.D0 on DATA0 with one or more of ground RESET# GOOD#
    untested  U1.B1 U2.CS# on SELECT#: held high
    untested  U1.D1 on RESET#: held low
    untested  PS1.4 on GOOD#: no test register
    FAIL: 5 connections, 1 passed, 3 failed, 1 untested

A net that's held low looks just like ground, so the `bridge` line lists them all, and each
connection on it fails. NOTES.md says how a held net's own joints are judged.

### Waivers

If you check a connection's untested joints some other way, such as by X-ray, sign them off with
`waive`, on any number of lines. Each name is `ground`, `power` or a net from an earlier `net` line.
A good unit of the logger is INCOMPLETE until you add this line to the end of examples/logger.board.

    waive SERIAL power

Then `tmp/soldertest examples/logger.board examples/good.unit` prints

    chain     3 chips, as described
    patterns  8 counting, 0 to follow up
    waived    U2.WP# on power: an open joint would read high too
    waived    U1.B1 on SERIAL: no other pin of the chain is connected
    waived    J1.2 on SERIAL: no test register
    PASS: 10 connections, 8 passed, 0 failed, 0 untested, 2 waived

A waiver only applies to a connection that would be counted as untested. One that passes or fails is
reported as if it weren't named, with any `untested` lines that it has. The patterns don't change.

At least one connection has to pass, so a unit whose connections are all waived is still INCOMPLETE.

## Limits

**The test is only as good as the description.**

- A description that's cut short can't be told from that of a smaller board. It can lose whole nets
  or a net's last pins, and a unit can then pass with open joints there. It can also lose its holds,
  and the tester then drives the nets that should have been held.
- A slip before a chip's pin is accepted if it leaves a line that could have been meant, and the pin
  then becomes a spare. In `net X U1.A U2.A #U3.A`, the `#` starts a comment. `U1.A B.2` without its
  space is accepted if U1 has a pin named `AB.2`.
- A net's name can swallow a passive part's pin, as in `net DATA0J1.3 U1.A1 U2.D0`. That pin is then
  not listed as untested, and its connection can pass.
- A passive part that conducts between two nets looks like a bridge, and fails a good unit even if
  both nets are waived. So write both sides of a series resistor as one net, as in
  `net TX U1.B2 R1.1 R1.2 U1.B3`.
- A driver outside the chain that changes, like a running oscillator, can't be described.

**A unit can pass with a fault on a waived connection, if the chain can't see that fault.**

- The other inspection has to cover every pin of a waived connection, whether or not the report
  lists that pin, and has to look for bridges as well as opens. For example, a waived reset that's
  held low can be bridged to ground unseen, at a pin that's on no `waived` line.
- A waiver also covers any pins that are added to its connection later.

**Some faults can't be seen, or can be taken for others.**

- A bridge that changes no reading leaves the unit passing. That includes one from a spare `out` pin
  to a rail, or from a spare `in` pin to power. A bridge to a connection that the chain can't reach
  may go unseen too, and the other connection then passes.
- A look-alike chip, with the right ID and the right lengths of register, is taken for the real one.
- Readings that contradict each other get no report of their own. So noise or a look-alike chip may
  be reported as a solder fault that isn't there.

**The electrical model is simple.**

- It assumes that a pin which nothing drives reads high, that low wins when bridged drivers
  disagree, and that a rail beats any driver.
- So a bridge can still move a held net. One that's held high follows any net that it's bridged to,
  and a rail beats a holder of either level.
- A bridge joins whole connections, and an open pin takes no part in it. A ball of solder that
  misses its pad and touches a neighbor isn't simulated.

**Some units are slow to test, and can take minutes.**

- Follow-ups and rounds of counting have no limit, and each goes through the whole chain.
- Outputs that touch each need patterns of their own, so the time grows with the square of their
  number. A net with 80,000 of them takes 5 s. If 20,000 nets of an output and an input are all
  bridged together, they take 5 s too, and 80,000 take over a minute.
- Thousands of bridged `io` pins are slow too. A net of 100,000 that's bridged to power takes 9 s.
  On the board under [Speed](#speed), five chips that are flooded with solder take 10 s, and twenty
  take over a minute.

## What's proved, and what's only tested

The Stet compiler proves the claims in the source for every input, while a test tries only some.

The proofs show that the patterns are safe. With the right chips and no noise, they also show that a
connection with an open joint doesn't pass, and that the opens and bridges which are reported are
real. **That bridges are found at all is only tested,** and so is that a good unit passes.

The proofs start from the board as it was read and the readings as they were gathered, and they end
at the list of faults and verdicts. So they don't cover reading the statements, or printing the
report and its totals. Nor do they say that the program never crashes.

### Proved

**The patterns are safe, on any board and whatever the readings are.** The chips aren't told to
drive a pin until their IDs match the description in number and order, and their registers measure
as long as described. Before the chips drive, whatever they powered up with is replaced by a pattern
that enables just the holders. No test pattern enables two drivers on one connection, or a driver on
a rail. Each one enables every chip's holder at its level, and no other pin on a held net. A
follow-up enables only its own pin and the holders. The chips are reset at the end. When the tester
clocks the wires itself, they carry just the pattern or the instruction that was meant.

**A pass has to be earned, whatever the readings are.** A connection passes only if the chain can
test it, it isn't held, it has no passive part's pin, and each of its joints was seen to conduct. It
fails exactly when a fault or a bridge is listed for it, even if it has a waiver. It's waived
exactly when it has a waiver and neither passes nor fails.

A unit passes, and its test exits with 0, only if at least one connection passes, all the others are
waived, and no fault or bridge is listed. If a pin on a connection reads wrongly, either in a
counting pattern or while only the holders drive, then neither that connection nor the unit passes,
even with a waiver. The verdict is FAIL if a fault or a bridge is listed, and it's STOPPED exactly
when the chips were refused.

**What's reported is true, if the readings come from lasting opens and bridges.** This part doesn't
hold for noise or a look-alike chip. A connection that has an open joint doesn't pass. If that joint
is a chip's, it's listed as a fault, as untested or as waived, and the unit can pass only if it's
listed as waived. A joint that's named as open on its own really is open, and when a line says "one
or more of", at least one of its faults is real. Connections that are called bridged do touch. When
a net is called bridged to one or more of several, those are ground and every net that's held low.

**A board's lists of pins agree.** However a description was read, each pin of the chain is listed
once, on its own net.

**A line of a unit's file can't hide another.** It's accepted only if it has no control character,
and nothing that can be shown as a line's end, apart from tabs and its own LF or CR LF. A board's
description has quicker ways to be read, so there this is only tested.

### Checked on every run

The program stops itself if either of these checks fails, which only a bug could cause.

As it makes a board, it checks that each net has a pin, that the nets' lists are in order, and that
the chips' pins lie end to end along the chain. It also checks that each chip's holder can drive and
is on the net that it holds, which isn't a rail or a spare.

The simulator checks every pattern that the chips drive. Two pins mustn't drive one connection, none
may drive a rail, each holder has to drive its level, and no other pin may drive a held net. Its
chips power up with the worst pattern, in which all their drivers are enabled.

### Only tested

- The tests check that a good unit never fails, and passes if it can be tested. They check that
  bridges within the chain's reach are found, and that no joint is left in doubt needlessly. On
  boards of five or six pins they try every combination of opens and bridges, and the result has to
  be exactly what a simple model says could be known. The one exception is that a line lists even
  those nets held low that the readings have cleared. On larger random boards without holds, they
  compare the result with the faults that were put in.
- They check that the right chips are accepted. A report that stops has to name a real fault, and a
  bridge between the rails if there is one.
- They check that a good unit takes few patterns and no follow-up, and that bits are sent in full
  words.
- They check that the chips really start to drive the patterns, and don't let go before the end.
  They also cover the simulated adapter, which clocks the counting patterns for the tester, and the
  gathering of TDO's bits into readings.
- They check that a sound file is accepted, that each statement takes effect, and that a net gets
  each pin that its line mentions. A lost or mistyped space before a chip's pin has to be refused,
  and so does a file that isn't UTF-8, on the right line.
- They check that just the named connections get waivers, that waivers change nothing else in a
  report, and that a good unit can pass with its untested joints waived.
- They check the printed report, with its passive parts' pins and its totals, and the exit codes
  other than 0. Whole reports, and complaints about a file's text, are compared with those of a
  plain, slow version of the program.
- They compare the simulator with the electrical model that the proofs use, and with plain chips
  that shift one bit at a time.

## Speed

These commands time ten units of a board that has 200 chips and 400,000 pins.

    bench/make_load.py tmp/load
    bench/time_load.py tmp/load tmp/soldertest

On four cores, a good unit takes about 16 ms and 18 MB, and one with 4,000 faults takes about 40 ms
and 20 MB. Each follow-up takes about 2 µs there.

With `--holds`, make_load.py holds 300 of the nets. That adds about 5% to a good unit's time, and
15% to that of the one with 4,000 faults. With `--waivers`, it waives 10,000 connections. That adds
about 3% to a good unit's time, or 10% with `--long-names`.

A description is read fastest if its chips come before its nets, and each `net` starts its line and
has an ASCII name with no dot. Other layouts can take three times as long.

## Working on the code

SPEC.md is the owner's brief, and NOTES.md has the rules that a change must keep. Run `stet test` as
you work. Before a change lands, it has to pass these two commands.

    stet prove --thorough
    stet test --thorough --scripts

A run starts in src/main.stet, and goes through these modules in src/.

1. `boards` reads the description, and `nets` has its wiring. There are two readers. The quick one
   (`board_files`, `quick_reading` and `net_lines`) reads a sound description on all cores. If there
   is a mistake, the careful one (`reading`) finds the first. They share `late_checks`.
2. `units` reads the unit's faults, and simulator/ puts that unit behind the four wires. `protocol`
   is the data sheet of the chips and the adapter.
3. `tester` runs the test. `identify` checks the chips, `survey` picks the drivers, `patterns` and
   `sparse` make the patterns, `scan` turns them into words, and `evidence` records what the
   readings show. Patterns and readings are kept as `cells`, 256 pins to a line. `columns` turns a
   batch of them on its side, so that a pin's net is looked up only once.
4. `diagnosis` turns the evidence into faults and verdicts, with its parts `doubts`, `bridges`,
   `joints` and `held_nets`. `report` puts them into words.

The main claims are on `tester.run`, `identify.check`, `diagnosis.diagnose` and `main.test_unit`.
`safety`, `solder` and `outcomes` define their terms, and src/proofs/ has the longer lemmas. A
function whose name ends in `_spec`, such as `blames_spec`, says for the claims what the function of
that name has to answer. Keep the two apart, so that one slip can't change both.

A module's tests are beside it. Those in src/end_to_end/ run the whole command, and the scripts in
test/ try the built program on large boards. src/plain/ is the plain, slow version that the tests
compare with, so to change what the program does, change both.

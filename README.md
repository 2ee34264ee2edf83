# soldertest

Finds open and bridged solder joints under a board's chips, by bit-banging their scan chain over
four test wires. The chips are invented and simulated, with a test port modeled on JTAG's.

It identifies the chips, sends counting patterns and their complements, and then drives each
suspicious pin alone. It prints the faults by pin, and the joints that it couldn't test.

    stet build -o tmp/soldertest
    tmp/soldertest examples/logger.board examples/faulty.unit

prints

    chain     3 chips, as described
    patterns  8 counting, 1 to follow up
    bridge    U1.A3 U2.D2 on DATA2 with U1.A4 U2.D3 on DATA3
    open      U3.CLK on CLOCK
    open      one or more of U3.INT U1.C3 on ALERT, or else ALERT is bridged to power
    untested  U2.WP# on power: an open joint would read high too
    untested  U1.B1 on SERIAL: no other pin of the chain is connected
    untested  J1.2 on SERIAL: no test register
    FAIL: 10 connections, 4 passed, 4 failed, 2 untested

Faults that the readings can't tell apart share a line. A `bridge` line lists connections that touch,
directly or through each other, and the solder could be at any of their pins. A bridge to a
connection that the chain can't reach may go unseen, even if the other connection passes.

| Exit code | Meaning |
|-|-|
| 0 | PASS: every connection was tested, and is sound |
| 1 | FAIL: there's a fault |
| 2 | The command line or an input file is wrong |
| 3 | INCOMPLETE: no fault was found, but some connections couldn't be tested |
| 4 | STOPPED: the chips differ from the description |
| 5 | The report couldn't be written |

## The two files

Each line is a statement. A word that begins with `#` starts a comment, and a name has to be declared
before it's used. The first file describes the board as it's meant to be.

| Statement | Meaning |
|-|-|
| `part wren 0x10a510df 5` | A kind of chip, with its odd 32-bit ID and its instruction's size, from 2 to 32 bits |
| `io A1 A2`, `in C3`, `out D1` | That part's next pins, in its register's order. They drive and read, only read, or only drive |
| `chip U1 wren` | The next chip in the chain, starting nearest TDO |
| `passive J1 R4` | Parts that have no test register, and drive nothing |
| `net DATA0 U1.A1 U2.D0 J1.3` | An intended connection |
| `ground U1.C4`, `power U2.WP#` | Pins that are tied to a rail, and so are never driven |

The second says what's wrong with the simulated unit, and is empty if nothing is. Only the simulator
reads it. The tester has to find its faults through the four wires.

| Statement | Meaning |
|-|-|
| `open U3.CLK U1.C3` | These joints don't conduct |
| `bridge U1.A3 U1.A4` | Solder joins two pins. Either may be `ground` or `power` |
| `fit U2 pipit`, `missing U2`, `extra pipit` | A wrong chip, an empty place, or one more chip at the chain's far end. This file may declare parts too |

## What's proved, and what's tested

Proved, for any board and any readings:
- No test pattern enables two drivers on one connection, or a driver on a rail.
- No test pattern is sent unless the IDs that were read match the description in number and order.
- A connection passes only if it can be tested, each of its joints is on record as conducting, and
  none of its pins as misreading. The board passes only if that's true of every connection. Making
  that record from the readings is only tested.

Checked on every pattern: the simulator, whose chips power up with all their drivers enabled, panics
if two are ever driving one connection, or one is driving a rail.

Only tested:
- The diagnosis. On boards of five or six pins, it's run on every combination of opens and bridges,
  and has to say exactly what a plain model says could be known. On larger random boards, it's
  compared with the faults that were put in.
- Reading the files, shifting the words, and printing the report.
- Checking the registers' lengths, and that no pin is driven while the chips are identified.
- The simulator, against plain chips that shift a bit at a time.
- Speed. A good board of 50,000 pins takes 30 counting patterns and about 20 ms. With every one of
  its joints open, it takes 25,000 more patterns and about 1.3 s.

## The code

src/tester.stet runs the test, with identify, patterns and evidence, and scan turns its patterns into
words. diagnosis and report explain the result. src/protocol.stet is the chips' data sheet, and
src/simulator/ has the unit behind the wires.

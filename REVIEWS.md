# Reviews

## 2027-01-08, of commit 2656e2f

**No bug was found.** The cases under "For the owner to decide" were all seen in the built program.

### What was tried
- About 230,000 random units, of boards with 1 to some 100,000 pins, against a separate model of
  README.md and NOTES.md. They mixed opens, bridges, rails, spares, passive pins, holds and waivers,
  with long, dotted and non-ASCII names, odd spacing, late chips and files of over 128 KB. Every
  fault, gap, total and exit code matched, and no good unit needed a follow-up.
- About 190,000 damaged descriptions, against a separate reader. Each was refused on the right line,
  or got the right report.
- About 65,000 units with chips that might be wrong, missing, extra or look-alikes. Each that should
  stop did, and named the right chip first. Nothing panicked.
- Files that were doubled, swapped, linked, piped, cut short or replaced while being read, a report
  piped back in, and a full disk.
- The bench's board with every net's joints open, with its nets bridged in pairs, and with every net
  waived; 100,000 holds among late chips; and 200,000 parts. Each took under a second.

### For the owner to decide
Below, "the logger" is examples/logger.board with `waive SERIAL power` at its end.

1. **A net's name can swallow its first pin.** Change the logger's first net to
   `net DATA0U1.A1 U2.D0 U3.D0`, as when a long name overruns its column. Then `open U1.A1` gets
   PASS, with the usual totals and no mention of U1.A1. So it does with a comma between the two, a
   zero-width space (U+200B), or U+2800 or U+3164, which look like a space. The rules allow these
   names. Should one that ends with a pin's label be refused?
2. **A description that's cut short loses more than the nets that README.md warns of.** With the
   logger cut just before ` U3.CLK`, `open U3.CLK` gets PASS, and CLOCK counts as passed. With
   examples/held.board cut before `net GOOD#`, the holds go too, so the tester toggles RESET# and
   SELECT#, and says PASS. In 3 of 100 runs while `cp` kept rewriting a large description, a part of
   it was taken for the whole. Should a description have to mark its end?
3. **A waiver also signs off bridges to connections that aren't waived.** Add `net EXT J1.3 J1.4`
   and `waive EXT` to the logger. `bridge J1.3 U1.A1` gets PASS, and DATA0 counts as passed. Does
   the other inspection look for bridges, as well as open joints?
4. **A reset that's shorted to ground can pass.** With examples/held.board's three held nets waived,
   `bridge U2.RESET# ground` gets PASS. U2.RESET# is on no `waived` line, since it was seen to
   conduct, so an X-ray of just the listed pins would miss that solder.
5. **A waiver covers pins that are added later.** With `power U1.B2` after the logger's `waive`
   line, `open U1.B2` gets PASS. The pin is listed as waived.
6. **Some shorts to spare pins pass, and the report lists no gap for them.** Add `chip U4 pipit` to
   the logger. `bridge U4.INT ground` gets PASS, though that output would fight the rail in use.
7. **A unit whose connections are all waived is INCOMPLETE, with 0 untested.** That's the open
   question in NOTES.md.
8. **A bridge to ground fails every net that's held low.** On examples/held.board,
   `bridge U1.A1 ground` fails three connections, and each such line lists all those nets. With
   100,000 held low, 500 such bridges gave a report of 400 MB.
9. **Many `io` pins that touch power are slow too,** though README.md's Speed names only outputs. A
   net of 100,000 that's bridged to power took 9 s, and 20,000 of the bench's nets took 8 s. No real
   unit is likely to come near that.

### What's called proved
These slips were put in a scratch copy, and `stet prove` still passed. The tests weren't run on it.
The program has none of them, and README.md is corrected to say that they aren't ruled out by proof.
- Send no counting patterns, and don't record that one net heard another. The logger with
  `bridge U1.A3 U1.A4` then gets PASS.
- Reset the chips just after they get their pins, so that the holders let go.
- On a bridged net that has a waiver, list its open joints as untested.

## 2027-01-08, of commit 4562a67

A second look, where the review above didn't. **No bug was found.** The cases for the owner were all
seen in the built program, and their numbers go on from that review's.

### What was tried
- About 38,000 random units against a separate model, which works out each report from the faults.
  Every line after the first two matched, in order, as did the exit code and the number of counting
  patterns. Sixty were of boards with up to 4 million pins, each run on one, three and four cores.
  Most ran in a build without AVX-512, and some 350 on valgrind's emulated processor.
- About 19,000 descriptions that put the reader's 128 KB boundaries at each byte of a small board,
  with LF, CR LF, byte order marks and non-ASCII names. No report changed.
- Odd command lines, other encodings, closed and non-blocking output, and 600 runs that were sent a
  signal. No report was cut short without an exit code that shows it.
- The bench's board in 13 other layouts and with nine styles of name, all in under 0.2 s.

### For the owner to decide
As above, "the logger" is examples/logger.board with `waive SERIAL power` at its end.

10. **A passive pin's name can swallow a chip's pin.** Add `net BUS U1.B2 U1.B3 J1.3,U1.B4` and
    `waive BUS` to the logger. `open U1.B4` gets PASS, with `waived    J1.3,U1.B4 on BUS`. With a
    space for the comma, it gets FAIL. And with `ground J1.1,U1.B2`, U1.B2 is taken for a spare, so
    the tester drives a pin that's meant to be on ground. Refusing case 1's net names wouldn't stop
    these. Should a passive pin's name be refused if it has a second dot?
11. **A short between the rails is reported as a missing chip.** On the logger,
    `bridge U1.C4 U2.WP#` gets just what `missing U1` does: `U1: expected wren (0x10a510df), found
    no answer`, STOPPED and exit code 4. NOTES.md says so, but neither the report nor README.md
    mentions a short, so an operator may replace a good U1 and power the unit again. Should the line
    name both causes?
12. **A good unit would fail if a passive part conducts between two nets,** as a series resistor
    does. Add `passive R1`, `net TX U1.B2 R1.1` and `net RX R1.2 U1.B3` to the logger, and let
    `bridge R1.1 R1.2` stand for the resistor. That gets FAIL, even with both nets waived. One net
    for all four pins works, but README.md doesn't say to write it so.
13. **A terminal's control codes can disguise a comment as a statement.** Put `# note`, ESC and `E`
    straight before the logger's `net CLOCK`. `cat` shows that net on a line of its own, but
    `open U3.CLK` gets PASS, with 9 connections. README.md lets a comment hold this, though rule 8
    in NOTES.md suggests otherwise. It's unlikely to happen by accident. Should comments refuse
    control characters, as words do?
14. **The files have to be UTF-8, which README.md doesn't say.** A comment `# 10 µF` that was saved
    as Latin-1 gets `it isn't UTF-8 text` and exit code 2, with no line to look at.
15. **Chips that are flooded with solder are slower than README.md's Speed suggests.** On the
    bench's board, bridging all of one chip's pins that aren't on a rail took 0.4 s. Five chips
    bridged together took 10 s, and twenty took 78 s, which is 4 ms for each follow-up. No real unit
    is likely to come near that.

# Reviews

## 2027-01-08, of commit 2656e2f

**No bug was found.** The cases under "For the owner to decide" were all seen in the built program.

### What was tried
- About 230,000 random units, of boards with 1 to some 100,000 pins, against a separate model of
  README.md and NOTES.md. They mixed opens, bridges, rails, spares, passive pins, holds and waivers,
  with long, dotted and non-ASCII names, odd spacing, late chips and files of over 128 KB. Every
  fault, gap, total and exit code matched, and no good unit needed a follow-up.
- About 190,000 damaged descriptions, against a separate reader. Each was refused on the right line,
  or got the right report.
- About 65,000 units with chips that might be wrong, missing, extra or look-alikes. Each that should
  stop did, and named the right chip first. Nothing panicked.
- Files that were doubled, swapped, linked, piped, cut short or replaced while being read, a report
  piped back in, and a full disk.
- The bench's board with every net's joints open, with its nets bridged in pairs, and with every net
  waived; 100,000 holds among late chips; and 200,000 parts. Each took under a second.

### For the owner to decide
Below, "the logger" is examples/logger.board with `waive SERIAL power` at its end.

1. **A net's name can swallow its first pin.** Change the logger's first net to
   `net DATA0U1.A1 U2.D0 U3.D0`, as when a long name overruns its column. Then `open U1.A1` gets
   PASS, with the usual totals and no mention of U1.A1. So it does with a comma between the two, a
   zero-width space (U+200B), or U+2800 or U+3164, which look like a space. The rules allow these
   names. Should one that ends with a pin's label be refused?
2. **A description that's cut short loses more than the nets that README.md warns of.** With the
   logger cut just before ` U3.CLK`, `open U3.CLK` gets PASS, and CLOCK counts as passed. With
   examples/held.board cut before `net GOOD#`, the holds go too, so the tester toggles RESET# and
   SELECT#, and says PASS. In 3 of 100 runs while `cp` kept rewriting a large description, a part of
   it was taken for the whole. Should a description have to mark its end?
3. **A waiver also signs off bridges to connections that aren't waived.** Add `net EXT J1.3 J1.4`
   and `waive EXT` to the logger. `bridge J1.3 U1.A1` gets PASS, and DATA0 counts as passed. Does
   the other inspection look for bridges, as well as open joints?
4. **A reset that's shorted to ground can pass.** With examples/held.board's three held nets waived,
   `bridge U2.RESET# ground` gets PASS. U2.RESET# is on no `waived` line, since it was seen to
   conduct, so an X-ray of just the listed pins would miss that solder.
5. **A waiver covers pins that are added later.** With `power U1.B2` after the logger's `waive`
   line, `open U1.B2` gets PASS. The pin is listed as waived.
6. **Some shorts to spare pins pass, and the report lists no gap for them.** Add `chip U4 pipit` to
   the logger. `bridge U4.INT ground` gets PASS, though that output would fight the rail in use.
7. **A unit whose connections are all waived is INCOMPLETE, with 0 untested.** That's the open
   question in NOTES.md.
8. **A bridge to ground fails every net that's held low.** On examples/held.board,
   `bridge U1.A1 ground` fails three connections, and each such line lists all those nets. With
   100,000 held low, 500 such bridges gave a report of 400 MB.
9. **Many `io` pins that touch power are slow too,** though README.md's Speed names only outputs. A
   net of 100,000 that's bridged to power took 9 s, and 20,000 of the bench's nets took 8 s. No real
   unit is likely to come near that.

### What's called proved
These slips were put in a scratch copy, and `stet prove` still passed. The tests weren't run on it.
The program has none of them, and README.md is corrected to say that they aren't ruled out by proof.
- Send no counting patterns, and don't record that one net heard another. The logger with
  `bridge U1.A3 U1.A4` then gets PASS.
- Reset the chips just after they get their pins, so that the holders let go.
- On a bridged net that has a waiver, list its open joints as untested.

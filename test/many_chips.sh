#!/bin/sh
# Runs $PROGRAM on a chain of 500,000 chips. A run takes a second or two, but would take
# minutes if the work for each statement or each line of the report grew with the board.
set -eu

# Prints its argument for each chip, with the chip's number in place of each @.
each_chip() {
  awk -v text="$1" 'BEGIN {
    count = split(text, pieces, "@")
    for (c = 0; c < 500000; c++) {
      for (p = 1; p < count; p++) printf "%s%d", pieces[p], c
      print pieces[count]
    }
  }'
}

# Takes the exit code, and some text that the report should have once for each chip.
expect() {
  code=0
  timeout 20 "$PROGRAM" board unit > out || code=$?
  [ "$code" = "$1" ] || { echo "for '$2', expected exit code $1, but got $code"; exit 1; }
  [ "$(grep -cF -- "$2" out)" = 500000 ] || { echo "expected '$2' for each chip"; exit 1; }
}

{ printf 'part wren 0x1 2\nio A B\n'; each_chip 'chip U@ wren'; echo 'ground U0.A'; } > board
{ printf 'part kite 0x3 2\nio A B\n'; each_chip 'fit U@ kite'; } > unit
expect 4 'found another part (0x00000003)'

# This board has each kind of statement for each chip, and the units get each kind of fault.
{
  each_chip 'part p@ 0x@1 2\nio A B\nin C D\nout E\nchip U@ p@\npassive J@'
  each_chip 'net N@ U@.A U@.B U@.C\nnet V@.3 J@.1\nground U@.D\npower U@.E'
} > board

: > unit
expect 3 'no test register'

each_chip 'open U@.C' > unit
expect 1 'open      U'

each_chip 'bridge U@.A ground\nopen U@.D' > unit
expect 1 '.D on ground'

{ each_chip 'fit U@ p499999'; echo 'missing U499999'; each_chip 'extra p@'; } > unit
expect 4 ': expected p'

each_chip 'hold low U@.A\nhold high J@.1' | tac >> board

: > unit
expect 3 ': held low'

each_chip 'bridge U@.A U0.A\nopen U@.C' > unit
expect 1 'open      U'

{ each_chip 'waive N@ V@.3'; echo 'waive power'; } >> board

: > unit
expect 0 'waived    J'

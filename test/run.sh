#!/bin/sh
# Tests the output and exit codes of the built program, $PROGRAM. It runs in an empty folder.
set -eu

# Takes an exit code, a unit's faults, and some text that the program should print for them.
expect() {
  printf '%s\n' "$2" > unit
  code=0
  "$PROGRAM" board unit > out 2>&1 || code=$?
  if [ "$code" != "$1" ] || ! grep -qF -- "$3" out; then
    echo "for '$2', expected code $1 and '$3', but got code $code and: $(cat out)"
    exit 1
  fi
}

cat > board <<END
part wren 0x10a1 4
  io A B C
chip U1 wren
chip U2 wren
net X U1.A U2.A
net Y U1.B U2.B
END

expect 0 '' 'PASS: 2 connections, 2 passed'
expect 1 'open U2.B' 'one or more of U1.B U2.B on Y'
expect 2 'open U3.A' "unit:1: there's no pin U3.A"
expect 4 'missing U2' 'U2: expected wren (0x000010a1), found no answer'

echo 'power U1.C' >> board
expect 3 '' 'INCOMPLETE: 3 connections, 2 passed, 0 failed, 1 untested'

# A pipe can only be read once, even if what it holds has a mistake.
: > unit
cat board | "$PROGRAM" /dev/stdin unit | grep -q '^INCOMPLETE: 3 connections'
echo 'net X U2.C' | cat board - | "$PROGRAM" /dev/stdin unit 2>&1 | grep -qF ":8: there's already a net X"

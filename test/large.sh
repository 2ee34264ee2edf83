#!/bin/sh
# Runs $PROGRAM on a board of 50 chips and 50,000 pins. Net Nc_p joins pin p of chips c and c + 25.
set -eu

awk 'BEGIN {
  print "part big 0xb16b00b5 8"
  for (p = 0; p < 1000; p++) print "io", p
  for (c = 0; c < 50; c++) print "chip U" c, "big"
  for (c = 0; c < 25; c++) for (p = 0; p < 1000; p++) print "net N" c "_" p, "U" c "." p, "U" c + 25 "." p
}' > board

# Takes the exit code, and then each line that the report should have.
expect() {
  code=0
  "$PROGRAM" board unit > out || code=$?
  [ "$code" = "$1" ] || { echo "expected exit code $1, but got $code"; exit 1; }
  shift
  for line in "$@"; do
    grep -qxF -- "$line" out || { echo "expected '$line' in:"; head out; exit 1; }
  done
}

: > unit
expect 0 'patterns  30 counting, 0 to follow up' \
  'PASS: 25,000 connections, 25,000 passed, 0 failed, 0 untested'

printf 'open U49.999\nbridge U3.7 U3.8\n' > unit
expect 1 'patterns  30 counting, 2 to follow up' \
  'bridge    U3.7 U28.7 on N3_7 with U3.8 U28.8 on N3_8' \
  'open      one or more of U24.999 U49.999 on N24_999' \
  'FAIL: 25,000 connections, 24,997 passed, 3 failed, 0 untested'

# The most follow-up that a board can need is when no joint was soldered at all.
awk 'BEGIN { for (c = 0; c < 50; c++) for (p = 0; p < 1000; p++) print "open U" c "." p }' > unit
expect 1 'patterns  30 counting, 25,000 to follow up' \
  'FAIL: 25,000 connections, 0 passed, 25,000 failed, 0 untested'

# This one has 400,000 pins, so it's read and surveyed on all cores, and counted in two batches.
awk 'BEGIN {
  print "part big 0xb16b00b5 8"
  for (p = 0; p < 2000; p++) print "io", p
  for (c = 0; c < 200; c++) print "chip U" c, "big"
  for (c = 0; c < 100; c++) for (p = 0; p < 2000; p++) print "net N" c "_" p, "U" c "." p, "U" c + 100 "." p
}' > board

: > unit
expect 0 'patterns  36 counting, 0 to follow up' \
  'PASS: 200,000 connections, 200,000 passed, 0 failed, 0 untested'

printf 'open U199.1999\nbridge U3.7 U3.8\n' > unit
expect 1 'patterns  36 counting, 2 to follow up' \
  'bridge    U3.7 U103.7 on N3_7 with U3.8 U103.8 on N3_8' \
  'open      one or more of U99.1999 U199.1999 on N99_1999' \
  'FAIL: 200,000 connections, 199,997 passed, 3 failed, 0 untested'

# Holds may be anywhere in the file, and in any word of the chain.
cp board unheld
awk '{ print } /^net/ && ++n % 500 == 0 { print "hold", (n == 500 || n == 200000 ? "low" : "high"), $4 }' unheld > board

: > unit
expect 3 'patterns  36 counting, 0 to follow up' \
  'untested  U199.1999 on N99_1999: held low' \
  'INCOMPLETE: 200,000 connections, 199,600 passed, 0 failed, 400 untested'

printf 'open U199.1999 U199.1998\nbridge U3.7 U0.499\n' > unit
expect 1 'patterns  36 counting, 1 to follow up' \
  'bridge    U3.7 U103.7 on N3_7 with one or more of ground N0_499 N99_1999' \
  'open      one or more of U99.1999 U199.1999 on N99_1999' \
  'FAIL: 200,000 connections, 199,598 passed, 4 failed, 398 untested'

# So may waivers, and these 10,000 take in every held net.
awk '{ print } /^net/ && ++n % 20 == 0 { print "waive", $2 }' board > waived
mv board held
mv waived board
expect 1 'untested  U100.499 on N0_499: held low' 'waived    U0.999 U100.999 on N0_999: held high' \
  'FAIL: 200,000 connections, 199,598 passed, 4 failed, 0 untested, 398 waived'

: > unit
expect 0 'patterns  36 counting, 0 to follow up' \
  'PASS: 200,000 connections, 199,600 passed, 0 failed, 0 untested, 400 waived'

awk 'NR == 100000 { print "waive N99_1999" } { print }' board > early
"$PROGRAM" early unit 2>&1 | grep -qF "early:100000: there's no earlier net N99_1999"
mv held board

echo 'hold high U0.499' >> board
"$PROGRAM" board unit 2>&1 | grep -qF 'board:202602: N0_499 is already held'
mv unheld board

# A lone CR is caught in a comment far into the file, and at its very end.
awk 'NR == 100000 { printf "%s # data\r", $0; next } { print }' board > hidden
"$PROGRAM" hidden unit 2>&1 | grep -qF 'hidden:100000: a line must end with LF or CR LF'
{ cat board; printf '# the end\r'; } > cut
"$PROGRAM" cut unit 2>&1 | grep -qF 'cut:202202: a line must end with LF or CR LF'

# So is any other control character.
awk 'NR == 100000 { printf "%s # data\033E", $0; next } { print }' board > hidden
"$PROGRAM" hidden unit 2>&1 | grep -qF 'hidden:100000: a comment has a control character'

# A byte that isn't UTF-8 comes before that mistake.
printf '# 10 \265F\n' >> hidden
"$PROGRAM" hidden unit 2>&1 | grep -qxF "soldertest: hidden:202201: it isn't UTF-8 text"

# A net's name can't swallow a pin, even if its chip is declared at the file's very end.
awk 'NR == 100000 { $2 = $2 "LATE.7" } { print } END { print "chip LATE big" }' board > joined
"$PROGRAM" joined unit 2>&1 | grep -qF 'joined:100000: the name N48_1798LATE.7 has a pin in it'

# Nor can a passive part's pin.
awk 'BEGIN { print "passive J" } NR == 99999 { $4 = "J.1," $4 } { print }' board > joined
"$PROGRAM" joined unit 2>&1 | grep -qF "joined:100000: there's no pin J.1,U148.1797"

# A pin that's on two nets is caught, however far apart they are.
echo 'net LAST U0.0' >> board
"$PROGRAM" board unit 2>&1 | grep -qF 'board:202202: U0.0 is already on N0_0'

# A description that's read in windows is refused too, if it has no connections.
awk 'BEGIN { print "part p 0x1 2\nio A"; for (c = 0; c < 50000; c++) print "chip U" c, "p" }' > board
"$PROGRAM" board unit 2>&1 | grep -qxF 'soldertest: board: the board has no connections'

# Searching a net's name for pins would take minutes if it grew with the square of the name's size.
long=$(awk 'BEGIN { for (n = 0; n < 300000; n++) printf "U%d", n }')
printf 'part p 0x1 2\nio A %s\nchip U p\nchip %s p\n' "$long" "$long" > board
printf 'net %s.B%s.C U.A U.%s\n' "$long" "$long" "$long" >> board
timeout 20 "$PROGRAM" board unit | grep -q '^PASS: 1 connection,'

#!/bin/sh
# Runs the built program, $PROGRAM, on diagrams far larger than a real drive's.
set -eu

# Writes a loop of the gain and $1 blocks. $2 is each block's formula, in which N is its number.
chain() {
  echo "gain K"
  echo "block b0 = K <- -b$1"
  for n in $(seq "$1"); do
    echo "block b$n = $(echo "$2" | sed "s/N/$n/g") <- b$((n - 1))"
  done
}

# Sixty equal lags are stable from -1 up to 1 / cos(pi / 60)^60.
chain 60 '1 / (s + 1)' > lags
"$PROGRAM" lags --width 1e-2000 > out
grep -qxF '  -1 < K < K_1' out
grep -qE '^    1\.085764461281859600500055240355[0-9]{1900,} < K_1 < 1\.085764461281859600500055240355[0-9]{1900,}$' out
"$PROGRAM" lags --width 1 --places 20 > out
grep -qxF '    -1.00000000000000000000 < K < 1.08576446128185960050' out

# Thirty unequal blocks with decimals give a table of huge entries.
chain 30 '(0.N3 s + 1) / (1.N7 s + 1)' > leads
"$PROGRAM" leads --table > out
[ "$(grep -cE '^  s\^[0-9]+ +\|' out)" = 31 ]
grep -qF '  -1 < K < K_' out

# Two equal axes square the polynomial, so the table's entries have large common factors.
chain 12 '(0.N31 s + 1) / (1.N79 s + 1)' > axis
{ cat axis; sed '1d; s/b\([0-9]\)/c\1/g' axis; } > axes
timeout 30 "$PROGRAM" axes --table > out
[ "$(grep -cE '^  s\^[0-9]+ +\|' out)" = 25 ]
"$PROGRAM" axis > alone
[ "$(sed -n '/^Stable ranges/,/^$/p' out)" = "$(sed -n '/^Stable ranges/,/^$/p' alone)" ]

#!/bin/sh
# Runs the built program, $PROGRAM, on many drives that share the gain.
set -eu
. "$(dirname "$0")/helpers.sh"

{
  echo "gain K"
  echo "input r"
  for n in $(seq 20); do
    echo "block d$n = K / (s (s + $n) (s + 30)) <- r - d$n"
  done
} > twenty
timeout 10 "$PROGRAM" twenty > out
grep -qxF '  0 < K < 930' out

# The whole report, whose polynomial takes 15 KB.
[ "$(cksum < out)" = "3801692478 14972" ]

# Writes drive number $1, of order 12, which is fed by $2.
drive() {
  echo "block d$1_0 = K <- $2 - d$1_12"
  for n in $(seq 12); do
    echo "block d$1_$n = (0.$((100 + 61 * n + 7 * $1)) s + 1) / (1.$((100 + 53 * n + 11 * $1)) s + 1) <- d$1_$((n - 1))"
  done
}

# Of five such drives in series, the first is the one that limits the gain.
{ echo "gain K"; echo "input r"; drive 1 r; } > first
{ cat first; for d in 2 3 4 5; do drive $d "d$((d - 1))_12"; done; } > five
timeout 10 "$PROGRAM" five > out
"$PROGRAM" first > alone
[ "$(grep -A2 -F 'at K = K_1,' out)" = "$(grep -A2 -F 'at K = K_1,' alone)" ]
grep -qxF '  -1 < K < K_1' out

# Here the gain moves every block's pole too, so each drive's table has over a hundred powers of it.
sed 's/+ 1) <-/+ K) <-/' five > tuned
timeout 10 "$PROGRAM" tuned > out
grep -qxF '    0.925847 < K_1 < 0.925848' out

# A goal's ranges come quickly too. The first drive is the one that rings soonest.
for drives in first five; do
  timeout 10 "$PROGRAM" $drives --decay 0.013 --damping 0.317 > out
  grep -qxF '    0.823159 < K_3 < 0.82316' out
  timeout 10 "$PROGRAM" $drives --decay 0.013 --damping 0.317 --at 0.823159 > out
  grep -qxF '  meets the goal' out
done

# If there's no range, each part of the goal is tried alone.
expect_exit 1 timeout 10 "$PROGRAM" five --decay 5.123 --damping 0.707
[ "$(tail -n 2 out)" = "$(printf '  none\n  no gain has enough decay')" ]

# The last of the twenty has a root at -1/8 when K = 1/8 · 159/8 · 239/8.
timeout 10 "$PROGRAM" twenty --decay 0.125 --damping 0.125 > out
grep -qxF '  38001/512 < K < K_1' out

# With no gain in them, all sixty roots are one hidden factor.
sed 's/= K <-/= 0.001 <-/' five > fixed
expect_exit 1 timeout 10 "$PROGRAM" fixed --decay 0.013 --damping 0.999
grep -qF "is out of the gain's reach, and is stable, but MISSES THE GOAL" out

{
  echo "gain K"
  for n in $(seq 101 220); do
    echo "block d$n = K / (s (0.$n s + 1) (0.0$n s + 1)) <- -d$n"
  done
} > field

# Testing one gain is no slower than deciding them all.
timeout 10 "$PROGRAM" field > out
grep -qxF '  0 < K < 50' out
timeout 10 "$PROGRAM" field --at 2.345 > out
grep -qxF '  stable' out
expect_exit 1 timeout 10 "$PROGRAM" field --at 50
grep -qxF '  not stable: some disturbance never dies away' out

# If only one of 120 drives is tuned, the others' 357 roots are one factor that no gain moves.
sed '3,$s/= K/= 2.345/' field > one
timeout 10 "$PROGRAM" one > out
grep -qxF '  0 < K < 11000/101' out
[ "$(grep -c 'Hidden factors' out)" = 0 ]

# At a gain of 50 the last drive oscillates forever.
sed '$s/= 2.345/= 50/' one > ringing
expect_exit 1 timeout 10 "$PROGRAM" ringing
grep -qE "^  [0-9]+ s\^357 .* is out of the gain's reach, and is NOT STABLE$" out
[ "$(tail -n 2 out)" = "$(printf 'Stable ranges:\n  none')" ]

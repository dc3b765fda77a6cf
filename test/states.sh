#!/bin/sh
# Runs the built program, $PROGRAM, on a plant of order 16 that has a block for each state, and one
# for each entry of its matrix.
set -eu
. "$(dirname "$0")/helpers.sh"

{
  echo "block amp = K <- -x16"
  for i in $(seq 16); do
    if [ "$i" = 1 ]; then sum=amp; else sum=; fi
    for j in $(seq 16); do
      echo "block a${i}_$j = 0.$((101 + (37 * i * i * j + 91 * j * j) % 899)) <- x$j"
      sum="$sum - a${i}_$j"
    done
    echo "block x$i = 1 / (s + 5) <- $sum"
  done
} > blocks

# The states are listed among the numbers, after them, and before them.
for arrange in cat sort 'sort -r'; do
  { echo "gain K"; $arrange blocks; } > states
  timeout 10 "$PROGRAM" states > out
  grep -qF '(73.39457...), a root reaches s = 0' out
  [ "$(cksum < out)" = "433651748 2401" ]

  timeout 10 "$PROGRAM" states --at 73.394 > out
  grep -qxF '  stable' out
  expect_exit 1 timeout 10 "$PROGRAM" states --at 73.395
  grep -qxF '  not stable: some disturbance never dies away' out
done

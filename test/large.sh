#!/bin/sh
# Runs the built program on a large exhibit: 1,001 objects across the whole range of sizes, the last
# of which has an outline of 50,000 curves.
set -eu

awk 'BEGIN {
  printf "{\"objects\": ["
  for (i = 0; i < 1000; i++) {
    size = (1 + i % 10 * 0.9) "e" (int(i / 10) - 50)
    printf "{\"name\": \"Thing %d\", \"size\": \"%s m\", \"outline\": \"M0 0h3v1z\"},\n", i, size
  }
  printf "{\"name\": \"Coast\", \"size\": \"1e50 m\", \"outline\": \"M0 0"
  for (i = 0; i < 50000; i++) printf "q1 %d 2 0", i % 7 - 3
  print "v30000z\"}]}"
}' > large.json

"$PROGRAM" large.json --fps 1 --time 90m --out film > plan
grep -qF 'in 5,400 frames' plan
grep -qF 'No gaps' plan
[ "$(ls film | grep -c '\.svg$')" = 5400 ]
grep -qF '>Thing 0</tspan>' film/frame-000001.svg
grep -qF '>Coast</tspan>' film/frame-005400.svg
if cat film/*.svg | grep -qE 'NaN|Infinity'; then
  echo "a frame has a number that isn't finite"
  exit 1
fi

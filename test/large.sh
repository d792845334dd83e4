#!/bin/sh
# Runs the built program on a large exhibit: 1,001 objects across the whole range of sizes, the last
# of which has an outline of 50,000 curves.
set -eu

awk 'BEGIN {
  printf "{\"objects\": ["
  for (i = 0; i < 1000; i++) {
    size = (1 + i % 10 * 0.9) "e" (int(i / 10) - 50)
    printf "{\"name\": \"Thing %d\", \"size\": \"%s m\", \"outline\": \"M0 0h3v1z\"},\n", i, size
  }
  printf "{\"name\": \"Coast\", \"size\": \"1e50 m\", \"outline\": \"M0 0"
  for (i = 0; i < 50000; i++) printf "q1 %d 2 0", i % 7 - 3
  print "v30000z\"}]}"
}' > large.json

"$PROGRAM" large.json --fps 1 --time 90m --out film > plan
grep -qF 'in 5,400 frames' plan
grep -qF 'No gaps' plan
[ "$(ls film | grep -c '\.svg$')" = 5400 ]
grep -qF '>Thing 0</tspan>' film/frame-000001.svg
grep -qF '>Coast</tspan>' film/frame-005400.svg
if cat film/*.svg | grep -qE 'NaN|Infinity'; then
  echo "a frame has a number that isn't finite"
  exit 1
fi

# Then 400 copies of that outline, which mustn't make their frame much larger than the ones before.
awk 'BEGIN {
  printf "{\"objects\": [{\"name\": \"Coast\", \"size\": \"1 m\", \"outline\": \"M0 0"
  for (i = 0; i < 50000; i++) printf "q1 %d 2 0", i % 7 - 3
  printf "v95000z\"}, {\"name\": \"Wall\", \"size\": \"400 m\", \"outline\": \"M0 0h9v1z\","
  print "\"compare\": [{\"with\": \"Coast\"}]}]}"
}' > copies.json

"$PROGRAM" copies.json --fps 1 --out copies > plan
grep -qF 'Wall, frames 8-11, copies drawn: About 400 times the size of Coast.' plan
[ "$(grep -o '<use ' copies/frame-000011.svg | wc -l)" -eq 400 ]
[ "$(wc -c < copies/frame-000011.svg)" -lt $((3 * $(wc -c < copies/frame-000007.svg))) ]

# Then 20,000 comparisons with the smallest size, from across the whole range.
awk 'BEGIN {
  printf "{\"objects\": [{\"name\": \"Least\", \"size\": \"1e-50 m\", \"outline\": \"M0 0h3v1z\"}"
  for (i = 0; i < 10000; i++) {
    size = (2 + i % 100 * 0.08) "e" (int(i / 100) - 50)
    printf ",\n{\"name\": \"Thing %d\", \"size\": \"%s m\", \"outline\": \"M0 0h3v1z\",", i, size
    printf "\"compare\": [{\"with\": \"Least\"}, {\"with\": \"Least\", \"as\": \"Thing %d\"}]}", i
  }
  print "]}"
}' > compared.json

"$PROGRAM" compared.json > plan
[ "$(grep -c ', frames ' plan)" = 20000 ]
grep -qF 'About 9.9×10⁹⁹ times the size of Least.' plan

# Then 10,000 holds. The longest that can be written would overflow a count of frames together.
held_for() {
  awk -v hold="$1" 'BEGIN {
    printf "{\"objects\": ["
    for (i = 1; i <= 10000; i++) {
      printf "%s{\"name\": \"Thing %d\", \"size\": \"%d m\",", (i > 1 ? "," : ""), i, i
      printf "\"outline\": \"M0 0h3v1z\", \"hold\": \"%s\"}\n", hold
    }
    print "]}"
  }' > held.json
}

held_for 7.5s
"$PROGRAM" held.json --fps 1000 --time 100h > plan
[ "$(grep -c ' 7\.5s  [0-9]*-' plan)" = 9999 ]
grep -qF 'in 360,000,000 frames' plan

held_for 36000y
code=0
"$PROGRAM" held.json --fps 1000 > plan 2> err || code=$?
[ "$code" = 2 ]
grep -qF 'Thing 2: by here, the "hold" times make the film too long' err

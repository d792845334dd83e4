#!/bin/sh
# Tests the output and exit codes of the built program, $PROGRAM. It runs in an empty folder.
set -eu

# Runs a command, saves what it prints in the files out and err, and checks its exit code.
expect_exit() {
  expected_code=$1
  shift
  code=0
  "$@" > out 2> err || code=$?
  if [ "$code" != "$expected_code" ]; then
    echo "$*: expected exit code $expected_code, but got $code: $(cat err)"
    exit 1
  fi
}

expect_text() {
  grep -qF -- "$2" "$1" || { echo "expected '$2' in $1, but got: $(cat "$1")"; exit 1; }
}

echo '{"objects": [{"name": "Krill", "size": "6 cm", "outline": "M0 0h4v1z"}]}' > krill.json
expect_exit 0 "$PROGRAM" krill.json --time 2s --out film
expect_text out Krill
expect_text film/frame-000048.svg Krill

expect_exit 1 "$PROGRAM" krill.json --time 1s
expect_text err 'too short'

expect_exit 3 "$PROGRAM" missing
expect_text err 'no such file or folder'

expect_exit 0 "$PROGRAM" --help
expect_text out usage

# These two checksums are records of whole films: the plan and every frame, byte for byte. They
# don't say that a film is right, only that it hasn't changed. After a change that's meant, look at
# the new frames, and then record their checksum here.

# The shortest film of an exhibit in several languages.
expect_exit 0 "$PROGRAM" "$(dirname "$0")/languages.json" --fps 2 --out languages
cat out languages/*.svg | cksum > checksum
expect_text checksum '1878817566 897138'

# A stretched film of the ocean example, with its comparisons.
expect_exit 0 "$PROGRAM" "$(dirname "$0")/../examples/ocean.json" --fps 1 --time 4m --out ocean
cat out ocean/*.svg | cksum > checksum
expect_text checksum '2752675886 4715872'

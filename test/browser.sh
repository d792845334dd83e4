#!/bin/sh
# Saves the ocean example and some other exhibits, and has Chromium look at their frames and
# work the player. The checks are in browser.js.
set -eu

browser=$(command -v chromium || command -v chromium-browser || command -v google-chrome) || {
  echo "Chromium isn't installed" > "$SKIP_FILE"
  exit 0
}

here=$(dirname "$0")
cp "$here/browser.js" "$here/languages.json" "$here/../examples/ocean.json" .
"$PROGRAM" ocean.json --fps 2 --time 4m --out film > plan.txt
"$PROGRAM" languages.json --fps 1 --out languages > languages.txt
"$PROGRAM" "$here/numbers.json" --fps 1 --out numbers > numbers.txt
"$PROGRAM" "$here/worm.json" --out worm > worm.txt
"$PROGRAM" "$here/barge.json" --out barge > barge.txt
echo '<!doctype html><meta charset="utf-8"><body><script src="browser.js"></script>' > checks.html

HOME=$PWD "$browser" --headless ${STET_NO_BROWSER_SANDBOX:+--no-sandbox} --user-data-dir=profile \
  --disable-background-networking --allow-file-access-from-files --virtual-time-budget=600000 \
  --dump-dom "file://$PWD/checks.html" > verdict 2> log || { cat log; exit 1; }
grep -qF 'All checks passed' verdict || { cat verdict; exit 1; }

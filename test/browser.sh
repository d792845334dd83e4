#!/bin/sh
# Saves the ocean example and some other exhibits, and has Chromium look at their frames and
# work the player. The checks are in browser.js.
set -eu

browser=$(command -v chromium || command -v chromium-browser || command -v google-chrome) || {
  echo "Chromium isn't installed" > "$SKIP_FILE"
  exit 0
}

here=$(dirname "$0")
cp "$here/browser.js" "$here/languages.json" "$here/../examples/ocean.json" .
"$PROGRAM" ocean.json --fps 2 --time 4m --out film > plan.txt
"$PROGRAM" languages.json --fps 1 --out languages > languages.txt
"$PROGRAM" "$here/numbers.json" --fps 1 --out numbers > numbers.txt
"$PROGRAM" "$here/worm.json" --out worm > worm.txt
"$PROGRAM" "$here/barge.json" --out barge > barge.txt

# Each of seven outlines comes in each of the five usual colors, and ends just over this many pixels
# long beside the next. That one ends about 940 pixels wide, or 339 tall if it's upright.
for pixels in 2 7 25; do
  awk -v pixels="$pixels" 'BEGIN {
    split("l1 999,l999 1,l9 3,q5-10 10 0t10 0t10 0t10 0,h999v1z,h0m9 2h0,h4v1h-4z", outlines, ",")
    size = 1e-49
    printf "{\"objects\": ["
    for (i = 0; i <= 35; i++) {
      printf "%s{\"name\": \"Thing %d at %d\", \"size\": \"%g m\",", (i ? "," : ""), i, pixels, size
      printf "\"outline\": \"M0 0%s\"}\n", outlines[i % 7 + 1]
      size *= (i % 7 == 6 ? 339 : 940) / pixels
    }
    print "]}"
  }' > small.json
  "$PROGRAM" small.json --fps 1 --out "small-$pixels" > "small-$pixels.txt"
done

echo '<!doctype html><meta charset="utf-8"><body><script src="browser.js"></script>' > checks.html

HOME=$PWD "$browser" --headless ${STET_NO_BROWSER_SANDBOX:+--no-sandbox} --user-data-dir=profile \
  --disable-background-networking --allow-file-access-from-files --virtual-time-budget=600000 \
  --dump-dom "file://$PWD/checks.html" > verdict 2> log || { cat log; exit 1; }
grep -qF 'All checks passed' verdict || { cat verdict; exit 1; }

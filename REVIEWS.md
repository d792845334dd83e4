# Reviews

Bugs 1 to 4 and point 5 below have since been fixed. The owner chose to keep points 1 to 4 as they
are, and README.md or NOTES.md gives each of them.

## 2027-01-08, at 4e8cddb

Two bugs were found. Both show visitors a wrong number, and tell the curator nothing.

### What was tried
- 1,500 random exhibits with holds and comparisons, at 1 to 1,000 frames a second, shortest and
  stretched. Holds, raised holds, moves, running times and the time that a refusal names were all
  right. The frames that were saved, at 1 and 2 a second, were valid XML and followed the plan.
- Odd sizes, holds, times and ratios, up to their limits. Control characters and markup in names and
  captions. Japanese, French and Hebrew text. A file that's cut short, doubled or piped in.
- Saving through links, into a folder that holds another film, and from two runs at once.
- 50,000 objects, 50,000 comparisons, a caption of 400,000 words and an outline of 300,000 parts.
  Each was planned in under a second.
- Eight frames in Chromium, for the ruler, the labels and rows of copies.

### Bug 1: a number in Japanese text is cut in two, so 500 is shown as 50
Run this with `--out film`:

```json
{"objects": [
  {"name": "Krill", "size": "6 cm", "outline": "M0 0h4v1z"},
  {"name": "Whale", "size": "30 m", "outline": "M0 0h4v1z", "compare": [{"with": "Krill",
   "text": "シロナガスクジラは地球の歴史上もっとも大きな動物で、夏のあいだは南極の海でオキアミを食べて暮らしています。その体の長さと同じになるまでオキアミを一列に並べると、約{times}匹になります。"}]}
]}
```

**Right:** "500" is shown whole, as the plan prints it. Rule 10 says that a comparison's numbers
follow from the stated sizes.

**Seen:** it exits with 0. Frames 148 to 435 (12 seconds) end with "約50", or "about 50". Frames 436
to 483 then say only "0匹になります。", or "it comes to 0 of them". No frame says 500. With 40
characters before `{times}`, it's cut the same way between the two lines of one page.

### Bug 2: a number that's written with no-break spaces comes apart
Run this with `--out film`:

```json
{"objects": [{"name": "Baleine", "size": "30 m", "outline": "M0 0h4v1z",
  "caption": "La baleine bleue est le plus grand animal connu. Elle passe l'été dans les eaux froides de l'Antarctique, où elle filtre l'eau de mer avec ses fanons et avale chaque jour environ 40\u00a0000\u00a0000 de crevettes."}]}
```

**Right:** "40 000 000" stays together. That's how French writes forty million, and a no-break space
is how a curator asks for it to be kept whole.

**Seen:** it exits with 0. Frames 1 to 338 (14 seconds) end with "environ 40 000", and frames 339 to
390 say "000 de crevettes." The narrow no-break space, `\u202f`, does the same.

In right-to-left writing, the number is wrong even in the middle of a line. With the caption
`"הוא שוקל 150\u00a0000 קילוגרם."`, Chromium draws "000 150". The frame has a plain space there. With
the no-break space put back by hand, it draws "150 000".

### For the owner to decide
README.md or NOTES.md names each of these gaps. They were tried, and could hurt a curator.
1. **Saving can destroy the exhibit.** If x.json is a link to film/play-frames.html, then
   `krill x.json --out film` exits with 0, and the player has replaced the exhibit. If it's a link to
   film/frame-000099.svg, the exhibit is deleted. That's unlikely, but it can't be undone.
2. **A stray mark too small to notice shrinks its object.** With the outline
   `M0 0H10V5H0Z M30 2h.01`, an orca of "8 m long" has a body of 2.7 m, beside a diver of 2 m. Nothing
   is said. With `h0` in place of `h.01`, it's a stray point, and is refused.
3. **Wide letters run off the screen.** In Chromium, a caption of "щюжш" 22 times loses the end of
   its first line. Nothing is said.
4. **A hold that's too short is raised** (the open question in NOTES.md). The only sign is on
   standard error, so a plan that's saved to a file doesn't have it. For the last object of a film
   that's all held, that line can disagree with the plan: one object with `"hold": "1s"` and
   `--time 30s` "was raised to 1.3s", and is up for 30.0s.

## 2027-01-08, a second review, at 253e82a

This looked at outlines, the camera's moves and what's seen on screen, where the first review did
little. Two more bugs were found, and neither tells the curator anything. The code hasn't changed,
so bugs 1 and 2 are still open.

### What was tried
- 1,500 random outlines, with every path command, relative and absolute, and packed numbers and
  flags. Their shapes agreed with Chromium's reading of the same text, apart from 18 flat ones that
  were refused.
- 400 random exhibits, from 1e-49 m up, with outlines up to 1e8 times as long as they're wide. In all
  27,150 saved frames, moves included, the scale and the ruler's numbers were right, nothing
  overlapped, and the camera never zoomed in. Objects came in order, and no run crashed.
- 1,500 random lists of sizes, in every unit, against exact fractions. Every gap was listed, and
  the suggested sizes closed it.
- Rows of small copies and small neighbors in Chromium, by the pixels that each one changes. Rulers
  in au and ly, and comparisons in Hebrew and Arabic. The player kept time for a minute on a real clock.
- A byte-order mark, UTF-16, repeated keys, forms of colors, and names that are nearly the same.
  Paths with `..`, a trailing slash or bytes that aren't UTF-8, and a full standard output.
- Saving 2,000 objects (27,000 frames in 4 seconds), and a minute of ten outlines with 20,000 points
  each (2.7 GB in 13 seconds).

### Bug 3: an arc that ends where it starts can be drawn as a circle, which shrinks its object
Run this with `--out film`:

```json
{"objects": [
  {"name": "Diver", "size": "2 m long", "outline": "M0 0h4v1h-4z"},
  {"name": "Orca", "size": "8 m long", "outline": "M0 0H10V4H0Z M0.1 2 h0.2 A20 20 0 1 0 0.3 2"}
]}
```

**Right:** the orca's body is 8 m long, four times the diver. The arc starts and ends at 0.3, 2, and
NOTES.md says that such an arc draws nothing. Chromium measures this outline as 10 by 4. With `H0.3`
in place of `h0.2`, which is the same point, the program gets it right.

**Seen:** it exits with 0, and the plan has no warning. In frames 100 to 143, a large circle is drawn
and measured as part of the orca. The body is 1.9 m long, which is shorter than the diver. Few
outlines will have such an arc.

### Bug 4: the plan says "copies drawn" for a row that can't be seen at all
Run this with `--out film`. The sardine is the one in README.md.

```json
{"objects": [
  {"name": "Sardine", "size": "20 cm long", "outline": "M0 10 Q30 -10 70 10 L85 0 V20 L70 10 Q30 30 0 10 Z"},
  {"name": "Barge", "size": "80 m long", "outline": "M0 0H80V10H0Z", "compare": [{"with": "Sardine"}]}
]}
```

**Right:** visitors see a row along the barge. Each copy is 2.4 pixels long, which is over the limit
of 2, and README.md says that the plan tells how each row turned out.

**Seen:** it exits with 0, and prints "Barge, frames 168-249, copies drawn". In Chromium, at 1920 by
1080, there's only the barge's own bottom line where the row should be. Taking the row out of frame
249 changes no pixel by more than 4 in 255. With the worm below, under a flat-bottomed object of
20 cm, the copies are 4.7 pixels long, and it's 9 in 255. Ten rows of small copies made from the ocean
example's outlines all showed, at 52 or more.

### For the owner to decide
5. **A neighbor that's drawn only in lines fades away well above the limit of 2 pixels.** Take a worm
   "1 mm long", with the outline `M0 5q5-10 10 0t10 0t10 0t10 0`, before a fish "45 cm long". The worm
   is 2.1 pixels long, and changes no pixel by more than 12 in 255, so its ring looks empty. At 4.7
   pixels, it's 32. Neither the plan nor the label says "too small to see", as rule 5 would have it.
   That keeps to the limit in NOTES.md, and the gap is listed.

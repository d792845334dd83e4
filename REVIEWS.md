# Reviews

## 2027-01-08, at 4e8cddb

Two bugs were found. Both show visitors a wrong number, and tell the curator nothing.

### What was tried
- 1,500 random exhibits with holds and comparisons, at 1 to 1,000 frames a second, shortest and
  stretched. Holds, raised holds, moves, running times and the time that a refusal names were all
  right. The frames that were saved, at 1 and 2 a second, were valid XML and followed the plan.
- Odd sizes, holds, times and ratios, up to their limits. Control characters and markup in names and
  captions. Japanese, French and Hebrew text. A file that's cut short, doubled or piped in.
- Saving through links, into a folder that holds another film, and from two runs at once.
- 50,000 objects, 50,000 comparisons, a caption of 400,000 words and an outline of 300,000 parts.
  Each was planned in under a second.
- Eight frames in Chromium, for the ruler, the labels and rows of copies.

### Bug 1: a number in Japanese text is cut in two, so 500 is shown as 50
Run this with `--out film`:

```json
{"objects": [
  {"name": "Krill", "size": "6 cm", "outline": "M0 0h4v1z"},
  {"name": "Whale", "size": "30 m", "outline": "M0 0h4v1z", "compare": [{"with": "Krill",
   "text": "シロナガスクジラは地球の歴史上もっとも大きな動物で、夏のあいだは南極の海でオキアミを食べて暮らしています。その体の長さと同じになるまでオキアミを一列に並べると、約{times}匹になります。"}]}
]}
```

**Right:** "500" is shown whole, as the plan prints it. Rule 10 says that a comparison's numbers
follow from the stated sizes.

**Seen:** it exits with 0. Frames 148 to 435 (12 seconds) end with "約50", or "about 50". Frames 436
to 483 then say only "0匹になります。", or "it comes to 0 of them". No frame says 500. With 40
characters before `{times}`, it's cut the same way between the two lines of one page.

### Bug 2: a number that's written with no-break spaces comes apart
Run this with `--out film`:

```json
{"objects": [{"name": "Baleine", "size": "30 m", "outline": "M0 0h4v1z",
  "caption": "La baleine bleue est le plus grand animal connu. Elle passe l'été dans les eaux froides de l'Antarctique, où elle filtre l'eau de mer avec ses fanons et avale chaque jour environ 40\u00a0000\u00a0000 de crevettes."}]}
```

**Right:** "40 000 000" stays together. That's how French writes forty million, and a no-break space
is how a curator asks for it to be kept whole.

**Seen:** it exits with 0. Frames 1 to 338 (14 seconds) end with "environ 40 000", and frames 339 to
390 say "000 de crevettes." The narrow no-break space, `\u202f`, does the same.

In right-to-left writing, the number is wrong even in the middle of a line. With the caption
`"הוא שוקל 150\u00a0000 קילוגרם."`, Chromium draws "000 150". The frame has a plain space there. With
the no-break space put back by hand, it draws "150 000".

### For the owner to decide
README.md or NOTES.md names each of these gaps. They were tried, and could hurt a curator.
1. **Saving can destroy the exhibit.** If x.json is a link to film/play-frames.html, then
   `krill x.json --out film` exits with 0, and the player has replaced the exhibit. If it's a link to
   film/frame-000099.svg, the exhibit is deleted. That's unlikely, but it can't be undone.
2. **A stray mark too small to notice shrinks its object.** With the outline
   `M0 0H10V5H0Z M30 2h.01`, an orca of "8 m long" has a body of 2.7 m, beside a diver of 2 m. Nothing
   is said. With `h0` in place of `h.01`, it's a stray point, and is refused.
3. **Wide letters run off the screen.** In Chromium, a caption of "щюжш" 22 times loses the end of
   its first line. Nothing is said.
4. **A hold that's too short is raised** (the open question in NOTES.md). The only sign is on
   standard error, so a plan that's saved to a file doesn't have it. For the last object of a film
   that's all held, that line can disagree with the plan: one object with `"hold": "1s"` and
   `--time 30s` "was raised to 1.3s", and is up for 30.0s.

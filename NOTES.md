# Notes

## Open questions
None.

## Rules that must always hold
1. Objects on screen together are in true proportion, to each other and to the ruler.
2. Objects are introduced in order of size, each exactly once.
3. Every object stays wholly visible for its caption's reading time.
4. The film runs for the time that I asked for, or that time is refused as too short.
5. Every object but the smallest is seen beside the one before it, or I'm told that the one before it
   is too small to see. No two overlap.
6. The zoom is continuous: the camera never cuts, and never zooms back in.
7. Every gap that needs another object is listed.
8. A stray point never gets into a film.
9. Every object is at least 16 pixels long throughout its caption's reading time, or I'm told.
10. A comparison is true: its numbers follow from the stated sizes, and its copies are in true
    proportion and span exactly the measured side.
11. Every comparison stays up for its reading time, or the running time is refused.
12. An exhibit without comparisons gives the same plan and frames as if there were no such feature.
13. Making the film longer never changes how long a held object is up, except for the last when all
    are held.
14. An exhibit without holds gives the same plan and frames as if there were no such feature.
15. A number that fits on a line is never split between lines or pages.
16. An arc that ends where it starts never changes an object's drawing or size.
17. No copy under 2 pixels long or thick is reported as drawn.

An object's comparisons count as its caption in every rule. Copies don't count as objects for order
or overlap.

## Other rules
- The stated size, as in `10.9 km deep`, decides the order and the gaps, however long the outline's
  other side is. So an object can be wider than the one that follows it.
- Reading takes one second, plus 15 characters a second, counting the object's name and size. The
  curator can change the 15.
- A gap is where an object is more than 10 times the size of the one before it. The curator can
  change the 10. A gap is listed, and doesn't stop the film.
- The camera never rushes, so a running time has to cover its moves as well as the captions.
- Text is fitted by estimated widths, with the limit that README.md gives.
- Objects of the same size keep the curator's order. Two can't have the same name, in any case.
- An object is never enlarged to be seen. A speck gets a dashed ring, and a neighbor of under 2
  pixels, on a screen 1,280 wide, is labeled "too small to see".
- Lines thin as an object or a copy shrinks, but stay at least 0.7 pixels wide until it's under 2
  pixels long. So in the usual colors, a neighbor that I'm not told about changes some pixel of a
  frame by at least 50 in 255.
- An exhibit is refused if an object would be that small during its own caption, which only happens
  after an outline that's hundreds of times longer than the side that was measured.
- Sizes go from 1e-50 m to 1e50 m, and can't have a comma. An outline stays within 1e9 of its
  origin, and is at least 1e-9 wide and high. These keep the arithmetic finite.
- In finding stray points, a distance under 1e-14 of an outline's coordinates is taken for rounding,
  with about 2e-16 more for each of its moves and curves.
- An arc that ends where it starts isn't a dot. It's as if it weren't there, so an S or a T after it
  carries on smoothly from the curve before it.
- An arc between two different points can draw nothing too, but only if their exact coordinates take
  more than about 15 digits.
- A color can't be transparent.
- A caption of more than two lines is shown as several pages, each for its own reading time. A name
  or a title that's too long for its line is set smaller.
- Each comma or point in a number, ordinary or full-width, has a digit on both sides, and a power has
  raised digits. So 1...5, 10^15 and 1.6 × 10¹⁵ with plain spaces are each two numbers.
- Two no-break spaces in a row count as spaces beside each other, and are tidied to one plain space.
- A no-break space joins the words or numbers on each side. In a script without spaces, such as
  Japanese or Thai, it joins just the nearest character or number. If what's joined is wider than a
  line, it breaks after a no-break space, and at one between two digits only as a last resort.
- A name, a caption or a title reads in the direction of its first letter, so Hebrew and Arabic go
  from right to left. Captions are still set against the left margin.
- A move takes 1.2 seconds, plus the square root of the number of powers of ten that it crosses.
- A running time is rounded down to a whole frame. The times that are printed are rounded up to a
  tenth of a second.
- A gap's numbers are printed to two digits, or to as many more as it takes for the jump to be over
  the limit, and for the suggested sizes to close the gap.
- The ruler changes to a larger unit once it's long enough to show two of them.
- Two runs that save to one folder take turns. One that's cut short leaves no play-frames.html.
- Only the exhibit's typed name is checked against the files that are saved, letter for letter. So
  saving can destroy an exhibit that's reached by a link to play-frames.html in the `--out` folder,
  or that's named Play-Frames.html there, on a disk that ignores case.
- A comparison's numbers come from the sizes as they're shown, which keep about 16 digits. Two sizes
  that agree that far are the same size, so neither is smaller.
- The unit of `{size}` is chosen before rounding, as a gap's is, so 999 m is written as 1,000 m.
- A row of copies starts at the object's left end, or at the floor. A quarter turn is clockwise.
- If an outline's box is square, its longest side is the one that its own dimension line marks.
- A row that just touches the neighbor's box, the screen's edge or the limit of 360 pixels has room,
  and a copy with a side of just 2 pixels is drawn. A millionth of a pixel is allowed for rounding.
  That goes by a whole copy, so the last can be cut off shorter.
- Copies are drawn behind the object, and fade out with their words. While a level row is taller
  than its object, the line that marks the measured side moves above the row, along with the size.
- A hold is read just as `--time` is, so it can't be negative, or finer than a microsecond. It has to
  be in quotes, and can't be null.
- When every object is held, the last one's pages are timed as if its hold included the spare time.
- An exhibit is refused if its holds make the film longer than `--time` can be, which is about 36,000
  years.

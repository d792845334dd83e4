# Notes

## Rules that must always hold
An object's comparisons count as its caption in every rule. Copies don't count as objects for order
or overlap. Pixels are those of a screen that's 1,280 wide.

1. Objects and copies on screen together are in true proportion, to each other and to the ruler.
2. Objects are introduced in order of size, each exactly once.
3. Every object stays wholly visible, and each page of its caption stays up, for the reading time.
   The film runs for the time that I asked for, or that time is refused as too short.
4. Every object but the smallest is seen beside the one before it, or I'm told that the one before it
   is too small to see. No two overlap.
5. Every object is at least 16 pixels long throughout its caption's reading time, or I'm told.
6. The zoom is continuous: the camera never cuts, and never zooms back in.
7. Every gap that needs another object is listed.
8. A stray point never gets into a film.
9. An arc that ends where it starts never changes an object's drawing or size.
10. A comparison is true: its numbers follow from the stated sizes, and its copies span exactly the
    measured side. No copy under 2 pixels long or thick is reported as drawn.
11. A number that fits on a line is never split between lines or pages.
12. Making the film longer never changes how long a held object is up, except for the last when all
    are held.

## Other rules
README.md gives the rest.

### Objects and outlines
- The stated size, as in `10.9 km deep`, decides the order and the gaps, however long the outline's
  other side is. So an object can be wider than the one that follows it.
- Objects of the same size keep the curator's order. Two can't have the same name, in any case.
- Sizes go from 1e-50 m to 1e50 m, and can't have a comma. An outline stays within 1e9 of its
  origin, and is at least 1e-9 wide and high. These keep the arithmetic finite.
- In finding stray points, a distance under 1e-14 of an outline's coordinates is taken for rounding,
  with about 2e-16 more for each of its moves and curves.
- An arc that ends where it starts isn't a dot, and an S or a T after it carries on smoothly from the
  curve before it. An arc between two different points can draw nothing too, but only if their exact
  coordinates take more than about 15 digits.
- A color can't be transparent.

### Timing
- Reading a page takes one second, plus its characters at the reading speed. The first page counts
  the object's name and size. A Chinese or Japanese character counts as two.
- A move takes 1.2 seconds, plus the square root of the number of powers of ten that it crosses. The
  camera never rushes one to meet a running time.
- The times that are printed are rounded up to a tenth of a second.
- A hold has to be in quotes, and can't be null, negative or finer than a microsecond.
- When every object is held, the last one's pages are timed as if its hold included the spare time.
- An exhibit is refused if its holds make the film longer than `--time` can be, which is about 36,000
  years.

### What's on screen
- An object is never enlarged to be seen. A speck gets a dashed ring, and a neighbor of under 2
  pixels is labeled "too small to see".
- Lines thin as an object or a copy shrinks, but stay at least 0.7 pixels wide until it's under 2
  pixels long.
- If an outline's box is square, its longest side is the one that its own dimension line marks.
- The ruler changes to a larger unit once it's long enough to show two of them.

### Words
- A caption of more than two lines is shown as several pages. A name or a title that's too long for
  its line is set smaller.
- Each comma or point in a number, ordinary or full-width, has a digit on both sides, and a power has
  raised digits. So 1...5, 10^15 and 1.6 × 10¹⁵ with plain spaces are each two numbers.
- Two no-break spaces in a row count as spaces beside each other, and are tidied to one plain space.
- A no-break space joins the words or numbers on each side. In a script without spaces, such as
  Japanese or Thai, it joins just the nearest character or number. If what's joined is wider than a
  line, it breaks after a no-break space, and at one between two digits only as a last resort.
- A name, a caption or a title reads in the direction of its first letter, so Hebrew and Arabic go
  from right to left. Captions are still set against the left margin.

### Gaps and comparisons
- A gap is listed, and doesn't stop the film. Its numbers are printed to two digits, or to as many
  more as it takes for the jump to be over the limit, and for the suggested sizes to close the gap.
- A comparison's numbers come from the sizes as they're shown, which keep about 16 digits. Two sizes
  that agree that far are the same size, so neither is smaller.
- The unit of `{size}` is chosen before rounding, as a gap's is, so 999 m is written as 1,000 m.
- A row of copies starts at the object's left end, or at the floor. A quarter turn is clockwise.
- A row that just touches the neighbor's box, the screen's edge or the limit of 360 pixels has room,
  and a copy with a side of just 2 pixels is drawn. A millionth of a pixel is allowed for rounding.
  That goes by a whole copy, so the last can be cut off shorter.
- Copies are drawn behind the object, and fade out with their words. While a level row is taller
  than its object, the line that marks the measured side moves above the row, along with the size.

### Saving
- Two runs that save to one folder take turns. One that's cut short leaves no play-frames.html.
- The exhibit's typed name is checked letter for letter against the files that are saved. So saving
  can destroy an exhibit that's reached by a link to play-frames.html or to a frame in the `--out`
  folder, or that's named Play-Frames.html there, on a disk that ignores case.

# Notes

## Open questions
- **What is an object's size, if it's far wider than it's deep?** The curator says which side was
  measured, as in `10.9 km deep`, and that number decides the order and the gaps, since it's the one
  that visitors read. So an object can be wider than the one that follows it.
- **How long does a caption take to read?** One second to find it, and then 15 characters a second,
  counting the object's name and size. The curator can change the 15.
- **When does a gap need another object?** When an object is more than 10 times the size of the one
  before it. The curator can change the 10. A gap is listed, and doesn't stop the film.
- **May the camera rush to meet a running time?** No. Its moves keep their pace, so a running time
  has to cover them as well as the captions.

## Rules that must always hold
1. Objects on screen together are in true proportion, to each other and to the ruler.
2. Objects are introduced in order of size, each exactly once.
3. Every object stays wholly visible for its caption's reading time.
4. The film runs for the time that I asked for, or that time is refused as too short.
5. Every object but the smallest is seen beside the one before it, and no two overlap.
6. The zoom is continuous: the camera never cuts, and never zooms back in.
7. Every gap that needs another object is listed.

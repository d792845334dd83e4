// Objects and exhibits for the other modules' tests.
import ./exhibit { Exhibit, Object }
import ./outline { Outline }
import ./real_size { Direction, RealSize }

// Its outline is a rectangle.
pub fn object(size: Str, width: Int = 2, height: Int = 1, caption: Str = "") -> Object {
  outline = Outline.parse("M3 4 h{width} v{height} h-{width} z")
  Object { name: "Thing", caption, size: RealSize.parse(size), outline, color: none }
}

// What a generated object is made from. Most sizes are close together, so that there are ties and
// near ties, and those with an `outlier` can be many powers of ten away.
pub data Sketch {
  digit: Digit,
  exponent: Exponent,
  outlier: Outlier?,
  direction: Direction,
  width: Edge,
  height: Edge,
  words: Words,
}

pub type Digit = Int where 1 <= it <= 9
pub type Exponent = Int where -1 <= it <= 1
pub type Outlier = Int where -48 <= it <= 48
pub type Edge = Int where 1 <= it <= 1000
pub type Words = Int where 0 <= it <= 80
pub type Sketches = List<Sketch> where 1 <= it.size <= 8

pub fn exhibit_of(sketches: Sketches) -> Exhibit {
  objects = List.filled_by(sketches.size, index => {
    sketch = sketches[index]
    size = "{sketch.digit}e{sketch.exponent + (sketch.outlier else 0)} m {sketch.direction.name}"
    caption = List.filled_by(sketch.words, word => "w{word}").join(" ")
    Object { ..object(size, sketch.width, sketch.height, caption), name: "Thing {index}" }
  })

  Exhibit.new("Things", objects)
}

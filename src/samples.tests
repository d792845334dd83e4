// Objects and exhibits for the other modules' tests.
import json
import ./exhibit { Exhibit, Object }
import ./outline { Outline }
import ./real_size { Direction, RealSize }

// An exhibit's file, as a curator writes it. A field that has its default is left out.
data Listing { title: Text = "", objects: List<Entry> }

pub data Entry {
  name: Text,
  size: Text,
  outline: Text,
  caption: Text = "",
  color: Text? = none,
  compare: List<Listed> = [],
  hold: Text? = none,
}

pub data Listed { smaller: Text, model: Text? = none, text: Text = "" }

Listing is json.Json { omits_defaults = true }
Entry is json.Json { omits_defaults = true }

Listed is json.Json {
  smaller as "with"
  model as "as"
  omits_defaults = true
}

pub fn entry(
  name: Str,
  size: Str,
  outline: Str,
  caption: Str = "",
  color: Text? = none,
  compare: [Listed] = [],
  hold: Text? = none,
) -> Entry {
  Entry { name, size, outline, caption, color, compare, hold }
}

pub fn versus(smaller: Str, model: Text? = none, text: Str = "") -> Listed {
  Listed { smaller, model, text }
}

pub fn rectangle(width: Int, height: Int) -> Text {
  "M0 0 L{width} 0 L{width} {height} L0 {height} Z"
}

pub fn file_with(objects: [Entry], title: Str = "") -> Text {
  json.pretty(json.encode(Listing { title, objects }))
}

// Its outline is a rectangle.
pub fn object(size: Str, width: Int = 2, height: Int = 1, caption: Str = "") -> Object {
  outline = Outline.parse(Shape.rectangle.path(F64(width), F64(height)))
  Object { name: "Thing", caption, size: RealSize.parse(size), outline, color: none }
}

// The dome and the wave have control points outside their boxes, and the wave isn't closed. The
// shrimp is a closed body with an open feeler, and neither reaches across its box.
pub type Shape = rectangle | ellipse | dome | wave | shrimp

// Draws the shape in a box that's `w` wide and `h` high.
fn Shape.path(self, w: F64, h: F64) -> Text {
  match self {
    :rectangle => "M3 4 h{w} v{h} h-{w} z"
    :ellipse => "M-70 9 a{w / 2.0} {h / 2.0} 0 0 0 {w} 0 a{h / 2.0} {w / 2.0} 90 0 0 -{w} 0 z"
    :dome => "M500 -20 q{w / 2.0} -{2.0 * h} {w} 0 z"
    :wave => "M0 0 c0 {2.25 * h} {w} 0 {w} 0"
    :shrimp => "M3 4 h{w / 2.0} v-{h / 2.0} z m{w / 2.0} -{h / 2.0} l{w / 2.0} -{h / 2.0}"
  }
}

// A point on an outline, in shares of its box from the top left.
pub data Landmark { x: F64, y: F64, is_closed: Bool }

pub fn Shape.landmarks(self) -> List<Landmark> {
  match self {
    :rectangle => [closed(0.0, 0.0), closed(1.0, 0.0), closed(1.0, 1.0), closed(0.0, 1.0)]
    :ellipse => [closed(0.0, 0.5), closed(0.5, 1.0), closed(1.0, 0.5), closed(0.5, 0.0)]
    :dome => [closed(0.0, 1.0), closed(0.25, 0.25), closed(0.5, 0.0), closed(1.0, 1.0)]
    :wave => [open(0.0, 0.0), open(7.0 / 27.0, 1.0), open(0.5, 27.0 / 32.0), open(1.0, 0.0)]
    :shrimp => [closed(0.0, 1.0), closed(0.5, 1.0), closed(0.5, 0.5), open(1.0, 0.0)]
  }
}

fn closed(x: F64, y: F64) -> Landmark { Landmark { x, y, is_closed: true } }

fn open(x: F64, y: F64) -> Landmark { Landmark { x, y, is_closed: false } }

// What a generated object is made from. Most sizes are close together, so that there are ties and
// near ties, and those with an `outlier` can be many powers of ten away.
pub data Sketch {
  digit: Digit,
  exponent: Exponent,
  outlier: Outlier?,
  direction: Direction,
  shape: Shape,
  width: Edge,
  height: Edge,
  words: Words,
  comparisons: Comparisons,
  hold: Tenths?,
}

// `choice` picks one of the smaller objects. If there's none, the comparison is left out.
pub data Compared { choice: u8, words: Words }

pub type Digit = Int where 1 <= it <= 9
pub type Exponent = Int where -1 <= it <= 1
pub type Outlier = Int where -48 <= it <= 48
pub type Edge = Int where 1 <= it <= 1000
pub type Words = Int where 0 <= it <= 80
pub type Tenths = Int where 0 <= it <= 50  // Of a second. Some are too few to read a caption in.
pub type Comparisons = List<Compared> where it.size <= 2
pub type Sketches = List<Sketch> where 1 <= it.size <= 8

pub const plain_sketch = Sketch {
  digit: 1,
  exponent: 0,
  outlier: none,
  direction: :long,
  shape: :rectangle,
  width: 5,
  height: 3,
  words: 0,
  comparisons: [],
  hold: none,
}

pub fn exhibit_of(sketches: Sketches) -> Exhibit { Exhibit.parse(file_of(sketches)) }

// No two pages of an object's caption and comparisons have the same words.
pub fn Sketch.listed_comparisons(self, sketches: [Sketch]) -> List<Listed> {
  var smaller = List<Text>()
  for index, other in sketches {
    if other.meters() < @meters() { smaller.push("Thing {index}") }
  }

  if smaller.is_empty() { return [] }
  List.filled_by(@comparisons.size, at => Listed {
    smaller: smaller[@comparisons[at].choice % smaller.size],
    text: List.filled_by(1 + @comparisons[at].words, word => "c{at}w{word}").join(" "),
  })
}

// Writes the sketches out as a curator would.
pub fn file_of(sketches: Sketches) -> Text {
  objects = List.filled_by(sketches.size, index => {
    sketch = sketches[index]
    Entry {
      name: "Thing {index}",
      size: "{sketch.digit}e{sketch.exponent + (sketch.outlier else 0)} m {sketch.direction.name}",
      outline: sketch.shape.path(F64(sketch.width), F64(sketch.height)),
      caption: List.filled_by(sketch.words, word => "w{word}").join(" "),
      compare: sketch.listed_comparisons(sketches),
      hold: sketch.hold.map(tenths => "{tenths / 10}.{tenths % 10}s"),
    }
  })

  file_with(objects, title: "Things")
}

pub fn sketch_of(name: Str, sketches: [Sketch]) -> Sketch {
  sketches[name.trim_prefix("Thing ").to_int() else panic("the things are numbered")]
}

pub fn Sketch.meters(self) -> F64 { F64.from_decimal(@digit, @exponent + (@outlier else 0)) }

// Whether the sketch's size is that of its height. This stays apart from the program's own answer.
pub fn Sketch.is_measured_upright(self) -> Bool {
  match @direction {
    :long | :across => @height > @width
    :wide => false
    :tall | :high | :deep => true
  }
}

// Rounding in an outline's curves can tip a square box either way.
pub fn Sketch.has_two_longest_sides(self) -> Bool {
  @direction is :long | :across and @width == @height
}

// Turns a printed number, such as 1,500 or 2×10⁻⁵, into one that a curator can type.
pub fn as_typed(printed: Str) -> Text {
  var typed = printed.replace(",", "").replace("×10", "e").replace("⁻", "-")
  for digit, raised in "⁰¹²³⁴⁵⁶⁷⁸⁹".char_list() { typed = typed.replace("{raised}", "{digit}") }
  typed
}

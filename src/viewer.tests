// Reads a frame as an SVG viewer would, so that tests can ask what a visitor sees. It shares no
// code with the program. It refuses any SVG that it doesn't understand, which might hide something.
import html { Tag }
import vectors { Vec2, vec2 }

// A position in pixels, on a screen of 1,280 by 720.
pub type Spot = Vec2<F64>

pub data Bounds { left: F64, top: F64, right: F64, bottom: F64 }

pub fn Bounds.around(points: [Spot]) -> Bounds {
  var low = points[0], high = points[0]
  for point in points {
    low = low.min(point)
    high = high.max(point)
  }

  Bounds { left: low.x, top: low.y, right: high.x, bottom: high.y }
}

pub fn Bounds.width(self) -> F64 { @right - @left }

pub fn Bounds.height(self) -> F64 { @bottom - @top }

pub fn Bounds.overlaps(self, other: Bounds) -> Bool {
  @left < other.right and other.left < @right and @top < other.bottom and other.top < @bottom
}

pub type Kind = path | rect | circle | text

// One thing that's painted. `points` lie along a path, at the corners of a rectangle's or a
// circle's box, or at a text's anchor.
pub data Mark { kind: Kind, points: List<Spot>, text: Text = "", style: Style }

// What an element inherits. `part` joins its classes to those around it, as in "/ruler/tick".
// Nothing shows outside `clip`. `copy_number` counts the `use` elements up to the one that drew it.
pub data Style {
  part: Text = "",
  title: Text = "",
  origin: Spot = vec2(0.0, 0.0),
  scale: F64 = 1.0,
  is_turned: Bool = false,
  clip: Bounds? = none,
  copy_number: Int? = none,
  opacity: F64 = 1.0,
  fill: Text = "black",
  fill_opacity: F64 = 1.0,
  stroke: Text = "none",
  stroke_width: F64 = 1.0,
  font_size: F64 = 16.0,
  text_anchor: Text = "start",
}

pub fn Mark.bounds(self) -> Bounds { Bounds.around(@points) }

pub fn Mark.is_filled(self) -> Bool {
  is_straight_line = @kind == :path and @points.size == 2
  @style.fill != "none" and @style.fill_opacity > 0.0 and not is_straight_line
}

pub fn Mark.line_width(self) -> F64 {
  if @style.stroke == "none" { 0.0 } else { @style.stroke_width * @style.scale }
}

// Leaves out what has no paint, and whatever a later shape's fill could cover, even in part. Only
// copies may show through a fill, and only if that's less than half opaque. They're listed last.
pub fn visible_marks(frame: Str) -> List<Mark> {
  var visible = List<Mark>(), copies = List<Mark>()
  for mark in take all_marks(frame) {
    if mark.points.is_empty() or mark.style.opacity == 0.0 { continue }
    if mark.is_filled() and mark.kind != :text {
      cover = mark.bounds()
      visible.retain(earlier => not cover.overlaps(earlier.bounds()))
      if mark.style.fill_opacity >= 0.5 {
        copies.retain(earlier => not cover.overlaps(earlier.bounds()))
      }
    }

    edit list = if mark.style.copy_number is none { visible } else { copies }
    if mark.is_filled() or mark.line_width() > 0.0 { list.push(mark) }
  }

  visible + copies
}

fn all_marks(frame: Str) -> List<Mark> {
  var marks = List<Mark>(), open: List<Style> = [Style {}], element = "", anchor = vec2(0.0, 0.0)

  // What's inside `defs` or `clipPath` isn't painted, but is kept by how it can be referred to.
  var kept = Map<Text, List<Mark>>(), id = "", first_kept = 0, copy_number = 0
  for token in html.tokenizer(frame) {
    inner = open.size - 1
    match token {
      :start(tag) => {
        style = open[inner].within(tag, kept)
        element = tag.name
        if tag.get("id") is some(name) { id = name }
        match Kind.from_name(tag.name) {
          some(:text) => anchor = style.on_screen(pair(tag, "x", "y"))
          some(kind) =>
            marks.push(Mark { kind, points: points_of(tag).map(at => style.on_screen(at)), style })
          none if tag.name is "defs" | "clippath" => first_kept = marks.size
          none if tag.name == "use" => {
            copy_number += 1
            defined = kept.get(tag.get("href") else "") else panic("it's defined")
            marks.append(defined.map(mark => mark.used(pair(tag, "x", "y"), style, copy_number)))
          }
          none => {
            expect tag.name is "svg" | "g" | "title" | "tspan" | "lineargradient" | "stop"
          }
        }

        if not tag.is_self_closing { open.push(style) }
      }
      :text(text) => if element == "title" {
        open[inner - 1].title = text
      } else if not text.is_blank() {
        marks.push(Mark { kind: :text, points: [anchor], text, style: open[inner] })
      }
      :end(name) => {
        if name == "defs" { kept["#{id}"] = marks.split_off(first_kept) }
        if name == "clippath" { kept["url(#{id})"] = marks.split_off(first_kept) }
        open.truncate(inner)
        element = ""
      }
      :comment(_) => {}
    }
  }

  expect open.size == 1
  marks
}

fn Mark.used(self, at: Spot, around: Style, copy_number: Int) -> Mark {
  expect around.scale == 1.0 and not around.is_turned
  opacity = @style.opacity * around.opacity
  style = Style { ..@style, part: around.part, opacity, clip: around.clip, copy_number }
  Mark { ..self, points: @points.map(point => around.on_screen(at + point)), style }
}

fn Style.within(self, tag: Tag, kept: Map<Text, List<Mark>>) -> Style {
  if tag.name == "svg" {
    expect tag.get("xmlns") == "http://www.w3.org/2000/svg"
    expect tag.get("viewbox") == "0 0 1280 720"
    expect pair(tag, "width", "height") == vec2(1920.0, 1080.0)
  }

  var style = self
  for (name, value) in tag.attributes {
    match name {
      "d" | "x" | "y" | "width" | "height" | "cx" | "cy" | "r" | "href" => {}
      "clip-path" => {
        expect tag.get("class") == "copies"  // No other part's tests allow for a clip.
        some([shape]) = kept.get(value) else panic("a clip is one shape")
        expect shape.kind == :rect
        style.clip = shape.bounds()
      }
      "opacity" => style.opacity *= number(value)
      "class" => style.part.add("/{value}")
      "fill" => style.fill = value
      "fill-opacity" => style.fill_opacity = number(value)
      "stroke" => style.stroke = value
      "stroke-width" => style.stroke_width = number(value)
      "text-anchor" => style.text_anchor = value
      "font-size" => style.font_size = match value.strip_suffix("%") {
        some(percent) => @font_size * number(percent) / 100.0
        none => number(value)
      }
      "transform" => match value.replace("(", " ").replace(")", " ").words().list() {
        ["translate", x, y, "scale", scale] => {
          style.origin = @on_screen(vec2(number(x), number(y)))
          style.scale *= number(scale)
        }
        ["rotate", angle, "scale", scale] if angle is "0" | "90" and not @is_turned => {
          style.is_turned = angle == "90"
          style.scale *= number(scale)
        }
        else => panic("the viewer only understands a move or a turn, and then an even scale")
      }
      else => { expect cosmetic_attributes.words().has(name) }
    }
  }

  style
}

const cosmetic_attributes = """
  xmlns viewbox id x2 y2 offset stop-color dx font-family text-rendering
  stroke-dasharray stroke-linecap stroke-linejoin
  """

fn Style.on_screen(self, point: Spot) -> Spot {
  turned = if @is_turned { vec2(-point.y, point.x) } else { point }
  @origin + turned.scale(@scale)
}

fn number(text: Str) -> F64 { text.to_float() else panic("it's a finite number") }

fn pair(tag: Tag, x: Str, y: Str) -> Spot {
  vec2(number(tag.get(x) else "0"), number(tag.get(y) else "0"))
}

fn points_of(tag: Tag) -> List<Spot> {
  match tag.name {
    "rect" => [pair(tag, "x", "y"), pair(tag, "x", "y") + pair(tag, "width", "height")]
    "circle" => [-1.0, 1.0].map(side => pair(tag, "cx", "cy") + pair(tag, "r", "r").scale(side))
    else => points_along(tag.get("d") else "")
  }
}

const number_characters = ascii_set("0123456789.e+- ")

// A curve gives a point at each twelfth of its way.
fn points_along(path: Str) -> List<Spot> {
  var points = List<Spot>(), at = 0
  while at < path.size {
    end = path.skip(at + 1, number_characters)
    pen = points.last() else vec2(0.0, 0.0)
    match (path[at], path[at + 1..end].words().map(number)) {
      ('M' | 'L', [x, y]) => points.push(vec2(x, y))
      ('m', [x, y]) => points.push(pen + vec2(x, y))
      ('h', [x]) => points.push(pen + vec2(x, 0.0))
      ('v', [y]) => points.push(pen + vec2(0.0, y))
      ('C', [x1, y1, x2, y2, x, y]) => for step in 1..=12 {
        t = F64(step) / 12.0
        points.push(vec2(cubic(pen.x, x1, x2, x, t), cubic(pen.y, y1, y2, y, t)))
      }
      else => panic("the viewer doesn't understand this path command")
    }

    at = end
  }

  points
}

fn cubic(a: F64, b: F64, c: F64, d: F64, t: F64) -> F64 {
  u = 1.0 - t
  u * u * u * a + 3.0 * u * u * t * b + 3.0 * u * t * t * c + t * t * t * d
}

test "the viewer sees a line unless it's unpainted or covered" {
  line = `<path d="M10 10h5" stroke="red"/>`
  (body, is_seen) = each(
    (`<rect width="20" height="20"/>` + line, true),
    (line + `<rect x="30" width="20" height="20"/>`, true),
    (line + `<rect width="20" height="20"/>`, false),
    (`<g opacity="0">` + line + "</g>", false),
    (`<g stroke-width="0">` + line + "</g>", false),
  )
  expect visible_marks(body).any(mark => mark.kind == :path) == is_seen
}

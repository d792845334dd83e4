// Draws a shot as an SVG frame.
import colors
import markup
import ./backdrop
import ./camera { View, floor, margin, screen_height, screen_width }
import ./captions
import ./copies { Row }
import ./drawing { Drawing }
import ./film { Film }
import ./labels
import ./palette { ink_of }
import ./proportion
import ./ruler
import ./shots { Caption, Shot }
import ./text/direction { directed, isolated }
import ./text/widths

const bright = colors.rgb(0xee, 0xf6, 0xfa)

pub fn draw(film: Film, shot: Shot) -> Text {
  // Every object and copy is drawn to the scale of one view, which is also the ruler's.
  claim before Drawing.svg(drawing, _) {
    proportion.is_to_scale(drawing.object, drawing.scale, shot.view)
  }

  claim before ruler.draw(view) { identical(view, shot.view) }

  // Copies go behind the objects, whose fill lets them show through.
  var objects = List<Html>()
  if row_for(film, shot.caption) is some(row) {
    objects.push(draw_row(film, row, shot.view, shot.caption.opacity))
  }

  for scene in 0..=shot.scene {
    if is_on_screen(film, scene, shot.view) { objects.push(draw_object(film, scene, shot.view)) }
  }

  frame: Html = """
    <svg xmlns="http://www.w3.org/2000/svg" viewBox="0 0 {screen_width} {screen_height}" width="1920" height="1080" font-family="Helvetica, Arial, sans-serif" text-rendering="geometricPrecision">
    {backdrop.draw(shot.view)}
    {objects}
    {ruler.draw(shot.view)}
    {draw_caption(film, shot.caption, shot.view)}
    {draw_title(film.title)}
    </svg>

    """
  frame.xml()
}

fn is_on_screen(film: Film, scene: Size, view: View) -> Bool {
  place = film.scenes[scene].stop.place
  place.right() > view.left
    and place.left < view.right()
    and view.pixels(place.longest_side()) >= 0.05
}

fn draw_object(film: Film, scene: Size, view: View) -> Html {
  place = film.scenes[scene].stop.place
  (x, y) = (view.screen_x(place.left), floor - view.pixels(place.height))
  Drawing.of(film, scene, view).svg(:standing(x, y))
}

// A row is up for as long as its comparison's words are, and fades out with them.
fn row_for(film: Film, caption: Caption) -> Row? {
  comparison = try film.scenes[caption.scene].readings[caption.page].page.comparison
  :drawn(row) = copies.arrange(film.scenes, caption.scene, comparison) else return none
  if caption.opacity > 0.0 { row } else { none }
}

// The outline is written once, and each copy refers to it.
fn draw_row(film: Film, row: Row, view: View, opacity: F64) -> Html {
  drawing = Drawing.of(film, row.original, view)
  length = view.pixels(drawing.object.size.meters)
  """
    <defs>{drawing.svg(:copied(row.is_turned))}</defs>
    <clipPath id="row">{draw_cut(row, view)}</clipPath>
    <g class="copies" clip-path="url(#row)" opacity="{opacity.round_to(3)}">{List.filled_by(row.count, index => draw_copy(row, index, length, view))}</g>
    """
}

// A row is cut off at its ends. Along its sides there's a pixel to spare, for the copies' lines.
fn draw_cut(row: Row, view: View) -> Html {
  (spare_x, spare_y) = if row.is_upright { (1.0, 0.0) } else { (0.0, 1.0) }
  (width, height) = (view.pixels(row.place.width), view.pixels(row.place.height))
  (x, y) = (view.screen_x(row.place.left) - spare_x, floor - height - spare_y)
  """
    <rect x="{x.round_to(3)}" y="{y.round_to(3)}" width="{(width + 2.0 * spare_x).round_to(3)}" height="{(height + 2.0 * spare_y).round_to(3)}"/>
    """
}

// `length` is the pixels along a copy's measured side.
fn draw_copy(row: Row, index: Size, length: F64, view: View) -> Html {
  start = view.screen_x(row.place.left)
  (left, top, width) = if row.is_upright {
    (start, floor - F64(index + 1) * length, view.pixels(row.place.width))
  } else {
    (start + F64(index) * length, floor - view.pixels(row.place.height), length)
  }

  // A turn takes an outline's origin to the top right corner of its box.
  x = if row.is_turned { left + width } else { left }
  """
    <use href="#copy" x="{x.round_to(3)}" y="{top.round_to(3)}"/>
    """
}

fn draw_caption(film: Film, caption: Caption, view: View) -> Html {
  scene = film.scenes[caption.scene]
  page = scene.readings[caption.page].page
  var lines = List<Html>()
  for row, line in page.lines {
    lines.push("""
      <text x="{margin}" y="{108 + 31 * row}" font-size="{captions.font_size}">{directed(line, page.paragraph(scene.object))}</text>
      """)
  }

  (name, size) = (isolated(scene.object.name), scene.object.size.label)
  font_size = widths.size_to_fit("{name}  {size}", 42.0)
  """
    <g class="caption" opacity="{caption.opacity.round_to(3)}" fill="{bright}">
    <text x="{margin}" y="68" font-size="{font_size}" fill="{ink_of(film, caption.scene)}"><tspan class="name">{name}</tspan><tspan dx="0.8em" font-size="60%">{size}</tspan></text>
    {lines}
    {draw_labels(film, caption.scene, row_for(film, caption), view)}
    </g>
    """
}

fn draw_labels(film: Film, scene: Size, row: Row?, view: View) -> Html {
  current = film.scenes[scene]
  var marks =
    labels.dimension(current.object, current.stop.place, row?.place, view, ink_of(film, scene))
  if scene > 0 {
    smaller = film.scenes[scene - 1]
    marks.add(labels.neighbor(smaller.object, smaller.stop.place, view, ink_of(film, scene - 1)))
  }

  marks
}

fn draw_title(title: Str) -> Html {
  font_size = widths.size_to_fit(title, 16.0, widths.line_width / 2.0)
  """
    <text x="{screen_width - margin}" y="698" font-size="{font_size}" text-anchor="end" fill="#7f9bb0">{isolated(title)}</text>
    """
}

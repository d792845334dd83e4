// Draws a shot as an SVG frame.
import colors { Color }
import markup
import ./backdrop
import ./camera { View, floor, margin, screen_height, screen_width }
import ./captions
import ./copies { Row }
import ./exhibit { Object }
import ./film { Film }
import ./labels
import ./layout { Place }
import ./proportion
import ./ruler
import ./shots { Caption, Shot }
import ./text/widths
import ./text/direction as writing { directed, isolated }

const bright = colors.rgb(0xee, 0xf6, 0xfa)

// In Oklab, where black is 0 and white is 1. Pure red is just above this.
const least_lightness = 0.62

// In pixels. This is just over one of the 1,920 that a frame is saved at, so that even a dot shows.
const least_visible_line = 0.7

// For objects with no color of their own. Neighbors contrast.
const palette = [
  colors.rgb(0x7f, 0xe0, 0xa8),
  colors.rgb(0xff, 0xd2, 0x7a),
  colors.rgb(0x7c, 0xc8, 0xff),
  colors.rgb(0xff, 0x9c, 0x8a),
  colors.rgb(0xc9, 0xb0, 0xff),
]

pub fn draw(film: Film, shot: Shot) -> Text {
  // Every object is drawn to the scale of one view, which is also the ruler's.
  claim before draw_outline(object, scale, _, _, _, _, _) {
    proportion.is_to_scale(object, scale, shot.view)
  }

  claim before define_copy(object, scale, _, _, _, _) {
    proportion.is_to_scale(object, scale, shot.view)
  }

  claim before ruler.draw(view) { identical(view, shot.view) }

  // Copies go behind the objects, whose fill lets them show through.
  var objects = List<Html>()
  if row_for(film, shot.caption) is some(row) {
    objects.push(draw_row(film, row, shot.view, shot.caption.opacity))
  }

  for scene in 0..=shot.scene {
    if is_on_screen(film, scene, shot.view) { objects.push(draw_object(film, scene, shot.view)) }
  }

  frame: Html = """
    <svg xmlns="http://www.w3.org/2000/svg" viewBox="0 0 {screen_width} {screen_height}" width="1920" height="1080" font-family="Helvetica, Arial, sans-serif" text-rendering="geometricPrecision">
    {backdrop.draw(shot.view)}
    {objects}
    {ruler.draw(shot.view)}
    {draw_caption(film, shot.caption, shot.view)}
    {draw_title(film.title)}
    </svg>

    """
  frame.xml()
}

fn color_of(film: Film, scene: Size) -> Color {
  film.scenes[scene].object.color else palette[scene % palette.size]
}

// Lines and words have to show against the dark water, so a dark color has white added for them.
fn ink_of(film: Film, scene: Size) -> Color {
  var ink = color_of(film, scene)
  while ink.to_oklab().0 < least_lightness {
    ink = colors.rgb(lighter(ink.red()), lighter(ink.green()), lighter(ink.blue()))
  }

  ink
}

fn lighter(channel: u8) -> u8 { channel.saturating_add(5) }

fn is_on_screen(film: Film, scene: Size, view: View) -> Bool {
  place = film.scenes[scene].stop.place
  place.right() > view.left
    and place.left < view.right()
    and view.pixels(place.longest_side()) >= 0.05
}

fn draw_object(film: Film, scene: Size, view: View) -> Html {
  object = film.scenes[scene].object
  place = film.scenes[scene].stop.place
  (x, y) = (view.screen_x(place.left), floor - view.pixels(place.height))
  scale = view.pixels(place.width) / object.outline.width
  proof proportion.fitting_is_to_scale(object, place, view)

  stroke = line_width(place, view) / scale
  draw_outline(object, scale, x, y, stroke, ink_of(film, scene), color_of(film, scene))
}

// The line thins as an object shrinks, or it would make a speck look larger than it is. But until
// the object is called too small to see, the line has to show, since it may be all that there is.
fn line_width(place: Place, view: View) -> F64 {
  thinned = min(view.pixels(place.longest_side()) / 50.0, 1.6)
  if place.is_too_small_to_see(view) { thinned } else { max(thinned, least_visible_line) }
}

fn draw_outline(
  object: Object,
  scale: F64,
  x: F64,
  y: F64,
  stroke: F64,
  ink: Color,
  fill: Color,
) -> Html {
  """
    <g class="object" transform="translate({x.round_to(3)} {y.round_to(3)}) scale({scale})" stroke="{ink}" stroke-width="{stroke.round_to(2)}" stroke-linejoin="round" stroke-linecap="round">
    <title>{object.name}</title>
    {draw_paths(object, fill)}
    </g>
    """
}

fn draw_paths(object: Object, fill: Color) -> Html {
  """
    <path d="{object.outline.closed_paths}" fill="{fill}" fill-opacity="0.45"/>
    <path d="{object.outline.open_paths}" fill="none"/>
    """
}

// A row is up for as long as its comparison's words are, and fades out with them.
fn row_for(film: Film, caption: Caption) -> Row? {
  comparison = try film.scenes[caption.scene].readings[caption.page].page.comparison
  :drawn(row) = copies.arrange(film.scenes, caption.scene, comparison) else return none
  if caption.opacity > 0.0 { row } else { none }
}

// The outline is written once, and each copy refers to it.
fn draw_row(film: Film, row: Row, view: View, opacity: F64) -> Html {
  object = film.scenes[row.original].object
  place = film.scenes[row.original].stop.place
  scale = view.pixels(place.width) / object.outline.width
  proof proportion.fitting_is_to_scale(object, place, view)

  stroke = line_width(place, view) / scale
  (ink, fill) = (ink_of(film, row.original), color_of(film, row.original))
  length = view.pixels(object.size.meters)
  """
    <defs>{define_copy(object, scale, row.is_turned, stroke, ink, fill)}</defs>
    <clipPath id="row">{draw_cut(row, view)}</clipPath>
    <g class="copies" clip-path="url(#row)" opacity="{opacity.round_to(3)}">{List.filled_by(row.count, index => draw_copy(row, index, length, view))}</g>
    """
}

fn define_copy(
  object: Object,
  scale: F64,
  is_turned: Bool,
  stroke: F64,
  ink: Color,
  fill: Color,
) -> Html {
  """
    <g id="copy" transform="rotate({if is_turned { 90 } else { 0 }}) scale({scale})" stroke="{ink}" stroke-width="{stroke.round_to(2)}" stroke-linejoin="round" stroke-linecap="round">
    {draw_paths(object, fill)}
    </g>
    """
}

// A row is cut off at its ends. Along its sides there's a pixel to spare, for the copies' lines.
fn draw_cut(row: Row, view: View) -> Html {
  (spare_x, spare_y) = if row.is_upright { (1.0, 0.0) } else { (0.0, 1.0) }
  (width, height) = (view.pixels(row.place.width), view.pixels(row.place.height))
  (x, y) = (view.screen_x(row.place.left) - spare_x, floor - height - spare_y)
  """
    <rect x="{x.round_to(3)}" y="{y.round_to(3)}" width="{(width + 2.0 * spare_x).round_to(3)}" height="{(height + 2.0 * spare_y).round_to(3)}"/>
    """
}

// `length` is the pixels along a copy's measured side.
fn draw_copy(row: Row, index: Size, length: F64, view: View) -> Html {
  start = view.screen_x(row.place.left)
  (left, top, width) = if row.is_upright {
    (start, floor - F64(index + 1) * length, view.pixels(row.place.width))
  } else {
    (start + F64(index) * length, floor - view.pixels(row.place.height), length)
  }

  // A turn takes an outline's origin to the top right corner of its box.
  x = if row.is_turned { left + width } else { left }
  """
    <use href="#copy" x="{x.round_to(3)}" y="{top.round_to(3)}"/>
    """
}

fn draw_caption(film: Film, caption: Caption, view: View) -> Html {
  scene = film.scenes[caption.scene]
  page = scene.readings[caption.page].page
  var lines = List<Html>()
  for row, line in page.lines {
    lines.push("""
      <text x="{margin}" y="{108 + 31 * row}" font-size="{captions.font_size}">{directed(line, page.paragraph(scene.object))}</text>
      """)
  }

  (name, size) = (isolated(scene.object.name), scene.object.size.label)
  font_size = widths.size_to_fit("{name}  {size}", 42.0)
  """
    <g class="caption" opacity="{caption.opacity.round_to(3)}" fill="{bright}">
    <text x="{margin}" y="68" font-size="{font_size}" fill="{ink_of(film, caption.scene)}"><tspan class="name">{name}</tspan><tspan dx="0.8em" font-size="60%">{size}</tspan></text>
    {lines}
    {draw_labels(film, caption.scene, row_for(film, caption), view)}
    </g>
    """
}

fn draw_labels(film: Film, scene: Size, row: Row?, view: View) -> Html {
  current = film.scenes[scene]
  var marks =
    labels.dimension(current.object, current.stop.place, row?.place, view, ink_of(film, scene))
  if scene > 0 {
    smaller = film.scenes[scene - 1]
    marks.add(labels.neighbor(smaller.object, smaller.stop.place, view, ink_of(film, scene - 1)))
  }

  marks
}

fn draw_title(title: Str) -> Html {
  font_size = widths.size_to_fit(title, 16.0, widths.line_width / 2.0)
  """
    <text x="{screen_width - margin}" y="698" font-size="{font_size}" text-anchor="end" fill="#7f9bb0">{isolated(title)}</text>
    """
}

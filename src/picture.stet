// Draws a shot as an SVG frame.
import colors { Color }
import markup
import ./backdrop
import ./camera { View, floor, margin, screen_height, screen_width }
import ./captions
import ./exhibit { Object }
import ./film { Film }
import ./labels
import ./proportion
import ./ruler
import ./shots { Caption, Shot }
import ./writing { directed, isolated }

const bright = colors.rgb(0xee, 0xf6, 0xfa)

// In Oklab, where black is 0 and white is 1. Pure red is just above this.
const least_lightness = 0.62

// For objects with no color of their own. Neighbors contrast.
const palette = [
  colors.rgb(0x7f, 0xe0, 0xa8),
  colors.rgb(0xff, 0xd2, 0x7a),
  colors.rgb(0x7c, 0xc8, 0xff),
  colors.rgb(0xff, 0x9c, 0x8a),
  colors.rgb(0xc9, 0xb0, 0xff),
]

pub fn draw(film: Film, shot: Shot) -> Text {
  // Every object is drawn to the scale of one view, which is also the ruler's.
  claim before draw_outline(object, scale, _, _, _, _, _) {
    proportion.is_to_scale(object, scale, shot.view)
  }

  claim before ruler.draw(view) { identical(view, shot.view) }

  var objects = List<Html>()
  for scene in 0..=shot.scene {
    if is_on_screen(film, scene, shot.view) { objects.push(draw_object(film, scene, shot.view)) }
  }

  frame: Html = """
    <svg xmlns="http://www.w3.org/2000/svg" viewBox="0 0 {screen_width} {screen_height}" width="1920" height="1080" font-family="Helvetica, Arial, sans-serif" text-rendering="geometricPrecision">
    {backdrop.draw(shot.view)}
    {objects}
    {ruler.draw(shot.view)}
    {draw_caption(film, shot.caption, shot.view)}
    {draw_title(film.title)}
    </svg>

    """
  frame.xml()
}

fn color_of(film: Film, scene: Size) -> Color {
  film.scenes[scene].object.color else palette[scene % palette.size]
}

// Lines and words have to show against the dark water, so a dark color has white added for them.
fn ink_of(film: Film, scene: Size) -> Color {
  var ink = color_of(film, scene)
  while ink.to_oklab().0 < least_lightness {
    ink = colors.rgb(lighter(ink.red()), lighter(ink.green()), lighter(ink.blue()))
  }

  ink
}

fn lighter(channel: u8) -> u8 { channel.saturating_add(5) }

fn is_on_screen(film: Film, scene: Size, view: View) -> Bool {
  place = film.scenes[scene].stop.place
  place.right() > view.left
    and place.left < view.right()
    and view.pixels(place.longest_side()) >= 0.05
}

fn draw_object(film: Film, scene: Size, view: View) -> Html {
  object = film.scenes[scene].object
  place = film.scenes[scene].stop.place
  (x, y) = (view.screen_x(place.left), floor - view.pixels(place.height))
  scale = view.pixels(place.width) / object.outline.width
  proof proportion.fitting_is_to_scale(object, place, view)

  // The line thins as an object shrinks, or it would make a speck look larger than it is.
  stroke = min(view.pixels(place.longest_side()) / 50.0, 1.6) / scale
  draw_outline(object, scale, x, y, stroke, ink_of(film, scene), color_of(film, scene))
}

fn draw_outline(
  object: Object,
  scale: F64,
  x: F64,
  y: F64,
  stroke: F64,
  ink: Color,
  fill: Color,
) -> Html {
  """
    <g class="object" transform="translate({x.round_to(3)} {y.round_to(3)}) scale({scale})" stroke="{ink}" stroke-width="{stroke.round_to(2)}" stroke-linejoin="round" stroke-linecap="round">
    <title>{object.name}</title>
    <path d="{object.outline.closed_paths}" fill="{fill}" fill-opacity="0.45"/>
    <path d="{object.outline.open_paths}" fill="none"/>
    </g>
    """
}

fn draw_caption(film: Film, caption: Caption, view: View) -> Html {
  scene = film.scenes[caption.scene]
  page = scene.readings[caption.page].page
  var lines = List<Html>()
  for row, line in page.lines {
    lines.push("""
      <text x="{margin}" y="{108 + 31 * row}" font-size="{captions.font_size}">{directed(line, page.paragraph(scene.object))}</text>
      """)
  }

  (name, size) = (isolated(scene.object.name), scene.object.size.label)
  font_size = captions.size_to_fit("{name}  {size}", 42.0)
  """
    <g class="caption" opacity="{caption.opacity.round_to(3)}" fill="{bright}">
    <text x="{margin}" y="68" font-size="{font_size}" fill="{ink_of(film, caption.scene)}"><tspan class="name">{name}</tspan><tspan dx="0.8em" font-size="60%">{size}</tspan></text>
    {lines}
    {draw_labels(film, caption.scene, view)}
    </g>
    """
}

fn draw_labels(film: Film, scene: Size, view: View) -> Html {
  current = film.scenes[scene]
  var marks = labels.dimension(current.object, current.stop.place, view, ink_of(film, scene))
  if scene > 0 {
    smaller = film.scenes[scene - 1]
    marks.add(labels.neighbor(smaller.object, smaller.stop.place, view, ink_of(film, scene - 1)))
  }

  marks
}

fn draw_title(title: Str) -> Html {
  font_size = captions.size_to_fit(title, 16.0, captions.line_width / 2.0)
  """
    <text x="{screen_width - margin}" y="698" font-size="{font_size}" text-anchor="end" fill="#7f9bb0">{isolated(title)}</text>
    """
}

// Sets a frame's words: the caption, with its headline and labels, and the film's title.
import colors
import markup
import ./camera { View, margin, screen_width }
import ./captions
import ./film { Film }
import ./labels
import ./layout { Place }
import ./palette { ink_of }
import ./shots { Caption }
import ./text/direction { directed, isolated }
import ./text/widths

const bright = colors.rgb(0xee, 0xf6, 0xfa)

// `row` is the place of any copies that are up, which the labels keep clear of.
pub fn draw_caption(film: Film, caption: Caption, row: Place?, view: View) -> Html {
  scene = film.scenes[caption.scene]
  page = scene.readings[caption.page].page
  var lines = List<Html>()
  for at, line in page.lines {
    lines.push("""
      <text x="{margin}" y="{108 + 31 * at}" font-size="{captions.font_size}">{directed(line, page.paragraph(scene.object))}</text>
      """)
  }

  (name, size) = (isolated(scene.object.name), scene.object.size.label)
  font_size = widths.size_to_fit("{name}  {size}", 42.0)
  """
    <g class="caption" opacity="{caption.opacity.round_to(3)}" fill="{bright}">
    <text x="{margin}" y="68" font-size="{font_size}" fill="{ink_of(film, caption.scene)}"><tspan class="name">{name}</tspan><tspan dx="0.8em" font-size="60%">{size}</tspan></text>
    {lines}
    {draw_labels(film, caption.scene, row, view)}
    </g>
    """
}

fn draw_labels(film: Film, scene: Size, row: Place?, view: View) -> Html {
  current = film.scenes[scene]
  var marks = labels.dimension(current.object, current.stop.place, row, view, ink_of(film, scene))
  if scene > 0 {
    smaller = film.scenes[scene - 1]
    marks.add(labels.neighbor(smaller.object, smaller.stop.place, view, ink_of(film, scene - 1)))
  }

  marks
}

pub fn draw_title(title: Str) -> Html {
  font_size = widths.size_to_fit(title, 16.0, widths.line_width / 2.0)
  """
    <text x="{screen_width - margin}" y="698" font-size="{font_size}" text-anchor="end" fill="#7f9bb0">{isolated(title)}</text>
    """
}

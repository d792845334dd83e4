// The marks that tie words to objects while a caption is up.
import colors { Color }
import markup
import ./camera { View, floor, margin, screen_width }
import ./exhibit { Object }
import ./layout { Place }
import ./text/direction { isolated }
import ./text/widths
import ./visibility { is_too_small_to_see }

// Draws a dimension line along the side that was measured, with the size above the object, and
// above any row of copies.
pub fn dimension(object: Object, place: Place, row: Place?, view: View, color: Color) -> Html {
  tallest = max(place.height, row?.height else place.height)
  (width, height) = (view.pixels(place.width).round_to(2), view.pixels(tallest).round_to(2))
  (left, top) = (view.screen_x(place.left), floor - height)
  is_upright = place.is_measured_upright(object.size.side)
  path = if is_upright {
    "M{(left + width + 11.0).round_to(2)} {floor}h10m-5 0v{-height}m-5 0h10"
  } else {
    "M{left.round_to(2)} {(top - 19.0).round_to(2)}v10m0 -5h{width}m0 -5v10"
  }

  (x, y) = if is_upright {
    (left + width + 16.0, top - 12.0)
  } else {
    (left + width / 2.0, top - 24.0)
  }

  """
    <path d="{path}" stroke="{color}" fill="none" opacity="0.7"/>
    {centered(object.size.label, x, y, color)}{locator(place, view, color)}
    """
}

// Names the smaller neighbor, below the floor.
pub fn neighbor(object: Object, place: Place, view: View, color: Color) -> Html {
  x = view.screen_x(place.middle())
  remark = if is_too_small_to_see(place, view) { " (too small to see)" } else { "" }
  """
    <g class="neighbor"><path d="M{x.round_to(2)} {floor + 5.0}v11" stroke="{color}"/>
    {centered("{isolated(object.name)}, {object.size.label}{remark}", x, floor + 35.0, color)}{locator(place, view, color)}</g>
    """
}

// Draws a ring around an object, if it's a speck.
fn locator(place: Place, view: View, color: Color) -> Html {
  opacity = visibility.ring_opacity(place, view).round_to(2)
  if opacity == 0.0 { return "" }
  (x, y) = (view.screen_x(place.middle()), floor - view.pixels(place.height) / 2.0)
  """
    <circle cx="{x.round_to(2)}" cy="{y.round_to(2)}" r="14" stroke="{color}" stroke-dasharray="3 3" fill="none" opacity="{opacity}"/>
    """
}

// Centers a line on `x`, or as near to that as the screen's edges allow.
fn centered(line: Str, x: F64, y: F64, color: Color) -> Html {
  font_size = widths.size_to_fit(line, 19.0)
  reach = (widths.text_width(line, font_size) + margin) / 2.0
  middle = x.clamp(reach, screen_width - reach)
  """
    <text x="{middle.round_to(2)}" y="{y.round_to(2)}" font-size="{font_size}" text-anchor="middle" fill="{color}">{line}</text>
    """
}

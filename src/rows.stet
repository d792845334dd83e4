// Draws a comparison's row of copies, where copies.stet has placed it.
import markup
import ./camera { View, floor }
import ./copies { Row }
import ./drawing { Drawing }
import ./film { Film }
import ./shots { Caption }

// A row is up for as long as its comparison's words are, and fades out with them.
pub fn shown_with(film: Film, caption: Caption) -> Row? {
  comparison = try film.scenes[caption.scene].readings[caption.page].page.comparison
  :drawn(row) = copies.arrange(film.scenes, caption.scene, comparison) else return none
  if caption.opacity > 0.0 { row } else { none }
}

// The outline is written once, and each copy refers to it.
pub fn draw(film: Film, row: Row, view: View, opacity: F64) -> Html {
  drawing = Drawing.of(film, row.original, view)
  length = view.pixels(drawing.object.size.meters)
  """
    <defs>{drawing.svg(:copied(row.is_turned))}</defs>
    <clipPath id="row">{draw_cut(row, view)}</clipPath>
    <g class="copies" clip-path="url(#row)" opacity="{opacity.round_to(3)}">{List.filled_by(row.count, index => draw_copy(row, index, length, view))}</g>
    """
}

// A row is cut off at its ends. Along its sides there's a pixel to spare, for the copies' lines.
fn draw_cut(row: Row, view: View) -> Html {
  (spare_x, spare_y) = if row.is_upright { (1.0, 0.0) } else { (0.0, 1.0) }
  (width, height) = (view.pixels(row.place.width), view.pixels(row.place.height))
  (x, y) = (view.screen_x(row.place.left) - spare_x, floor - height - spare_y)
  """
    <rect x="{x.round_to(3)}" y="{y.round_to(3)}" width="{(width + 2.0 * spare_x).round_to(3)}" height="{(height + 2.0 * spare_y).round_to(3)}"/>
    """
}

// `length` is the pixels along a copy's measured side.
fn draw_copy(row: Row, index: Size, length: F64, view: View) -> Html {
  start = view.screen_x(row.place.left)
  (left, top, width) = if row.is_upright {
    (start, floor - F64(index + 1) * length, view.pixels(row.place.width))
  } else {
    (start + F64(index) * length, floor - view.pixels(row.place.height), length)
  }

  // A turn takes an outline's origin to the top right corner of its box.
  x = if row.is_turned { left + width } else { left }
  """
    <use href="#copy" x="{x.round_to(3)}" y="{top.round_to(3)}"/>
    """
}

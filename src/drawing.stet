// Draws an object's outline to scale, where it stands or for its copies to share.
import colors { Color }
import markup
import ./camera { View }
import ./exhibit { Object }
import ./film { Film }
import ./layout { Place }
import ./palette
import ./proportion
import ./visibility { is_too_small_to_see }

// In pixels. This is just over one of the 1,920 that a frame is saved at, so that even a dot shows.
const least_visible_line = 0.7

// `scale` is the pixels to each unit of the outline. `stroke` is the line's width in those units.
pub data Drawing { object: read Object, scale: F64, stroke: F64, ink: Color, fill: Color }

// An object stands with its top left corner at a pixel. Its copies each say where they are.
pub type Placement = standing(x: F64, y: F64) | copied(is_turned: Bool)

pub fn Drawing.of(film: Film, scene: Size, view: View) -> Drawing {
  claim proportion.is_to_scale(result.object, result.scale, view)

  object = film.scenes[scene].object
  place = film.scenes[scene].stop.place
  scale = view.pixels(place.width) / object.outline.width
  proof proportion.fitting_is_to_scale(object, place, view)

  Drawing {
    object,
    scale,
    stroke: line_width(place, view) / scale,
    ink: palette.ink_of(film, scene),
    fill: palette.fill_of(film, scene),
  }
}

// The line thins as an object shrinks, or it would make a speck look larger than it is. But until
// the object is called too small to see, the line has to show, since it may be all that there is.
fn line_width(place: Place, view: View) -> F64 {
  thinned = min(view.pixels(place.longest_side()) / 50.0, 1.6)
  if is_too_small_to_see(place, view) { thinned } else { max(thinned, least_visible_line) }
}

pub fn Drawing.svg(self, placement: Placement) -> Html {
  (class, id, move): (Str?, Str?, Text) = match placement {
    :standing(x, y) => ("object", none, "translate({x.round_to(3)} {y.round_to(3)})")
    :copied(is_turned) => (none, "copy", "rotate({if is_turned { 90 } else { 0 }})")
  }

  title: Html = if placement is :copied(_) { "" } else { "<title>{@object.name}</title>\n" }

  // Whichever of `class` and `id` is none is left out, so they need no space between them.
  """
    <g class="{class}"id="{id}" transform="{move} scale({@scale})" stroke="{@ink}" stroke-width="{@stroke.round_to(2)}" stroke-linejoin="round" stroke-linecap="round">
    {title}<path d="{@object.outline.closed_paths}" fill="{@fill}" fill-opacity="0.45"/>
    <path d="{@object.outline.open_paths}" fill="none"/>
    </g>
    """
}

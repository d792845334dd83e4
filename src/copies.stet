// Lays copies of a smaller object end to end along another's measured side, if they can be shown.
import ./camera { View }
import ./film { Scene }
import ./layout { Place }

// The copies fill `place`, from its left end or else from the floor. `count` includes a last one
// that's cut off. They're turned if their own measured side doesn't lie along the row.
pub data Row { place: Place, is_upright: Bool, is_turned: Bool, count: Size }

pub type Copies = drawn(Row) | too_small | no_room

// In pixels. The camera can fit a neighbor to exactly the greatest height, and rounding mustn't
// then leave its copies with no room.
const allowance = 1e-6

// `comparison` is a position among those of the object in `scenes[at]`.
pub fn arrange(scenes: [Scene], at: Size, comparison: Size) -> Copies {
  scene = scenes[at]
  smaller = scenes[scene.object.comparisons[comparison].smaller]
  if scene.stop.departure.pixels(smaller.object.size.meters) < 2.0 - allowance { return :too_small }

  row = row_along(scene, smaller)
  if has_room(row.place, scenes[at - 1].stop.place, scene.stop.arrival) {
    :drawn(row)
  } else {
    :no_room
  }
}

fn row_along(scene: Scene, smaller: Scene) -> Row {
  (along, original) = (scene.stop.place, smaller.stop.place)
  is_upright = along.is_measured_upright(scene.object.size.side)
  is_copy_upright = original.is_measured_upright(smaller.object.size.side)
  thickness = if is_copy_upright { original.width } else { original.height }
  place = if is_upright {
    Place { left: along.middle() - thickness / 2.0, width: thickness, height: along.height }
  } else {
    Place { ..along, height: thickness }
  }

  // Rounding mustn't add a sliver to a whole number of copies.
  times = scene.object.size.meters / smaller.object.size.meters * 0.999_999_999_999
  count = times.ceil().to_int() else panic("copies of 2 pixels or more fit on the screen")
  Row { place, is_upright, is_turned: is_upright != is_copy_upright, count }
}

// The neighbor is on the screen, and on the left. So a row that clears it clears that edge too.
fn has_room(row: Place, neighbor: Place, view: View) -> Bool {
  view.pixels(neighbor.right() - row.left) <= allowance
    and view.screen_x(row.right()) <= camera.screen_width + allowance
    and view.pixels(row.height) <= camera.floor - camera.ceiling + allowance
}

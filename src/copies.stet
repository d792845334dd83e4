// Lays copies of a smaller object end to end along another's measured side, if they can be shown.
import ./camera { View }
import ./film { Scene }
import ./layout { Place }
import ./visibility

// Copies of the object in the scene at `original` fill `place`, from its left end or else from the
// floor. `count` includes a last one that's cut off. They're turned if their own measured side
// doesn't lie along the row.
pub data Row { original: Size, place: Place, is_upright: Bool, is_turned: Bool, count: Size }

pub type Copies = drawn(Row) | too_small | no_room

// In pixels. The camera can fit a neighbor to exactly the greatest height, and rounding mustn't
// then leave its copies with no room.
const allowance = 1e-6

// Both sides of the box are at least 2 of the screen's 1,280 pixels, allowing for rounding.
spec fn is_large_enough(box: Place, view: View) -> Bool {
  not (box.width / view.width * 1280.0 < 2.0 - 1e-6
    or box.height / view.width * 1280.0 < 2.0 - 1e-6)
}

// `comparison` is a position among those of the object in `scenes[at]`.
pub fn arrange(scenes: [Scene], at: Size, comparison: Size) -> Copies {
  // No row is drawn whose copies end up too small, and no others are said to be.
  claim {
    smaller = scenes[scenes[at].object.comparisons[comparison].smaller]
    (result is :too_small) == not is_large_enough(smaller.stop.place, scenes[at].stop.departure)
  }

  claim if result is :drawn(row) {
    is_large_enough(scenes[row.original].stop.place, scenes[at].stop.departure)
  }

  scene = scenes[at]
  original = scene.object.comparisons[comparison].smaller
  box = scenes[original].stop.place
  least = visibility.too_small_below - allowance
  if [box.width, box.height].any(side => scene.stop.departure.pixels(side) < least) {
    return :too_small
  }

  row = row_along(scenes, at, original)
  if has_room(row.place, scenes[at - 1].stop.place, scene.stop.arrival) {
    :drawn(row)
  } else {
    :no_room
  }
}

fn row_along(scenes: [Scene], at: Size, original: Size) -> Row {
  (size, along) = (scenes[at].object.size, scenes[at].stop.place)
  (copy_size, copy_box) = (scenes[original].object.size, scenes[original].stop.place)
  is_upright = along.is_measured_upright(size.side)
  is_copy_upright = copy_box.is_measured_upright(copy_size.side)
  thickness = if is_copy_upright { copy_box.width } else { copy_box.height }
  place = if is_upright {
    Place { left: along.middle() - thickness / 2.0, width: thickness, height: along.height }
  } else {
    Place { ..along, height: thickness }
  }

  // Rounding mustn't add a sliver to a whole number of copies.
  times = size.meters / copy_size.meters * 0.999_999_999_999
  count = times.ceil().to_int() else panic("copies of 2 pixels or more fit on the screen")
  Row { original, place, is_upright, is_turned: is_upright != is_copy_upright, count }
}

// The neighbor is on the screen, and on the left. So a row that clears it clears that edge too.
fn has_room(row: Place, neighbor: Place, view: View) -> Bool {
  view.pixels(neighbor.right() - row.left) <= allowance
    and view.screen_x(row.right()) <= camera.screen_width + allowance
    and view.pixels(row.height) <= camera.floor - camera.ceiling + allowance
}

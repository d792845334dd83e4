// How small is too small on the screen, and which of a film's objects get that small.
//
// An object is a "speck" if it's hard to make out, and "too small to see" if it can't be made out
// at all. Both go by its longest side, in pixels.
import ./camera { View, ease }
import ./exhibit { mistake }
import ./film { Film, Scene }
import ./layout { Place }

// An object is a speck under this length.
const speck_below = 16.0

// A speck's ring has faded right in by this length.
const fully_ringed_below = 10.0

// An object is too small to see under this length, and so is a copy with either side under it.
pub const too_small_below = 2.0

// An object is left out of a frame under this length.
const left_out_below = 0.05

fn pixels_long(place: Place, view: View) -> F64 { view.pixels(place.longest_side()) }

fn is_speck(place: Place, view: View) -> Bool { pixels_long(place, view) < speck_below }

// A speck is never enlarged to make it visible. It gets a ring around it instead.
pub fn ring_opacity(place: Place, view: View) -> F64 {
  1.0 - ease(pixels_long(place, view), fully_ringed_below, speck_below)
}

pub fn is_too_small_to_see(place: Place, view: View) -> Bool {
  pixels_long(place, view) < too_small_below
}

pub fn is_worth_drawing(place: Place, view: View) -> Bool {
  pixels_long(place, view) >= left_out_below
}

// The object's longest side is under this many of the screen's 1,280 pixels as its caption ends.
// The claims give their own numbers, so that a slip in a limit above can't change them too.
spec fn ends_shorter_than(scene: Scene, pixels: F64) -> Bool {
  (place, view) = (scene.stop.place, scene.stop.departure)
  max(place.width, place.height) / view.width * 1280.0 < pixels
}

pub spec fn has_object_too_small_to_see(film: Film) -> Bool {
  any scene in film.scenes { ends_shorter_than(scene, 2.0) }
}

// Refuses a film with an object that's too small to see during its own caption. A hair that's
// measured by its width can be so long that the camera pulls back far beyond the next objects.
pub fn check(film: Film) {
  claim fails == has_object_too_small_to_see(film)

  at = film.scenes.find_where(scene => is_too_small_to_see(scene.stop.place, scene.stop.departure))
    else return
  longest = film.scenes[longest_so_far(film)[at - 1]]  // The first object fills the screen.
  problem = "it would be too small to see after {longest.object.name}"
  advice = "Crop that outline, or give the size of its longest side"
  fail mistake(film.scenes[at].object.name, "{problem}. {advice}")
}

// Returns the positions of the scenes whose smaller neighbor is too small to see by the time that
// their caption ends.
pub fn scenes_with_unseen_neighbors(film: Film) -> List<Size> {
  var found = List<Size>()
  for at in 1..film.scenes.size {
    (neighbor, scene) = (film.scenes[at - 1], film.scenes[at])
    if is_too_small_to_see(neighbor.stop.place, scene.stop.departure) { found.push(at) }
  }

  found
}

// Returns the positions of the scenes whose object is a speck by the time that its caption ends.
pub fn specks(film: Film) -> List<Size> {
  claim every at, scene in film.scenes { result.has(at) == ends_shorter_than(scene, 16.0) }

  var found = List<Size>()
  for at, scene in film.scenes {
    if is_speck(scene.stop.place, scene.stop.departure) { found.push(at) }
  }

  found
}

// For each scene, returns the position of the drawing with the longest real side up to there, or of
// the first in a tie. The sides come from different sizes and outlines, so a tie allows for
// rounding.
pub fn longest_so_far(film: Film) -> List<Size> {
  sides = film.scenes.map(scene => scene.stop.place.longest_side())
  var positions = List<Size>(), longest = 0
  for at, side in sides {
    if side > sides[longest] * 1.000_000_001 { longest = at }
    positions.push(longest)
  }

  positions
}

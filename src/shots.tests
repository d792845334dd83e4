import ./exhibit { Exhibit }
import ./pace { Pace }
import ./samples { Sketches, exhibit_of, object }

fn shots_of(film: Film) -> List<Shot> {
  var shots = List<Shot>()
  each_shot(film, shot => shots.push(shot))
  shots
}

test "there's a shot for each frame of the running time" (sketches: Sketches) {
  var film = Film.shortest(exhibit_of(sketches), Pace { frame_rate: 3, reading_speed: 20 })
  film.stretch_to(5m)
  expect shots_of(film).size == 900
}

test "the camera never cuts, and never zooms back in" (sketches: Sketches, is_stretched: Bool) {
  var film = Film.shortest(exhibit_of(sketches), Pace { frame_rate: 200, reading_speed: 1000 })
  if is_stretched { film.stretch_to(film.pace.time_for(film.frames()) + 5s) }
  views = shots_of(film).map(shot => shot.view)
  for i in 1..views.size {
    (before, after) = (views[i - 1], views[i])
    expect 1.0 <= after.width / before.width < 1.2
    expect after.screen_x(before.left).abs() < 100.0
  }
}

// The fastest move is so fast that a limit on speed alone would let a small cut through.
test "the camera's speed never jumps" (sketches: Sketches) {
  film = Film.shortest(exhibit_of(sketches), Pace { frame_rate: 200, reading_speed: 1000 })
  views = shots_of(film).map(shot => shot.view)
  for i in 2..views.size {
    (first, second, third) = (views[i - 2], views[i - 1], views[i])
    expect (third.width / second.width).is_near(second.width / first.width, 0.001)
    expect third.screen_x(second.left).is_near(second.screen_x(first.left), 1.0)
  }
}

test "a caption fades right out before the next fades in" {
  exhibit = Exhibit.new("", [object("1 m"), object(each("1 m", "5 m", "5 km"))])
  film = Film.shortest(exhibit, Pace { frame_rate: 200, reading_speed: 1000 })
  shown = shots_of(film).map(shot => shot.caption)
  for i in 1..shown.size {
    expect shown[i].opacity.is_near(shown[i - 1].opacity, 0.05)
    if shown[i].scene != shown[i - 1].scene { expect shown[i].opacity == 0.0 }
  }
}

test "every page is shown in turn" (sketches: Sketches) {
  film = Film.shortest(exhibit_of(sketches), Pace { frame_rate: 1, reading_speed: 1000 })
  var shown = shots_of(film).map(shot => (Int(shot.caption.scene), Int(shot.caption.page)))
  shown.dedup()

  var expected = List<(Int, Int)>()
  for index, scene in film.scenes {
    for page in 0..scene.readings.size { expected.push((index, page)) }
  }

  expect shown == expected
}

test "a caption doesn't appear while its object is still far away" {
  exhibit = Exhibit.new("", [object("1 fm"), object("6 cm")])
  film = Film.shortest(exhibit, Pace { frame_rate: 24, reading_speed: 15 })
  for shot in shots_of(film)
      .filter(each => each.caption.scene == 1 and each.caption.opacity > 0.0) {
    expect film.scenes[1].stop.place.left < shot.view.right()
  }
}

test "an object isn't wholly visible if it crosses either edge, or reaches into the caption" {
  view = View { left: 100.0, width: 1280.0 }
  expect is_wholly_visible(Place { left: 100.0, width: 1280.0, height: 360.0 }, view)
  expect not is_wholly_visible(Place { left: 99.0, width: 10.0, height: 10.0 }, view)
  expect not is_wholly_visible(Place { left: 1371.0, width: 10.0, height: 10.0 }, view)
  expect not is_wholly_visible(Place { left: 500.0, width: 10.0, height: 361.0 }, view)
}

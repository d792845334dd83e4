import ./pace { Pace }
import ./samples { Sketches, exhibit_of }

fn shots_of(film: Film) -> List<Shot> {
  var shots = List<Shot>()
  each_shot(film, shot => shots.push(shot))
  shots
}

test "there's a shot for each frame of the running time" (sketches: Sketches) {
  var film = Film.shortest(exhibit_of(sketches), Pace { frame_rate: 3, reading_speed: 20 })
  film.stretch_to(5m)
  expect shots_of(film).size == 900
}

test "the camera never cuts, and never zooms back in" (sketches: Sketches) {
  film = Film.shortest(exhibit_of(sketches), Pace { frame_rate: 200, reading_speed: 1000 })
  views = shots_of(film).map(shot => shot.view)
  for i in 1..views.size {
    (before, after) = (views[i - 1], views[i])
    expect 1.0 <= after.width / before.width < 1.2
    expect after.screen_x(before.left).abs() < 100.0
  }
}

test "every page is shown in turn" (sketches: Sketches) {
  film = Film.shortest(exhibit_of(sketches), Pace { frame_rate: 1, reading_speed: 1000 })
  var shown = shots_of(film).map(shot => (Int(shot.caption.scene), Int(shot.caption.page)))
  shown.dedup()

  var expected = List<(Int, Int)>()
  for index, scene in film.scenes {
    for page in 0..scene.readings.size { expected.push((index, page)) }
  }

  expect shown == expected
}

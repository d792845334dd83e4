import ./samples { Sketch, Sketches, exhibit_of, object }

const usual = Pace { frame_rate: 10, reading_speed: 10 }

fn timings(film: Film) -> List<(Int, Int)> {
  film.scenes.map(scene => (Int(scene.approach_frames), scene.reading_frames()))
}

test "spare time goes to the captions, in proportion to their reading times" {
  objects = [object("10 cm"), object("10 km", caption: "Twenty more letters.")]
  var film = Film.shortest(Exhibit.new("", objects), usual)
  expect timings(film) == [(0, 20), (35, 40)]
  expect film.stretch_to(each(9.49s, 0s, -1s)) fails TooShort { shortest: 9.5s }
  film.stretch_to(12.5s)
  expect timings(film) == [(0, 30), (35, 60)]
}

test "comparisons move no object, and none of the camera's stops" (sketches: Sketches) {
  plain = sketches.map(sketch => Sketch { ..sketch, comparisons: [] })
  (before, after) =
    (Film.shortest(exhibit_of(plain), usual), Film.shortest(exhibit_of(sketches), usual))
  for at, scene in before.scenes {
    expect after.scenes[at].stop == scene.stop
    expect after.scenes[at].approach_frames == scene.approach_frames
    expect after.scenes[at].readings[..scene.readings.size] == scene.readings
  }
}

test "the time that a refusal names is accepted" (sketches: Sketches, pace: Pace) {
  var film = Film.shortest(exhibit_of(sketches), pace), named = 0s
  film.stretch_to(0s) catch e { named = e.shortest }
  expect film.stretch_to(named - 100ms) fails TooShort { .. }
  film.stretch_to(named)
}

test "the longest time and the highest frame rate don't overflow" (sketches: Sketches) {
  var film = Film.shortest(exhibit_of(sketches), Pace { frame_rate: 1000, reading_speed: 1 })
  film.stretch_to(1us * (1 << 60))
  expect film.frames() == (1 << 60) / 1000
}

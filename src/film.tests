import ./samples { Sketch, Sketches, exhibit_of, object }

const usual = Pace { frame_rate: 10, reading_speed: 10 }

fn timings(film: Film) -> List<(Int, Int)> {
  film.scenes.map(scene => (Int(scene.approach_frames), scene.reading_frames()))
}

test "spare time goes to the captions, in proportion to their reading times" {
  objects = [object("10 cm"), object("10 km", caption: "Twenty more letters.")]
  var film = Film.shortest(Exhibit.new("", objects), usual)
  expect timings(film) == [(0, 20), (35, 40)]
  expect film.stretch_to(each(9.49s, 0s, -1s)) fails TooShort { shortest: 9.5s }
  film.stretch_to(12.5s)
  expect timings(film) == [(0, 30), (35, 60)]
}

test "comparisons move no object, and none of the camera's stops" (sketches: Sketches) {
  plain = sketches.map(sketch => Sketch { ..sketch, comparisons: [] })
  (before, after) =
    (Film.shortest(exhibit_of(plain), usual), Film.shortest(exhibit_of(sketches), usual))
  for at, scene in before.scenes {
    expect after.scenes[at].stop == scene.stop
    expect after.scenes[at].approach_frames == scene.approach_frames
    for page, reading in scene.readings {
      expect after.scenes[at].readings[page].page == reading.page

      // A held object's comparisons take their time out of its hold.
      expect scene.is_held() or after.scenes[at].readings[page].frames == reading.frames
    }
  }
}

test "the time that a refusal names is accepted" (sketches: Sketches, pace: Pace) {
  var film = Film.shortest(exhibit_of(sketches), pace), named = 0s
  film.stretch_to(0s) catch e { named = e.shortest }
  expect film.stretch_to(named - 100ms) fails TooShort { .. }
  film.stretch_to(named)
}

test "the longest time and the highest frame rate don't overflow" (sketches: Sketches) {
  var film = Film.shortest(exhibit_of(sketches), Pace { frame_rate: 1000, reading_speed: 1 })
  film.stretch_to(1us * (1 << 60))
  expect film.frames() == (1 << 60) / 1000
}

fn page_frames(scene: Scene) -> List<Int> { scene.readings.map(reading => Int(reading.frames)) }

test "a hold that's too short to read its caption is raised to the reading time" {
  (hold, frames) = each((0s, 40), (3.9s, 40), (4s, 40), (4.01s, 41))
  held = Object { ..object("10 km", caption: "Twenty more letters."), hold }
  var film = Film.shortest(Exhibit.new("", [object("10 cm"), held]), usual)
  expect timings(film) == [(0, 20), (35, frames)]
  film.stretch_to(20s)
  expect timings(film) == [(0, 165 - frames), (35, frames)]
}

// A slow model of how frames are shared among pages, and among captions. Each part ends where its
// exact share would, rounded down.
fn split(frames: Int, weights: [Int]) -> List<Int> {
  ends = List.filled_by(weights.size + 1, at => frames * weights[..at].sum() / weights.sum())
  List.filled_by(weights.size, at => ends[at + 1] - ends[at])
}

type Milliseconds = Int where 0 <= it <= 200_000
type Holds = List<Milliseconds?> where it.size > 0

test "holds and spare time are shared as a plain model says, and move no stop" (
  sketches: Sketches,
  holds: Holds,
  pace: Pace,
  spare: u16?,
) {
  exhibit = exhibit_of(sketches.map(sketch => Sketch { ..sketch, hold: none }))
  plain = Film.shortest(exhibit, pace).scenes
  var objects = copy exhibit.objects, expected = List<Int>(), weights = List<Int>()
  for at, scene in plain {
    hold = holds[at % holds.size]
    objects[at].hold = hold.map(count => 1ms * count)
    expected.push(max(scene.reading_frames(), ((hold else 0) * pace.frame_rate + 999) / 1000))
    weights.push(if hold is none { scene.reading_frames() } else { 0 })
  }

  var film = Film.shortest(Exhibit.new("", objects), pace)
  if spare is some(frames) {
    least = expected.sum() + plain.sum(scene => Int(scene.approach_frames))
    film.stretch_to(1us * ((least + frames) * 1_000_000).ceil_div(pace.frame_rate))
    if weights.sum() == 0 { weights[weights.size - 1] = 1 }
    for at, share in split(frames, weights) { expected[at] += share }
  }

  for at, scene in film.scenes {
    expect page_frames(scene) == split(expected[at], page_frames(plain[at]))
    expect scene.stop == plain[at].stop and scene.approach_frames == plain[at].approach_frames
  }
}

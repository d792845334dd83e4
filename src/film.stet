// The plan of the zoom: a scene for each object, timed to the frame.
import ./camera { View }
import ./captions { Page }
import ./exhibit { Exhibit, Object, mistake }
import ./layout { Stop }
import ./pace { Pace, is_time_to_read, lasts_for, share_out }

// The frames for which a page is fully shown. Fading in and out takes none of them.
pub data Reading { page: Page, frames: Size }

fn Reading.briefest(page: Page, pace: Pace) -> Reading {
  Reading { page, frames: pace.frames_to_read(page.characters) }
}

// The camera takes `approach_frames` to come from the last stop, and then lingers for the readings.
pub data Scene { object: Object, stop: Stop, approach_frames: Size, readings: List<Reading> }

pub fn Scene.reading_frames(self) -> Int { @readings.sum(reading => reading.frames) }

pub fn Scene.frames(self) -> Int { @approach_frames + @reading_frames() }

fn Scene.is_held(self) -> Bool { @object.hold is not none }

spec fn is_readable(scene: Scene, pace: Pace) -> Bool {
  scene.readings.size > 0 and every reading in scene.readings {
    is_time_to_read(pace, reading.frames, reading.page.characters)
  }
}

spec fn shows_every_comparison(scene: Scene) -> Bool {
  every at in 0..scene.object.comparisons.size {
    any reading in scene.readings { reading.page.comparison == at }
  }
}

pub spec fn length(scene: Scene) -> Int {
  scene.approach_frames + scene.readings.sum(reading => reading.frames)
}

spec fn caption_frames(scene: Scene) -> Int { scene.readings.sum(reading => reading.frames) }

// The narrator's clip isn't cut off.
spec fn covers_hold(scene: Scene, pace: Pace) -> Bool {
  if scene.object.hold is some(time) { lasts_for(pace, caption_frames(scene), time) }
}

// No page could lose a frame and still be read.
spec fn is_briefest(scene: Scene, pace: Pace) -> Bool {
  every reading in scene.readings {
    not is_time_to_read(pace, reading.frames - 1, reading.page.characters)
  }
}

// A held caption is up for no longer than its hold or its reading takes.
spec fn ends_with_hold(scene: Scene, pace: Pace) -> Bool {
  if scene.object.hold is some(time) {
    not lasts_for(pace, caption_frames(scene) - 1, time) or is_briefest(scene, pace)
  }
}

// This scene is the last, and takes any spare time because every object is held.
spec fn is_final_rest(scenes: [Scene], at: Int) -> Bool {
  at == scenes.size - 1 and every scene in scenes { scene.object.hold is not none }
}

pub type Film {
  pub readonly title: Text,
  pub readonly pace: Pace,
  pub readonly scenes: List<Scene>,
}
  claim @scenes.size > 0
  claim every i in 1..@scenes.size {
    @scenes[i - 1].object.size.meters <= @scenes[i].object.size.meters
  }
  claim every scene in @scenes { is_readable(scene, @pace) }
  claim every scene in @scenes { shows_every_comparison(scene) }
  claim every scene in @scenes { covers_hold(scene, @pace) }
  claim every i, scene in @scenes { ends_with_hold(scene, @pace) or is_final_rest(@scenes, i) }
  claim every scene in @scenes { layout.is_place_for(scene.stop.place, scene.object) }
  claim every scene in @scenes { layout.drifts_outward(scene.stop) }
  claim every i in 1..@scenes.size { layout.follows(@scenes[i].stop, @scenes[i - 1].stop) }

pub data TooShort { shortest: Duration }

// Plans the shortest film in which every caption can be read, and every hold is kept.
pub fn Film.shortest(exhibit: Exhibit, pace: Pace) -> Film {
  claim result.pace == pace and result.scenes.size == exhibit.objects.size
  claim every i, scene in result.scenes { identical(scene.object, exhibit.objects[i]) }
  claim every scene in result.scenes { ends_with_hold(scene, pace) }

  stops = layout.arrange(exhibit.objects)
  var scenes = List<Scene>()
  for i, object in exhibit.objects {
    approach_frames = if i == 0 {
      0
    } else {
      approach(stops[i - 1].departure, stops[i].arrival, pace)
    }

    var scene = Scene { object, stop: stops[i], approach_frames, readings: readings(object, pace) }
    if object.hold is some(time) { scene.hold_for(pace.frames_to_cover(time), pace) }
    scenes.push(scene)
  }

  Film { title: exhibit.title, pace, scenes }
}

fn approach(from: View, to: View, pace: Pace) -> Int { pace.frames_to_zoom(to.width / from.width) }

fn readings(object: Object, pace: Pace) -> List<Reading> {
  captions.pages(object).map(page => Reading.briefest(page, pace))
}

// This is about the most that a Duration, and so --time, can be.
const longest_time = (1us * (1 << 60)).round_down(1s)

// Holds can add up to a time that couldn't be printed or asked for. This stops at the first scene
// that's over, so that the count can't overflow.
pub fn Film.check_length(self) {
  var frames = 0
  for scene in @scenes {
    frames += scene.frames()
    if frames > @pace.frames_within(longest_time) {
      problem =
        "by here, the \"hold\" times make the film too long. It can run for about 36,000 years"
      fail mistake(scene.object.name, problem)
    }
  }
}

// If an object's hold is too short to read its caption in, returns the frames that it was raised
// to.
pub fn Scene.raised_hold(self, pace: Pace) -> Int? {
  asked = pace.frames_to_cover(try @object.hold)
  needed = @readings.sum(reading => pace.frames_to_read(reading.page.characters))
  if asked < needed { needed } else { none }
}

pub fn Film.frames(self) -> Int {
  claim result == @scenes.sum(length)

  @scenes.sum(scene => scene.frames())
}

// Makes the film run for a time, to the frame, by lingering longer for each caption that isn't
// held. If they all are, it rests on the last.
pub fn Film.stretch_to(edit self, time: Duration) {
  claim fails == (time.micros() * @pace.frame_rate < (old @scenes).sum(length) * 1_000_000)
  claim if succeeds {
    @scenes.sum(length) == (time.micros() * @pace.frame_rate) / 1_000_000
  }

  claim @pace == old @pace and @scenes.size == (old @scenes).size
  claim every i, scene in @scenes {
    before = (old @scenes)[i]
    if before.object.hold is none {
      is_lengthened(scene, before)
    } else if is_final_rest(old @scenes, i) {
      is_retimed(scene, before) and caption_frames(scene) >= caption_frames(before)
    } else {
      identical(scene, before)
    }
  }

  spare = @pace.frames_within(time) - @frames()
  if spare < 0 { fail TooShort { shortest: @pace.time_for(@frames()) } }

  if @scenes.all(scene => scene.is_held()) {
    edit last = @scenes[@scenes.size - 1]
    last.hold_for(last.reading_frames() + spare, @pace)
    return
  }

  weights = @scenes.map(scene => if scene.is_held() { 0 } else { scene.reading_frames() })
  shares = share_out(spare, weights)
  var scenes = List<Scene>()
  for i, scene in @scenes { scenes.push(scene.lengthened(shares[i])) }
  @scenes = scenes
}

// Nothing differs but how long the pages are shown for.
spec fn is_retimed(after: Scene, before: Scene) -> Bool {
  identical(after, Scene { ..before, readings: after.readings })
    and after.readings.size == before.readings.size
    and every i, reading in after.readings { reading.page == before.readings[i].page }
}

// Nothing differs but that pages may be shown for longer.
spec fn is_lengthened(after: Scene, before: Scene) -> Bool {
  is_retimed(after, before)
    and every i, reading in after.readings { reading.frames >= before.readings[i].frames }
}

fn Scene.lengthened(take self, spare: Int) -> Scene {
  claim is_lengthened(result, self) and length(result) == length(self) + spare
  claim if spare == 0 { identical(result, self) }

  shares = share_out(spare, @readings.map(reading => reading.frames))
  var longer = List<Reading>()
  for i, reading in @readings {
    longer.push(Reading { ..reading, frames: reading.frames + shares[i] })
  }

  Scene { ..self, readings: longer }
}

// Shares the frames among the pages, in proportion to their reading times. If there are too few to
// read the pages in, each still gets its reading time.
fn Scene.hold_for(edit self, frames: Int, pace: Pace) {
  claim is_retimed(self, old self)
  claim if is_readable(old self, pace) { is_readable(self, pace) }
  claim caption_frames(self) == frames
    or (caption_frames(self) > frames and is_briefest(self, pace))
  claim if is_readable(old self, pace) and frames >= caption_frames(old self) {
    caption_frames(self) == frames
  }

  @readings = @readings.map(reading => Reading.briefest(reading.page, pace))
  if frames > @reading_frames() { self = @lengthened(frames - @reading_frames()) }
}

// Which of a film's frames each caption and comparison is up for.
import ./film { Film }

// Frames are numbered from 1, as they're saved.
pub data Span { first: Int, last: Int }

pub fn Span.frames_before(self) -> Int { @first - 1 }

pub fn Span.frames(self) -> Int { @last - @frames_before() }

// `scene` and `comparison` are positions, in the film and among that object's comparisons.
pub data TimedComparison { scene: Size, comparison: Size, span: Span }

// Each scene has a span in `captions`, which takes in those of its comparisons.
pub data Timeline { captions: List<Span> = [], comparisons: List<TimedComparison> = [] }

pub fn Timeline.of(film: Film) -> Timeline {
  var timeline = Timeline {}, elapsed = 0
  for at, scene in film.scenes {
    elapsed += scene.approach_frames
    caption_first = elapsed + 1
    for readings in scene.readings.chunks_by(reading => reading.page.comparison) {
      first = elapsed + 1
      elapsed += readings.sum(reading => reading.frames)
      comparison = readings[0].page.comparison else continue
      span = Span { first, last: elapsed }
      timeline.comparisons.push(TimedComparison { scene: at, comparison, span })
    }

    timeline.captions.push(Span { first: caption_first, last: elapsed })
  }

  timeline
}

// When each of a film's captions and comparisons is up, counted in frames from its start.
import ./film { Film }

// `start` frames go by before this one's first, and `end` by the time that its last is over.
pub data Span { start: Int, end: Int }

pub fn Span.frames(self) -> Int { @end - @start }

// A caption's span includes those of its comparisons, which are in the object's order.
pub data Turn { caption: Span, comparisons: List<Span> }

// Returns a turn for each scene.
pub fn turns(film: Film) -> List<Turn> {
  var turns = List<Turn>(), elapsed = 0
  for scene in film.scenes {
    elapsed += scene.approach_frames
    caption_start = elapsed

    var comparisons = List<Span>()
    for readings in scene.readings.chunks_by(reading => reading.page.comparison) {
      start = elapsed
      elapsed += readings.sum(reading => reading.frames)
      if readings[0].page.comparison is not none { comparisons.push(Span { start, end: elapsed }) }
    }

    turns.push(Turn { caption: Span { start: caption_start, end: elapsed }, comparisons })
  }

  turns
}

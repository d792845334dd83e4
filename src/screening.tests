// Plays a film to the viewer, and picks out what a visitor sees in each frame.
import ./exhibit { Exhibit }
import ./film { Film }
import ./pace { Pace }
import ./picture
import ./shots
import ./viewer { Bounds, Mark }

// An object, and the box around all that can be seen of it.
pub data Seen { name: Text, box: Bounds, marks: List<Mark> }

fn Seen.of(marks: [Mark]) -> Seen {
  Seen {
    name: marks[0].style.title,
    box: Bounds.around(marks.flat_map(mark => mark.points)),
    marks,
  }
}

// `headline` is the name above the caption, if that's fully shown.
pub data Frame { marks: List<Mark>, objects: List<Seen>, headline: Text? }

pub const brisk = Pace { frame_rate: 3, reading_speed: 200 }

// How many seconds longer than the shortest film a running time is.
pub type Spare = Int where 1 <= it <= 10

pub fn frames_of(exhibit: Exhibit, spare: Spare? = none) -> List<Frame> {
  var film = Film.shortest(exhibit, brisk)
  if spare is some(seconds) {
    film.stretch_to(brisk.time_for(film.frames()) + 1s * seconds)
  }

  var frames = List<Frame>()
  shots.each_shot(film, shot => frames.push(Frame.read(picture.draw(film, shot))))
  frames
}

pub fn Frame.read(svg: Str) -> Frame {
  marks = viewer.visible_marks(svg)
  objects = marks
    .filter(mark => mark.style.part == "/object")
    .chunks_by(mark => mark.style.title)
    .map(parts => Seen.of(parts))

  name = marks.first_where(mark => mark.style.part == "/caption/name" and mark.style.opacity == 1.0)
  Frame { headline: name?.text, marks, objects }
}

pub fn Frame.part(self, part: Str) -> List<Mark> { @marks.filter(mark => mark.style.part == part) }

pub fn Frame.caption_lines(self) -> List<Mark> {
  @part("/caption").filter(mark => mark.kind == :text and mark.style.font_size == 24.0)
}

pub fn Frame.copies(self) -> List<Seen> {
  @part("/copies").chunks_by(mark => mark.style.copy_number).map(parts => Seen.of(parts))
}

// The box around what can be seen of the copies.
pub fn Frame.row(self) -> Bounds? {
  marks = @part("/copies")
  clip = try (try marks.first()).style.clip
  whole = Seen.of(marks).box
  Bounds {
    left: max(whole.left, clip.left),
    top: max(whole.top, clip.top),
    right: min(whole.right, clip.right),
    bottom: min(whole.bottom, clip.bottom),
  }
}

pub fn Frame.object(self, name: Str) -> Seen? { @objects.first_where(seen => seen.name == name) }

// The caption ends above 150, and the ruler begins below 600.
pub fn Frame.shows_clearly(self, name: Str) -> Bool {
  Seen { box, .. } = @object(name) else return false
  0.0 < box.left and box.right < 1280.0 and 150.0 < box.top and box.bottom < 600.0
}

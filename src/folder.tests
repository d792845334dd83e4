import system { FakeDisk }
import ./exhibit { Exhibit }
import ./pace { Pace }
import ./samples { object }

with Fs, Disk, FileInfo, FileControl = FakeDisk.new()

fn film_of(size: Str, seconds: Int) -> Film {
  var film =
    Film.shortest(Exhibit.new("", [object(size)]), Pace { frame_rate: 1, reading_speed: 50 })
  film.stretch_to(1s * seconds)
  film
}

fn pictures_of(film: Film) -> List<Text> {
  var pictures = List<Text>()
  shots.each_shot(film, shot => pictures.push(picture.draw(film, shot)))
  pictures
}

fn saved_pictures() -> List<Text> {
  names = io.list_names("film").filter(name => name.ends_with(".svg"))
  names.map(name => io.read_text("film/{name}"))
}

test "wherever the disk fails, two films aren't mixed, and only a whole one has a player" {
  (earlier, later) = (film_of("1 m", 4), film_of("2 m", 3))
  var changes = 0
  loop {
    save(earlier, "film")
    Fs.failing_changes = [changes]
    var is_saved = true
    save(later, "film") catch _ { is_saved = false }

    saved = saved_pictures()
    film = if saved.any(each => pictures_of(later).has(each)) { later } else { earlier }
    expect saved.all(each => pictures_of(film).has(each))
    has_player = io.exists("film/play-frames.html")
    if has_player { expect saved == pictures_of(film) }
    if is_saved { expect has_player and saved == pictures_of(later) }

    if not Fs.failing_changes.is_empty() { break }  // The save was over before the fault came.
    changes += 1
  }

  expect changes >= 9  // Five files are removed, and four are saved.
}

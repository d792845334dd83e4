// Saves a film as a folder of numbered frames, with a page that plays them.
import io
import markup
import ./exhibit { ExhibitError }
import ./film { Film }
import ./picture
import ./shots { Shot }

const player_name = "play-frames.html"
const player_script: Html = embed "player.html"

// Refuses an exhibit that saving could destroy. This goes by the name alone, whatever the folder.
pub fn check_exhibit_name(path: Str) {
  name = path.cut_last('/').1 else path
  if name == player_name or is_frame_name(name) {
    fail ExhibitError {
      message: "saving replaces or removes files of that name, so rename the exhibit",
    }
  }
}

// An earlier film's frames are removed first, so that even a run that's cut short can't leave a mix
// of two films, and the player is saved last. All can be made again, so nothing is synced.
pub fn save(film: Film, folder: Path) {
  io.make_folders(folder)
  _lock = io.lock("{folder}/")
  io.remove("{folder}/{player_name}", durable: false)
  for name in io.list_names(folder) {
    if is_frame_name(name) { io.remove("{folder}/{name}", durable: false) }
  }

  var number = 0
  shots.each_shot(film, shot => {
    number += 1
    save_frame(film, shot, folder, number)
  })

  io.save("{folder}/{player_name}", player(film).text(), durable: false)
}

// Written out in `save`'s closure, this was compiled into the loop over shots, and ran 3% slower.
fn save_frame(film: Film, shot: Shot, folder: Path, number: Int) {
  io.save("{folder}/{frame_name(number)}", picture.draw(film, shot), durable: false)
}

fn player(film: Film) -> Html {
  """
    <!doctype html>
    <meta charset="utf-8">
    <title>{film.title}</title>
    <img src="{frame_name(1)}" alt="{film.title}">
    <nav>
      <button>Pause</button>
      <input id="position" type="range" aria-label="Frame" min="1" max="{film.frames()}" value="1">
      <input id="frame-rate" type="hidden" value="{film.pace.frame_rate}">
    </nav>
    {player_script}
    """
}

fn frame_name(number: Int) -> Text { "frame-{number.zero_pad(6)}.svg" }

fn is_frame_name(name: Str) -> Bool {
  digits = name.trim_prefix("frame-").trim_suffix(".svg")
  digits.to_int() is some(number) and number > 0 and name == frame_name(number)
}

expect is_frame_name(each("frame-000001.svg", "frame-1234567.svg"))
expect not is_frame_name(each("frame-1.svg", "frame-000001.png", "000001", "frame-final.svg"))

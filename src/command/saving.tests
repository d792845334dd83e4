// What --out saves, and which files it leaves alone.
import html
import server/scenarios {
  CommandResult, check_concurrent, main_host, read_file, run_command, write_file,
}
import ../main { frame_range, saved_frame, sea, with_tool }
import ../samples { entry, file_with, rectangle }

test "it saves a frame for each moment of the running time" with scenarios {
  with_tool(() => {
    expect run_command("sea.json --fps 1 --time 20s --out film").exit_code == 0
    expect read_file("film/frame-000001.svg")?.contains("Krill") == true
    expect read_file("film/frame-000020.svg")?.contains("It eats krill.") == true
    expect read_file("film/frame-000021.svg") is none
    expect read_file("film/play-frames.html")?.contains(`max="20"`) == true
  })
}

test "the saved frames show each object and its caption when the plan says" with scenarios {
  with_tool(() => {
    plan = run_command("sea.json --fps 2 --reading-speed 5 --time 25s --out film").stdout
    for index, name in ["Krill", "Herring", "Whale"] {
      (first, last) = frame_range(plan.lines()[index + 1])
      for number in first..=last {
        frame = saved_frame(number)
        expect frame.headline == name and frame.shows_clearly(name)
        expect frame.marks.any(mark => mark.text == "It eats krill.") == (name == "Whale")
        expect frame.marks.any(mark => mark.text == "Sea")
      }
    }
  })
}

test "the player is given the film's frame rate and length" with scenarios {
  with_tool(() => {
    expect run_command("sea.json --fps 2 --reading-speed 9 --time 17s --out film").exit_code == 0
    var inputs = Map<Text, html.Tag>()
    for token in html.tokens(read_file("film/play-frames.html") else panic("it's saved")) {
      if token is :start(tag) and tag.get("id") is some(id) { inputs[id] = tag }
    }

    expect inputs.get("frame-rate")?.get("value") == "2"
    expect inputs.get("position")?.get("max") == "34"
  })
}

test "a new film replaces the old one's frames, and nothing else" with scenarios {
  with_tool(() => {
    expect run_command("sea.json --fps 1 --time 20s --out film").exit_code == 0
    write_file("film/frame-1.svg", "mine")
    expect run_command("sea.json --fps 1 --time 1s --out film").exit_code == 1
    expect read_file("film/frame-000020.svg") is not none
    expect run_command("sea.json --fps 1 --time 19s --out film").exit_code == 0
    expect read_file("film/frame-000020.svg") is none
    expect read_file("film/frame-1.svg") == "mine"
  })
}

test "an exhibit that's named like the player is planned, but not saved" with scenarios {
  stderr = "krill: film/play-frames.html: saving replaces or removes files of that name, "
    + "so rename the exhibit\n"
  stdout = """
    Object  Size       Caption at   For  Frames
    Krill   6 cm long        0.0s  2.0s  1-47
    Running time: 2.0s, in 47 frames at 24 a second.

    No gaps: no object is more than 10 times the size of the one before it.

    """
  with_tool(() => {
    write_file("film/play-frames.html", file_with([entry("Krill", "6 cm long", rectangle(10, 3))]))
    expect run_command("film/play-frames.html --out film") == CommandResult { exit_code: 2, stderr }
    expect run_command("film/play-frames.html") == CommandResult { stdout }
  })
}

fn files_on_disk() -> Map<Text, List<u8>> { main_host().edit_disk(disk => copy disk.files) }

// Saves a film from an exhibit of this name, in the film's folder and in others.
fn expect_exhibit_survives(name: Str, is_refused: Bool) {
  for path in ["film/{name}", "some/other/{name}", "{name}"] {
    write_file(path, file_with([entry("Krill", "6 cm", "M0 0h4v1z")]))
    written = read_file(path)
    result = run_command("{path} --fps 1 --out film")
    expect read_file(path) == written
    expect result.exit_code == if is_refused { 2 } else { 0 }
    expect result.stderr.contains("rename the exhibit") == is_refused
  }
}

test "an exhibit survives under the name of any file that saving writes" with scenarios {
  with_tool(() => {
    expect run_command("sea.json --fps 1 --out film").exit_code == 0
    saved = files_on_disk().keys().filter(path => path.starts_with("film/"))
    expect saved.size > 1
    for path in saved {
      expect_exhibit_survives(path.trim_prefix("film/"), is_refused: true)
    }
  })
}

type FrameNumber = Int where it >= 1

test "an exhibit survives under the name of any earlier frame" (number: FrameNumber)
    with scenarios {
  with_tool(() => expect_exhibit_survives("frame-{number.zero_pad(6)}.svg", is_refused: true))
}

test "an exhibit whose name is only like a saved file's is accepted" with scenarios {
  name = each("frame-1.svg", "frame-000000.svg", "frame-000001.svg.json", "my-play-frames.html")
  with_tool(() => expect_exhibit_survives(name, is_refused: false))
}

test "the name of the exhibit's folder doesn't matter" with scenarios {
  with_tool(() => {
    write_file("play-frames.html/sea.json", sea)
    expect run_command("play-frames.html/sea.json --fps 1 --out film").exit_code == 0
  })
}

test "a run that's refused changes no file" with scenarios {
  (arguments, exit_code) = each(
    ("sea.json --time 1s", 1),
    ("sea.json --gap 1", 2),
    ("stray.json", 2),
    ("hair.json", 2),
    ("frame-000001.svg", 2),
  )
  hair = [entry("Hair", "80 um wide", "M0 0h1v700z"), entry("Mite", "0.3 mm", "M0 0h2v1z")]
  with_tool(() => {
    write_file("stray.json", file_with([entry("Cod", "1 m", "M0 0h10v4z M30 2h0")]))
    write_file("hair.json", file_with(hair))
    write_file("frame-000001.svg", sea)
    expect run_command("sea.json --fps 1 --out film").exit_code == 0

    before = files_on_disk()
    for out in ["film", "new"] {
      expect run_command("{arguments} --out {out}").exit_code == exit_code
    }

    expect files_on_disk() == before
    expect not main_host().edit_disk(disk => disk.is_folder("new"))
  })
}

test "a folder that can't be made is reported" with scenarios {
  with_tool(() => {
    expect run_command("sea.json --out sea.json").exit_code == 3
    expect read_file("sea.json") == sea
  })
}

test "two runs into one folder act as if one ran after the other" with scenarios {
  set_time_limit(120s)
  with_tool(() => {
    check_concurrent("sea.json --fps 1 --out film", "sea.json --fps 1 --time 15s --out film")
  })
}

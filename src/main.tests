// These tests run the real main on a simulated machine.
import html
import server/scenarios {
  CommandResult, check_concurrent, main_host, read_file, run_command, write_file,
}
import ./samples {
  Entry, Listed, Sketch, Sketches, entry, file_of, file_with, plain_sketch, rectangle, versus,
}
import ./screening { Frame }

const sea = file_with(
  [
    entry("Whale", "30 m long", "M0 0h5v1z", caption: "It eats krill."),
    entry("Krill", "6 cm", "M0 0q2 2 4 0z", color: "#f80"),
    entry("Herring", "0.3 m", "M0 0a4 1 0 0 0 8 0z"),
  ],
  title: "Sea",
)

fn with_tool(scene: fn()) {
  scenarios.run(main, autostart: false, files: [("sea.json", sea)], scene)
}

fn run_on(entries: [Entry], options: Str = "") -> CommandResult {
  write_file("e.json", file_with(entries))
  run_command("e.json {options}")
}

fn saved_frame(number: Int) -> Frame {
  Frame.read(read_file("film/frame-{number.zero_pad(6)}.svg") else panic("it's saved"))
}

test "it prints the plan" with scenarios {
  stdout = """
    Object   Size       Caption at   For  Frames
    Krill    6 cm             0.0s  1.7s  1-39
    Herring  0.3 m            3.8s  1.9s  91-134
    Whale    30 m long        8.2s  2.9s  197-265
    Running time: 11.1s, in 265 frames at 24 a second.

    1 gap, where an object is more than 10 times the size of the one before it:
    After    Before  Jump  Add objects of about
    Herring  Whale   ×100  3 m

    """
  with_tool(() => { expect run_command("sea.json") == CommandResult { stdout } })
}

test "a running time is met, or refused as too short" with scenarios {
  with_tool(() => {
    expect run_command("sea.json --time 1m --fps 30").stdout
      .contains("Running time: 60.0s, in 1,800 frames at 30 a second.")
    stderr = "krill: the running time is too short: this exhibit needs 11.1s\n"
    expect run_command("sea.json --time 11s") == CommandResult { exit_code: 1, stderr }
    expect run_command("sea.json --time 11.1s").exit_code == 0
    expect run_command("sea.json --time 11s --reading-speed 20").exit_code == 0
    expect run_command("sea.json --fps 0").exit_code == 2
  })
}

test "captions are timed for the frame rate and reading speed that were asked for" with scenarios {
  (fps, speed) = (each(1, 7, 1000), each(1, 4, 14, 16, 1000))
  with_tool(() => {
    rows = run_command("sea.json --fps {fps} --reading-speed {speed}").stdout
    for index, text in ["Krill6 cm", "Herring0.3 m", "Whale30 m longIt eats krill."] {
      (first, last) = frame_range(rows.lines()[index + 1])
      expect last - first + 1 == fps + (fps * text.size).ceil_div(speed)
    }
  })
}

// Reads the end of a row of the running order, such as "91-134".
fn frame_range(row: Str) -> (Int, Int) {
  range = row.words().last() else panic("a row isn't blank")
  [first, last] = range.split('-').filter_map(number => number.to_int()) else panic("it's a range")
  (first, last)
}

test "a running time that suits most readers is refused for slow ones" with scenarios {
  with_tool(() => {
    expect run_command("sea.json --time 15s").exit_code == 0

    // It takes 3 seconds to find the captions, 16.3 to read their 49 characters, and 4.7 to move.
    stderr = "krill: the running time is too short: this exhibit needs 24.1s\n"
    expect run_command("sea.json --time 15s --reading-speed 3")
      == CommandResult { exit_code: 1, stderr }
    expect run_command("sea.json --reading-speed 0").exit_code == 2
  })
}

test "the curator chooses what counts as a gap" with scenarios {
  with_tool(() => {
    expect run_command("sea.json --gap 100").stdout
      .ends_with("No gaps: no object is more than 100 times the size of the one before it.\n")
    expect run_command("sea.json --gap 4").stdout
      .ends_with("Krill    Herring  ×5    13 cm\nHerring  Whale    ×100  95 cm, 3 m, 9.5 m\n")
    expect run_command("sea.json --gap 1").exit_code == 2
  })
}

test "a missing or mistaken exhibit is reported" with scenarios {
  with_tool(() => {
    expect run_command("x")
      == CommandResult { exit_code: 3, stderr: "krill: \"x\": no such file or folder\n" }
    write_file("typo.json", sea.replace("caption", "captoin"))
    problem = "\"objects[0]\": line 8: captoin isn't allowed here. Did you mean caption?"
    expect run_command("typo.json")
      == CommandResult { exit_code: 2, stderr: "krill: typo.json: {problem}\n" }
  })
}

test "an outline with a stray point is refused" with scenarios {
  (outline, position) = each(
    ("M0 0 H10 V4 H0 Z M30 2h0", "30, 2"),
    ("M5 -0.06c0,0,0,0,0,0Z M0 0 H10 V4 H0 Z", "5, -0.06"),
  )
  options = each("", "--out film")
  entries = [
    entry("Krill", "6 cm long", "M0 0 H10 V3 H0 Z"),
    entry("Anchovy", "15 cm long", outline),
  ]
  with_tool(() => {
    stderr = "krill: e.json: Anchovy: the outline has a stray point at {position}. "
      + "Remove it, or draw it as a small circle\n"
    expect run_on(entries, options) == CommandResult { exit_code: 2, stderr }
    expect read_file("film/frame-000001.svg") is none
  })
}

test "eyes, moves that draw nothing and an outline of dots alone are accepted" with scenarios {
  stdout = """
    Object   Size        Caption at   For  Frames
    Krill    6 cm long         0.0s  2.0s  1-47
    Anchovy  15 cm long        4.0s  2.2s  95-146
    Swarm    1 m across        8.3s  2.0s  198-245
    Running time: 10.3s, in 245 frames at 24 a second.

    No gaps: no object is more than 10 times the size of the one before it.

    """
  entries = [
    entry("Krill", "6 cm long", "M0 0 H10 V3 H0 Z"),
    entry("Anchovy", "15 cm long", "M0 0 H10 V4 H0 Z M3 2h0 M10.06 2h0 M30 2z M30 2"),
    entry("Swarm", "1 m across", "M0 0h0 M10 1h0 M4 5h0"),
  ]
  with_tool(() => { expect run_on(entries) == CommandResult { stdout } })
}

test "an object that would be too small to see during its caption is refused, and nothing is saved"
    with scenarios {
  (hair, mite) = each(("M0 0h1v5000h-1z", "M0 0h2v1z"), ("M0 0 H1 V700 H0 Z", "M0 0 H10 V6 H0 Z"))
  options = each("", "--out film", "--out film --time 20s")
  entries = [entry("Hair", "80 um wide", hair), entry("Mite", "0.3 mm", mite)]
  stderr = "krill: e.json: Mite: it would be too small to see after Hair. "
    + "Crop that outline, or give the size of its longest side\n"
  with_tool(() => {
    expect run_on(entries, options) == CommandResult { exit_code: 2, stderr }
    expect read_file("film/frame-000001.svg") is none
  })
}

test "a neighbor that can't be seen is listed, even if the sizes are close" with scenarios {
  entries = [entry("Krill", "6 cm", "M0 0h4v1z"), entry("Kelp", "30 cm wide", "M0 0h1v150h-1z")]
  with_tool(() => {
    expect run_on(entries).stdout.ends_with("""
      No gaps: no object is more than 10 times the size of the one before it.

      Krill is too small to see beside Kelp.

      """)
  })
}

// Saves a film, and returns the lines of its plan. Returns none if an object is too small for that.
fn saved_plan(sketches: Sketches) -> List<Text>? {
  write_file("things.json", file_of(sketches))
  result = run_command("things.json --fps 1 --reading-speed 1000 --out film")
  if result.exit_code == 2 and result.stderr.contains("it would be too small to see") {
    return none
  }

  expect result.exit_code == 0
  result.stdout.lines().map(line => copy line)
}

test "each object is seen beside its neighbor, or the curator is told" (sketches: Sketches)
    with scenarios {
  set_time_limit(120s)
  with_tool(() => {
    rows = saved_plan(sketches) else return
    for at in 2..=sketches.size {
      (neighbor, name) = (rows[at - 1].cut_text("  ").0, rows[at].cut_text("  ").0)
      seen = saved_frame(frame_range(rows[at]).1).object(neighbor)
      pixels = seen.map(each => max(each.box.width(), each.box.height())) else 0.0

      // The camera drifts back by a few percent more after a caption's last frame.
      is_listed = rows.has("{neighbor} is too small to see beside {name}.")
      expect if is_listed { pixels < 2.1 } else { pixels >= 2.0 }
    }
  })
}

test "an object that's a speck during its own caption is listed" with scenarios {
  stdout = """
    Object     Size          Caption at   For  Frames
    Trench     10.9 km deep        0.0s  2.3s  1-53
    Manhattan  21 km long          3.6s  2.3s  87-141
    Running time: 5.9s, in 141 frames at 24 a second.

    No gaps: no object is more than 10 times the size of the one before it.

    Manhattan is only a speck during its own caption, after Trench.

    """
  entries = [
    entry("Trench", "10.9 km deep", "M0 0 L1275 10.9 L2550 0 Z"),
    entry("Manhattan", "21 km long", "M0 0 H21 V3 H0 Z"),
  ]
  with_tool(() => { expect run_on(entries) == CommandResult { stdout } })
}

test "specks are listed last, straight after the neighbors that can't be seen" with scenarios {
  stdout = """
    Object   Size        Caption at   For  Frames
    Cell     8 µm              0.0s  1.6s  1-37
    Hair     80 µm wide        4.5s  2.0s  108-154
    Egg      0.12 mm           7.7s  1.7s  184-223
    Mite     0.3 mm           10.5s  1.7s  253-292
    Rotifer  0.31 mm          13.4s  2.0s  322-368
    Running time: 15.4s, in 368 frames at 24 a second.

    No gaps: no object is more than 10 times the size of the one before it.

    Cell is too small to see beside Hair.
    Egg is only a speck during its own caption, after Hair.
    Mite is only a speck during its own caption, after Hair.

    """
  entries = [
    entry("Cell", "8 um", "M0 0 H10 V10 H0 Z"),
    entry("Hair", "80 um wide", "M0 0 H1 V80 H0 Z"),
    entry("Egg", "0.12 mm", "M0 0 H10 V10 H0 Z"),
    entry("Mite", "0.3 mm", "M0 0 H10 V6 H0 Z"),
    entry("Rotifer", "0.31 mm", "M0 0 H10 V4 H0 Z"),
  ]
  with_tool(() => { expect run_on(entries) == CommandResult { stdout } })
}

fn expect_specks_are_listed(sketches: Sketches) {
  rows = saved_plan(sketches) else return
  for row in rows[1..=sketches.size] {
    name = row.cut_text("  ").0
    is_listed = rows.any(each => each.starts_with("{name} is only a speck during its own caption"))
    (first, last) = frame_range(row)
    for number in first..=last {
      seen = saved_frame(number).object(name) else panic("an object is drawn during its caption")
      pixels = max(seen.box.width(), seen.box.height())

      // The camera drifts back by up to 6% during a caption.
      expect if is_listed { pixels < 16.0 * 1.06 } else { pixels >= 16.0 }
    }
  }
}

type HairLength = Int where 15 <= it <= 165
type Few = List<Sketch> where it.size <= 4

test "each object is 16 pixels long throughout its caption, or the curator is told" (
  hair_length: HairLength,
  others: Few,
) with scenarios {
  set_time_limit(120s)

  // Few exhibits would have a speck by chance. After this hair, the mite is 2 to 23 pixels long.
  mite = Sketch { ..plain_sketch, exponent: -1 }
  hair = Sketch { ..mite, direction: :wide, width: 1, height: hair_length }
  with_tool(() => expect_specks_are_listed([hair, mite] + others))
}

test "an exhibit may begin with a byte-order mark" with scenarios {
  with_tool(() => {
    write_file("marked.json", "\u{feff}{sea}")
    expect run_command("marked.json") == run_command("sea.json")
  })
}

test "it saves a frame for each moment of the running time" with scenarios {
  with_tool(() => {
    expect run_command("sea.json --fps 1 --time 20s --out film").exit_code == 0
    expect read_file("film/frame-000001.svg")?.contains("Krill") == true
    expect read_file("film/frame-000020.svg")?.contains("It eats krill.") == true
    expect read_file("film/frame-000021.svg") is none
    expect read_file("film/play-frames.html")?.contains(`max="20"`) == true
  })
}

test "the saved frames show each object and its caption when the plan says" with scenarios {
  with_tool(() => {
    plan = run_command("sea.json --fps 2 --reading-speed 5 --time 25s --out film").stdout
    for index, name in ["Krill", "Herring", "Whale"] {
      (first, last) = frame_range(plan.lines()[index + 1])
      for number in first..=last {
        frame = saved_frame(number)
        expect frame.headline == name and frame.shows_clearly(name)
        expect frame.marks.any(mark => mark.text == "It eats krill.") == (name == "Whale")
        expect frame.marks.any(mark => mark.text == "Sea")
      }
    }
  })
}

test "the player is given the film's frame rate and length" with scenarios {
  with_tool(() => {
    expect run_command("sea.json --fps 2 --reading-speed 9 --time 17s --out film").exit_code == 0
    var inputs = Map<Text, html.Tag>()
    for token in html.tokens(read_file("film/play-frames.html") else panic("it's saved")) {
      if token is :start(tag) and tag.get("id") is some(id) { inputs[id] = tag }
    }

    expect inputs.get("frame-rate")?.get("value") == "2"
    expect inputs.get("position")?.get("max") == "34"
  })
}

test "a new film replaces the old one's frames, and nothing else" with scenarios {
  with_tool(() => {
    expect run_command("sea.json --fps 1 --time 20s --out film").exit_code == 0
    write_file("film/frame-1.svg", "mine")
    expect run_command("sea.json --fps 1 --time 1s --out film").exit_code == 1
    expect read_file("film/frame-000020.svg") is not none
    expect run_command("sea.json --fps 1 --time 19s --out film").exit_code == 0
    expect read_file("film/frame-000020.svg") is none
    expect read_file("film/frame-1.svg") == "mine"
  })
}

test "an exhibit that's named like the player is planned, but not saved" with scenarios {
  stderr = "krill: film/play-frames.html: saving replaces or removes files of that name, "
    + "so rename the exhibit\n"
  stdout = """
    Object  Size       Caption at   For  Frames
    Krill   6 cm long        0.0s  2.0s  1-47
    Running time: 2.0s, in 47 frames at 24 a second.

    No gaps: no object is more than 10 times the size of the one before it.

    """
  with_tool(() => {
    write_file("film/play-frames.html", file_with([entry("Krill", "6 cm long", rectangle(10, 3))]))
    expect run_command("film/play-frames.html --out film") == CommandResult { exit_code: 2, stderr }
    expect run_command("film/play-frames.html") == CommandResult { stdout }
  })
}

fn files_on_disk() -> Map<Text, List<u8>> { main_host().edit_disk(disk => copy disk.files) }

// Saves a film from an exhibit of this name, in the film's folder and in others.
fn expect_exhibit_survives(name: Str, is_refused: Bool) {
  for path in ["film/{name}", "some/other/{name}", "{name}"] {
    write_file(path, file_with([entry("Krill", "6 cm", "M0 0h4v1z")]))
    written = read_file(path)
    result = run_command("{path} --fps 1 --out film")
    expect read_file(path) == written
    expect result.exit_code == if is_refused { 2 } else { 0 }
    expect result.stderr.contains("rename the exhibit") == is_refused
  }
}

test "an exhibit survives under the name of any file that saving writes" with scenarios {
  with_tool(() => {
    expect run_command("sea.json --fps 1 --out film").exit_code == 0
    saved = files_on_disk().keys().filter(path => path.starts_with("film/"))
    expect saved.size > 1
    for path in saved {
      expect_exhibit_survives(path.trim_prefix("film/"), is_refused: true)
    }
  })
}

type FrameNumber = Int where it >= 1

test "an exhibit survives under the name of any earlier frame" (number: FrameNumber)
    with scenarios {
  with_tool(() => expect_exhibit_survives("frame-{number.zero_pad(6)}.svg", is_refused: true))
}

test "an exhibit whose name is only like a saved file's is accepted" with scenarios {
  name = each("frame-1.svg", "frame-000000.svg", "frame-000001.svg.json", "my-play-frames.html")
  with_tool(() => expect_exhibit_survives(name, is_refused: false))
}

test "the name of the exhibit's folder doesn't matter" with scenarios {
  with_tool(() => {
    write_file("play-frames.html/sea.json", sea)
    expect run_command("play-frames.html/sea.json --fps 1 --out film").exit_code == 0
  })
}

test "a run that's refused changes no file" with scenarios {
  (arguments, exit_code) = each(
    ("sea.json --time 1s", 1),
    ("sea.json --gap 1", 2),
    ("stray.json", 2),
    ("hair.json", 2),
    ("frame-000001.svg", 2),
  )
  hair = [entry("Hair", "80 um wide", "M0 0h1v700z"), entry("Mite", "0.3 mm", "M0 0h2v1z")]
  with_tool(() => {
    write_file("stray.json", file_with([entry("Cod", "1 m", "M0 0h10v4z M30 2h0")]))
    write_file("hair.json", file_with(hair))
    write_file("frame-000001.svg", sea)
    expect run_command("sea.json --fps 1 --out film").exit_code == 0

    before = files_on_disk()
    for out in ["film", "new"] {
      expect run_command("{arguments} --out {out}").exit_code == exit_code
    }

    expect files_on_disk() == before
    expect not main_host().edit_disk(disk => disk.is_folder("new"))
  })
}

test "a folder that can't be made is reported" with scenarios {
  with_tool(() => {
    expect run_command("sea.json --out sea.json").exit_code == 3
    expect read_file("sea.json") == sea
  })
}

test "two runs into one folder act as if one ran after the other" with scenarios {
  set_time_limit(120s)
  with_tool(() => {
    check_concurrent("sea.json --fps 1 --out film", "sea.json --fps 1 --time 15s --out film")
  })
}

test "a comparison with an object of the same size is refused" with scenarios {
  entries = [
    entry("Cod", "70 cm", rectangle(10, 3)),
    entry("Salmon", "0.7 m", rectangle(10, 3), compare: [versus("Cod")]),
  ]
  stderr = "krill: e.json: Salmon: \"with\" names Cod, which is not smaller\n"
  with_tool(() => {
    expect run_on(entries) == CommandResult { exit_code: 2, stderr }
  })
}

test "a mistake in a comparison is refused, and nothing is saved" with scenarios {
  // Each row has a part of the exhibit's file, what's typed in its place, and the complaint.
  (right, wrong, problem) = each(
    ("Big.", "It would be \{size}.", "Whale: a comparison needs \"as\" to fill in the braces"),
    (`"with": "Orca"`, `"with": "Orc"`, `Whale: there's no object named "Orc"`),
    (`"text": "Big."`, `"as": "Ship"`, `Whale: "as" names Ship, which comes later`),
    (`"text"`, `"txet"`, "txet isn't allowed here"),
    (`"with"`, `"as"`, "objects[1].compare[0]"),
  )
  entries = [
    entry("Orca", "8 m long", rectangle(10, 5)),
    entry("Whale", "30 m long", rectangle(30, 6), compare: [versus("Orca", text: "Big.")]),
    entry("Ship", "90 m long", rectangle(30, 6)),
  ]
  with_tool(() => {
    write_file("e.json", file_with(entries).replace(right, wrong))
    result = run_command("e.json --out film")
    expect result.exit_code == 2 and result.stdout == "" and result.stderr.contains(problem)
    expect read_file("film/frame-000001.svg") is none
  })
}

const orca_and_whale: List<Entry> = [
  entry("Orca", "8 m long", rectangle(10, 5)),
  entry("Whale", "30 m long", rectangle(30, 6), caption: "The largest animal.", compare: [
    versus("Orca"),
  ]),
]

test "a running time with no room to read a comparison is refused" with scenarios {
  stderr = "krill: the running time is too short: this exhibit needs 10.2s\n"
  with_tool(() => {
    expect run_on(orca_and_whale, "--fps 10 --time 10.1s --out film")
      == CommandResult { exit_code: 1, stderr }
    expect read_file("film/frame-000001.svg") is none
    expect run_on(orca_and_whale, "--fps 10 --time 10.2s").exit_code == 0
  })
}

test "comparisons are listed after the gaps, with their frames" with scenarios {
  set_time_limit(120s)
  compare = [
    versus("Orca"),
    versus("antarctic  KRILL", text: "It takes \{times} krill to match it."),
    versus("Antarctic krill", "Diver"),
  ]
  entries = [
    entry(
      "Blue whale",
      "30 m long",
      rectangle(30, 6),
      caption: "It eats \{krill}.",
      compare: compare,
    ),
    entry("Antarctic krill", "6 cm long", rectangle(10, 3)),
    entry("Herring", "30 cm long", rectangle(10, 3)),
    entry("Diver", "2.2 m long", rectangle(10, 4)),
    entry("Orca", "8 m long", rectangle(10, 5), compare: [versus("Diver", text: " ")]),
  ]
  stdout = """
    Object           Size        Caption at    For  Frames
    Antarctic krill  6 cm long         0.0s   2.7s  1-63
    Herring          30 cm long        4.8s   2.2s  115-166
    Diver            2.2 m long        9.1s   2.0s  218-265
    Orca             8 m long         13.1s   5.2s  314-436
    Blue whale       30 m long        20.1s  15.7s  483-857
    Running time: 35.8s, in 857 frames at 24 a second.

    No gaps: no object is more than 10 times the size of the one before it.

    Comparisons:
    Orca, frames 358-436, copies drawn: About 3.6 times the size of Diver.
    Blue whale, frames 563-639, copies drawn: About 3.8 times the size of Orca.
    Blue whale, frames 640-713, copies too small: It takes 500 krill to match it.
    Blue whale, frames 714-857, copies too small: If Antarctic krill were the size of Diver, this would be about 1.1 km long.

    """
  with_tool(() => {
    expect run_on(entries, "--out film") == CommandResult { stdout }
  })
}

test "comparisons across many powers of ten are listed before the warnings" with scenarios {
  text = `That is {times} copepods. With each as small as a cell, it would be {size}.`
  compare = [
    versus("Cell"),
    versus("Proton"),
    versus("Cell", "Copepod"),
    versus("Copepod", "Cell", text),
  ]
  entries = [
    entry("Proton", "1.7 fm across", rectangle(10, 10)),
    entry("Cell", "0.7 um across", rectangle(10, 10)),
    entry("Copepod", "3 mm long", rectangle(10, 8)),
    entry("Trench", "10.9 km deep", rectangle(40, 10), compare: compare),
  ]
  stdout = """
    Object   Size           Caption at    For  Frames
    Proton   1.7 fm across        0.0s   2.3s  1-55
    Cell     0.7 µm across        6.5s   2.2s  156-207
    Copepod  3 mm long           11.8s   2.1s  282-331
    Trench   10.9 km deep        17.7s  21.9s  424-948
    Running time: 39.5s, in 948 frames at 24 a second.

    No gaps: no object is more than 1×10⁹ times the size of the one before it.

    Comparisons:
    Trench, frames 477-571, copies too small: About 16,000,000,000 times the size of Cell.
    Trench, frames 572-659, copies too small: About 6.4×10¹⁸ times the size of Proton.
    Trench, frames 660-794, copies too small: If Cell were the size of Copepod, this would be about 47,000 km deep.
    Trench, frames 795-948, copies too small: That is 3,600,000 copepods. With each as small as a cell, it would be 2.5 m deep.

    Proton is too small to see beside Cell.
    Cell is too small to see beside Copepod.
    Copepod is too small to see beside Trench.

    """
  with_tool(() => {
    expect run_on(entries, "--gap 1e9") == CommandResult { stdout }
  })
}

test "comparisons between close sizes are rounded exactly" with scenarios {
  entries = [
    entry("Sardine", "20 cm", rectangle(10, 2)),
    entry("Sprat", "20.03 cm", rectangle(10, 2), compare: [versus("Sardine")]),
    entry("Herring", "29 cm", rectangle(10, 2), compare: [
      versus("Sardine"),
      versus("Sardine", "Herring"),
    ]),
    entry("Tuna", "1.992 m", rectangle(10, 3), compare: [
      versus("Sardine"),
      versus("Sardine", "Sardine"),
    ]),
  ]
  stdout = """
    Object   Size      Caption at    For  Frames
    Sardine  20 cm           0.0s   1.9s  1-44
    Sprat    20.03 cm        3.6s   5.5s  87-216
    Herring  29 cm          10.5s  10.5s  253-503
    Tuna     1.992 m        23.0s  10.2s  553-796
    Running time: 33.2s, in 796 frames at 24 a second.

    No gaps: no object is more than 10 times the size of the one before it.

    Comparisons:
    Sprat, frames 132-216, copies drawn: About 1.002 times the size of Sardine.
    Herring, frames 297-378, copies drawn: About 1.5 times the size of Sardine.
    Herring, frames 379-503, copies drawn: If Sardine were the size of Herring, this would be about 42 cm.
    Tuna, frames 595-674, copies drawn: About 10 times the size of Sardine.
    Tuna, frames 675-796, copies drawn: If Sardine were the size of Sardine, this would be about 2 m.

    """
  with_tool(() => { expect run_on(entries) == CommandResult { stdout } })
}

test "the plan says which rows have no room" with scenarios {
  entries = [
    entry("Ball", "4 m across", rectangle(10, 10)),
    entry("Raft", "5 m tall", rectangle(220, 10)),
    entry("Kelp", "45 m long", rectangle(45, 1), compare: [versus("Ball")]),
    entry("Dome", "80 m across", rectangle(10, 10)),
    entry("Rope", "100 m long", rectangle(100, 1), compare: [versus("Raft"), versus("Kelp")]),
    entry("Reef", "110 m tall", rectangle(60, 10)),
    entry("Mast", "300 m tall", rectangle(1, 30), compare: [versus("Reef"), versus("Rope")]),
  ]
  stdout = """
    Object  Size         Caption at   For  Frames
    Ball    4 m across         0.0s  2.0s  1-47
    Raft    5 m tall           4.2s  1.9s  101-144
    Kelp    45 m long          7.6s  5.1s  182-302
    Dome    80 m across       14.2s  2.0s  341-388
    Rope    100 m long        17.4s  8.4s  418-617
    Reef    110 m tall        27.7s  2.0s  664-710
    Mast    300 m tall        31.0s  8.3s  744-941
    Running time: 39.3s, in 941 frames at 24 a second.

    No gaps: no object is more than 10 times the size of the one before it.

    Comparisons:
    Kelp, frames 227-302, copies drawn: About 11 times the size of Ball.
    Rope, frames 465-540, no room for copies: About 20 times the size of Raft.
    Rope, frames 541-617, copies drawn: About 2.2 times the size of Kelp.
    Mast, frames 791-867, no room for copies: About 2.7 times the size of Reef.
    Mast, frames 868-941, copies too small: About 3 times the size of Rope.

    """
  with_tool(() => { expect run_on(entries) == CommandResult { stdout } })
}

test "a comparison is stretched as a caption is" with scenarios {
  stdout = """
    Object  Size       Caption at    For  Frames
    Orca    8 m long         0.0s   3.6s  1-36
    Whale   30 m long        5.6s  12.8s  57-184
    Running time: 18.4s, in 184 frames at 10 a second.

    No gaps: no object is more than 10 times the size of the one before it.

    Comparisons:
    Whale, frames 121-184, copies drawn: About 3.8 times the size of Orca.

    """
  with_tool(() => {
    expect run_on(orca_and_whale, "--fps 10 --time 18.4s") == CommandResult { stdout }
  })
}

test "a name in a comparison keeps its own direction on screen, and is plain in the plan"
    with scenarios {
  entries = [
    entry("דג!", "1 m", rectangle(4, 1)),
    entry("Orca", "8 m", rectangle(4, 1), compare: [versus("דג!"), versus("דג!", "דג!")]),
  ]
  with_tool(() => {
    expect run_on(entries, "--fps 1 --out film").stdout.ends_with("""
      Orca, frames 8-10, copies drawn: About 8 times the size of דג!.
      Orca, frames 11-15, copies drawn: If דג! were the size of דג!, this would be about 8 m.

      """)
    name = "\u{2068}דג!\u{2069}"
    expect saved_frame(8).marks.any(mark => mark.text == "About 8 times the size of {name}.")
    expect saved_frame(12).marks
      .any(mark => mark.text.starts_with("If {name} were the size of {name},"))
  })
}

const ocean: [u8] = embed "../examples/ocean.json"

test "the ocean example has two gaps, and then its comparisons" with scenarios {
  with_tool(() => {
    write_file("ocean.json", ocean)
    plan = run_command("ocean.json --time 3m").stdout
    (gaps, some(comparisons)) = plan.cut_text("\nComparisons:\n") else panic("it has some")
    expect gaps.ends_with("""
      Copepod       Antarctic krill  ×20   1.3 cm
      Burj Khalifa  Mount Everest    ×11   2.7 km

      """)
    expect comparisons.lines().filter_map(line => line.cut_text(", copies ").1) == [
      "too small: You are about 3,100,000 times as long as the first cell you saw.",
      "drawn: About 3.6 times the size of Diver.",
      "drawn: It is as long as 14 divers.",
      "too small: It would take 500 krill, end to end, to match its length.",
      "drawn: About 9 blue whales long.",
      "drawn: As tall as 3.1 Titanics.",
      "drawn: About 13 times the size of Burj Khalifa.",
      "too small: If Prochlorococcus were the size of Copepod, this would be about 47,000 km deep.",
    ]
  })
}

const diver = entry("Diver", "2.2 m long", rectangle(10, 4))
const orca = entry("Orca", "8 m long", rectangle(10, 5), caption: "The largest dolphin.")

const whale =
  entry("Whale", "30 m long", rectangle(30, 6), caption: "It feeds almost entirely on krill.")

const compared_whale = Entry {
  ..whale,
  compare: [versus("Orca"), versus("Diver", text: "As long as \{times} divers.")],
}

fn held(swimmer: Entry, time: Str) -> Entry { Entry { ..swimmer, hold: time } }

test "a hold that isn't a time is refused, and nothing is saved" with scenarios {
  (time, options) = (each("a while", "12"), each("", "--out film"))
  stderr = `krill: e.json: Orca: "hold" has to be a length of time, such as "7.5s" or "1m30s"`
  with_tool(() => {
    expect run_on([whale, diver, held(orca, time)], options)
      == CommandResult { exit_code: 2, stderr: "{stderr}\n" }
    expect read_file("film/frame-000001.svg") is none
  })
}

test "a hold can be written in just the ways that a running time can" with scenarios {
  time = each("0", "12", "+5s", "-5s", "5S", ".5m", "1e1s", "30s1m", "1:30", "PT5M", "2d", "1ns")
  with_tool(() => {
    is_refused = run_command("sea.json --time={time}").exit_code == 2
    expect run_on([whale, held(diver, time), orca]).exit_code == if is_refused { 2 } else { 0 }
  })
}

test "a held object is up for its hold" with scenarios {
  set_time_limit(120s)
  stdout = """
    Object  Size        Caption at    For  Frames
    Diver   2.2 m long        0.0s   2.0s  1-48
    Orca    8 m long          4.0s  12.0s  97-384
    Whale   30 m long        18.0s   4.3s  431-531
    Running time: 22.2s, in 531 frames at 24 a second.

    No gaps: no object is more than 10 times the size of the one before it.

    """
  with_tool(() => {
    expect run_on([whale, diver, held(orca, "12s")], "--out film") == CommandResult { stdout }
    expect saved_frame(97).headline == "Orca" and saved_frame(384).headline == "Orca"
    expect saved_frame(531).headline == "Whale" and read_file("film/frame-000532.svg") is none
  })
}

test "spare time goes only to the objects without a hold" with scenarios {
  stdout = """
    Object  Size        Caption at    For  Frames
    Diver   2.2 m long        0.0s   7.8s  1-186
    Orca    8 m long          9.8s  12.0s  235-522
    Whale   30 m long        23.7s  16.4s  569-960
    Running time: 40.0s, in 960 frames at 24 a second.

    No gaps: no object is more than 10 times the size of the one before it.

    """
  with_tool(() => {
    expect run_on([whale, diver, held(orca, "12s")], "--time 40s") == CommandResult { stdout }
  })
}

test "holds count toward the time that a refusal says is needed" with scenarios {
  stderr = "krill: the running time is too short: this exhibit needs 22.2s\n"
  with_tool(() => {
    expect run_on([whale, diver, held(orca, "12s")], "--time 20s")
      == CommandResult { exit_code: 1, stderr }
  })
}

test "a hold is rounded up to a frame and shared among its pages, in the saved frames too"
    with scenarios {
  set_time_limit(120s)
  stdout = """
    Object  Size        Caption at    For  Frames
    Diver   2.2 m long        0.0s   2.0s  1-20
    Orca    8 m long          4.0s   3.2s  41-72
    Whale   30 m long         9.2s  20.3s  93-295
    Running time: 29.5s, in 295 frames at 10 a second.

    No gaps: no object is more than 10 times the size of the one before it.

    Comparisons:
    Whale, frames 180-245, copies drawn: About 3.8 times the size of Orca.
    Whale, frames 246-295, copies drawn: As long as 14 divers.

    """
  entries = [held(compared_whale, "20.21s"), diver, orca]
  with_tool(() => {
    expect run_on(entries, "--fps 10 --out film") == CommandResult { stdout }
    for (first, last, words) in [
      (93, 179, "It feeds almost entirely on krill."),
      (180, 245, "About 3.8 times the size of Orca."),
      (246, 295, "As long as 14 divers."),
    ] {
      for number in first..=last {
        frame = saved_frame(number)
        expect frame.headline == "Whale" and frame.shows_clearly("Whale")
        expect frame.marks.any(mark => mark.text == words)
      }
    }

    expect read_file("film/frame-000296.svg") is none
  })
}

test "one object without a hold takes all of the spare time" with scenarios {
  stdout = """
    Object  Size        Caption at    For  Frames
    Diver   2.2 m long        0.0s  90.0s  1-2160
    Orca    8 m long         92.0s  11.1s  2209-2474
    Whale   30 m long       105.0s  15.0s  2521-2880
    Running time: 120.0s, in 2,880 frames at 24 a second.

    No gaps: no object is more than 10 times the size of the one before it.

    Comparisons:
    Whale, frames 2667-2784, copies drawn: About 3.8 times the size of Orca.
    Whale, frames 2785-2880, copies drawn: As long as 14 divers.

    """
  entries = [held(compared_whale, "15s"), held(diver, "1m30s"), orca]
  with_tool(() => {
    expect run_on(entries, "--reading-speed 30 --time 2m") == CommandResult { stdout }
  })
}

test "if every object is held, the last takes the spare time" with scenarios {
  stdout = """
    Object  Size        Caption at    For  Frames
    Diver   2.2 m long        0.0s   7.5s  1-180
    Orca    8 m long          9.5s  12.0s  229-516
    Whale   30 m long        23.5s  21.6s  563-1080
    Running time: 45.0s, in 1,080 frames at 24 a second.

    No gaps: no object is more than 10 times the size of the one before it.

    """
  entries = [held(whale, "10s"), held(diver, "7.5s"), held(orca, "12s")]
  with_tool(() => {
    expect run_on(entries, "--time 45s") == CommandResult { stdout }
  })
}

fn raised_to(time: Str) -> Text {
  "krill: Orca: its \"hold\" is too short to read its caption, and was raised to {time}\n"
}

test "the curator is told of a hold that's too short to read, and the caption isn't cut"
    with scenarios {
  plan = """
    Object  Size      Caption at   For  Frames
    Orca    8 m long        0.0s  1.9s  1-44
    Running time: 1.9s, in 44 frames at 24 a second.

    No gaps: no object is more than 10 times the size of the one before it.

    """
  with_tool(() => {
    alone = entry("Orca", "8 m long", rectangle(4, 1), hold: "1s")
    expect run_on([alone]) == CommandResult { stdout: plan, stderr: raised_to("1.9s") }

    // Among others, and in a stretched film too, the plan is that of a hold that's just enough.
    for options in ["--fps 10", "--fps 10 --time 1m"] {
      enough = run_on([whale, diver, held(orca, "3.11s")], options)
      expect enough.stdout.contains(" 3.2s  ") and enough.stderr == ""
      for time in ["0s", "2s", "3.1s"] {
        expect run_on([whale, diver, held(orca, time)], options)
          == CommandResult { stdout: enough.stdout, stderr: raised_to("3.2s") }
      }
    }
  })
}

test "whether a hold is long enough depends on its comparisons and the reading speed"
    with scenarios {
  with_tool(() => {
    plain = [held(whale, "5s"), diver, orca]
    expect run_on(plain).stderr == ""
    expect run_on(plain, "--reading-speed 6").stderr.ends_with("was raised to 9.0s\n")
    expect run_on([held(compared_whale, "5s"), diver, orca], "--fps 10").stderr
      .ends_with("was raised to 9.8s\n")
  })
}

test "holds are timed exactly up to the longest running time, and refused beyond it"
    with scenarios {
  options = each("", "--fps 1000", "--fps 1000 --time 1152921504606s")
  with_tool(() => {
    longest = [entry("Cod", "1 m", rectangle(4, 1), hold: "1152921504606s")]
    expect run_on(longest, options).stdout.contains("Running time: 1152921504606.0s")

    stderr = "krill: e.json: Orca: by here, the \"hold\" times make the film too long. "
      + "It can run for about 36,000 years\n"
    expect run_on([whale, held(diver, "20000y"), held(orca, "20000y")], "{options} --out film")
      == CommandResult { exit_code: 2, stderr }
    expect read_file("film/frame-000001.svg") is none
  })
}

fn caption_in(number: Int) -> List<Text> {
  saved_frame(number).caption_lines().map(line => copy line.text)
}

test "a number in Japanese text goes whole to the next page" with scenarios {
  set_time_limit(120s)
  before = "シロナガスクジラは地球の歴史上もっとも大きな動物で、夏のあいだは南極の海でオキアミを食べて暮らしています。"
    + "その体の長さと同じになるまでオキアミを一列に並べると、約"
  compare = [versus("Krill", text: "{before}\{times}匹になります。")]
  entries = [
    entry("Krill", "6 cm", rectangle(4, 1)),
    entry("Whale", "30 m", rectangle(4, 1), compare: compare),
  ]
  stdout = """
    Object  Size  Caption at    For  Frames
    Krill   6 cm        0.0s   1.7s  1-39
    Whale   30 m        4.5s  15.7s  109-484
    Running time: 20.2s, in 484 frames at 24 a second.

    1 gap, where an object is more than 10 times the size of the one before it:
    After  Before  Jump  Add objects of about
    Krill  Whale   ×500  48 cm, 3.8 m

    Comparisons:
    Whale, frames 148-484, copies too small: {before}500匹になります。

    Krill is too small to see beside Whale.

    """
  with_tool(() => {
    result = run_on(entries, "--out film")
    expect caption_in(148).join("") == before
    expect caption_in(484) == ["500匹になります。"]
    expect result == CommandResult { stdout }
  })
}

test "a number with no-break spaces goes whole to the next page" with scenarios {
  before =
    "La baleine bleue est le plus grand animal connu. Elle passe l'été dans les eaux froides "
      + "de l'Antarctique, où elle filtre l'eau de mer avec ses fanons et avale chaque jour environ"
  after = "40\u{a0}000\u{a0}000 de crevettes."
  entries = [entry("Baleine", "30 m", rectangle(4, 1), caption: "{before} {after}")]
  stdout = """
    Object   Size  Caption at    For  Frames
    Baleine  30 m        0.0s  16.2s  1-162
    Running time: 16.2s, in 162 frames at 10 a second.

    No gaps: no object is more than 10 times the size of the one before it.

    """
  with_tool(() => {
    result = run_on(entries, "--fps 10 --out film")
    expect caption_in(162) == [after]
    expect caption_in(1).join(" ") == before
    expect result == CommandResult { stdout }
  })
}

test "no-break spaces reach the plan and the frames, and match plain ones in a name"
    with scenarios {
  name = "Diver\u{a0}No.\u{a0}1"
  (hebrew, french) = ("הוא שוקל 150\u{a0}000 קילוגרם.", "Elle pèse 150\u{202f}000\u{a0}kg.")
  compare = [hebrew, french].map(text => versus("diver no. 1", text: text))
  entries = [
    entry(name, "4 m", rectangle(4, 1)),
    entry("Whale", "30 m", rectangle(4, 1), compare: compare),
  ]
  stdout = """
    Object       Size  Caption at   For  Frames
    {name}  4 m         0.0s  2.0s  1-47
    Whale        30 m        4.2s  6.8s  101-261
    Running time: 10.9s, in 261 frames at 24 a second.

    No gaps: no object is more than 10 times the size of the one before it.

    Comparisons:
    Whale, frames 140-203, copies drawn: {hebrew}
    Whale, frames 204-261, copies drawn: {french}

    """
  with_tool(() => {
    result = run_on(entries, "--out film")
    expect caption_in(140) == ["\u{2067}{hebrew}\u{2069}"]
    expect caption_in(204) == [french]
    expect saved_frame(1).headline == name
    expect saved_frame(261).marks.any(mark => mark.text == "{name}, 4 m")
    expect result == CommandResult { stdout }
  })
}

test "an arc that ends where a relative step left it doesn't shrink its object" with scenarios {
  stdout = """
    Object  Size      Caption at   For  Frames
    Diver   2 m long        0.0s  1.9s  1-45
    Orca    8 m long        4.0s  1.9s  96-139
    Running time: 5.8s, in 139 frames at 24 a second.

    No gaps: no object is more than 10 times the size of the one before it.

    """
  entries = [
    entry("Diver", "2 m long", "M0 0h4v1h-4z"),
    entry("Orca", "8 m long", "M0 0H10V4H0Z M0.1 2 h0.2 A20 20 0 1 0 0.3 2"),
  ]
  with_tool(() => {
    result = run_on(entries, "--out film")
    [smaller, larger] = saved_frame(139).objects else panic("both are in view")
    expect (larger.marks[0].bounds().width() / smaller.box.width()).is_near(4.0, 1e-6)
    expect (larger.box.height() / smaller.box.width()).is_near(1.6, 1e-6)
    expect result == CommandResult { stdout }
  })
}

test "an arc that ends just beside its start is nearly a whole circle" with scenarios {
  stdout = """
    Object  Size      Caption at   For  Frames
    Diver   2 m long        0.0s  1.9s  1-45
    Orca    8 m long        4.2s  1.9s  100-143
    Running time: 6.0s, in 143 frames at 24 a second.

    No gaps: no object is more than 10 times the size of the one before it.

    """
  entries = [
    entry("Diver", "2 m long", "M0 0h4v1h-4z"),
    entry("Orca", "8 m long", "M0 0H10V4H0Z M0.1 2 h0.2 A20 20 0 1 0 0.3001 2"),
  ]
  with_tool(() => { expect run_on(entries) == CommandResult { stdout } })
}

test "a row that's too thin to see is left out, and the plan says so" with scenarios {
  set_time_limit(120s)
  compare = [versus("Sardine"), versus("Eel"), versus("Cod")]
  entries = [
    entry("Sardine", "20 cm long", "M0 10 Q30 -10 70 10 L85 0 V20 L70 10 Q30 30 0 10 Z"),
    entry("Eel", "1 m long", rectangle(100, 16)),
    entry("Cod", "1.1 m long", rectangle(100, 16)),
    entry("Barge", "80 m long", rectangle(80, 10), compare: compare),
  ]
  stdout = """
    Object   Size        Caption at    For  Frames
    Sardine  20 cm long        0.0s   2.2s  1-52
    Eel      1 m long          4.3s   1.8s  104-145
    Cod      1.1 m long        7.8s   1.9s  186-230
    Barge    80 m long        12.1s  11.6s  290-566
    Running time: 23.6s, in 566 frames at 24 a second.

    1 gap, where an object is more than 10 times the size of the one before it:
    After  Before  Jump  Add objects of about
    Cod    Barge   ×73   9.4 m

    Comparisons:
    Barge, frames 337-418, copies too small: About 400 times the size of Sardine.
    Barge, frames 419-492, copies too small: About 80 times the size of Eel.
    Barge, frames 493-566, copies drawn: About 73 times the size of Cod.

    """
  with_tool(() => {
    expect run_on(entries, "--out film") == CommandResult { stdout }
    expect [337, 418, 419, 492, 493, 566].map(number => saved_frame(number).copies().size)
      == [0, 0, 0, 0, 73, 73]
  })
}

test "a neighbor of just over 2 pixels keeps its true size, and isn't called too small"
    with scenarios {
  stdout = """
    Object  Size        Caption at   For  Frames
    Worm    1 mm long         0.0s  1.9s  1-45
    Fish    45 cm long        4.8s  2.0s  115-161
    Running time: 6.8s, in 161 frames at 24 a second.

    1 gap, where an object is more than 10 times the size of the one before it:
    After  Before  Jump  Add objects of about
    Worm   Fish    ×450  7.7 mm, 5.9 cm

    """
  entries = [
    entry("Worm", "1 mm long", "M0 5q5-10 10 0t10 0t10 0t10 0"),
    entry("Fish", "45 cm long", "M0 10 Q30 -10 70 10 L85 0 V20 L70 10 Q30 30 0 10 Z"),
  ]
  with_tool(() => {
    expect run_on(entries, "--out film") == CommandResult { stdout }
    [worm, fish] = saved_frame(161).objects else panic("both are in view")
    expect (fish.box.width() / worm.box.width()).is_near(450.0, 1e-3)
  })
}

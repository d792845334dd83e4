// Objects and neighbors that are too small to see, and specks.
import server/scenarios { CommandResult, read_file, run_command, write_file }
import ../main { frame_range, run_on, saved_frame, with_tool }
import ../samples { Sketch, Sketches, entry, file_of, plain_sketch }

test "an object that would be too small to see during its caption is refused, and nothing is saved"
    with scenarios {
  (hair, mite) = each(("M0 0h1v5000h-1z", "M0 0h2v1z"), ("M0 0 H1 V700 H0 Z", "M0 0 H10 V6 H0 Z"))
  options = each("", "--out film", "--out film --time 20s")
  entries = [entry("Hair", "80 um wide", hair), entry("Mite", "0.3 mm", mite)]
  stderr = "krill: e.json: Mite: it would be too small to see after Hair. "
    + "Crop that outline, or give the size of its longest side\n"
  with_tool(() => {
    expect run_on(entries, options) == CommandResult { exit_code: 2, stderr }
    expect read_file("film/frame-000001.svg") is none
  })
}

test "a neighbor that can't be seen is listed, even if the sizes are close" with scenarios {
  entries = [entry("Krill", "6 cm", "M0 0h4v1z"), entry("Kelp", "30 cm wide", "M0 0h1v150h-1z")]
  with_tool(() => {
    expect run_on(entries).stdout.ends_with("""
      No gaps: no object is more than 10 times the size of the one before it.

      Krill is too small to see beside Kelp.

      """)
  })
}

test "a neighbor of just over 2 pixels keeps its true size, and isn't called too small"
    with scenarios {
  stdout = """
    Object  Size        Caption at   For  Frames
    Worm    1 mm long         0.0s  1.9s  1-45
    Fish    45 cm long        4.8s  2.0s  115-161
    Running time: 6.8s, in 161 frames at 24 a second.

    1 gap, where an object is more than 10 times the size of the one before it:
    After  Before  Jump  Add objects of about
    Worm   Fish    ×450  7.7 mm, 5.9 cm

    """
  entries = [
    entry("Worm", "1 mm long", "M0 5q5-10 10 0t10 0t10 0t10 0"),
    entry("Fish", "45 cm long", "M0 10 Q30 -10 70 10 L85 0 V20 L70 10 Q30 30 0 10 Z"),
  ]
  with_tool(() => {
    expect run_on(entries, "--out film") == CommandResult { stdout }
    [worm, fish] = saved_frame(161).objects else panic("both are in view")
    expect (fish.box.width() / worm.box.width()).is_near(450.0, 1e-3)
  })
}

// Saves a film, and returns the lines of its plan. Returns none if an object is too small for that.
fn saved_plan(sketches: Sketches) -> List<Text>? {
  write_file("things.json", file_of(sketches))
  result = run_command("things.json --fps 1 --reading-speed 1000 --out film")
  if result.exit_code == 2 and result.stderr.contains("it would be too small to see") {
    return none
  }

  expect result.exit_code == 0
  result.stdout.lines().map(line => copy line)
}

test "each object is seen beside its neighbor, or the curator is told" (sketches: Sketches)
    with scenarios {
  set_time_limit(120s)
  with_tool(() => {
    rows = saved_plan(sketches) else return
    for at in 2..=sketches.size {
      (neighbor, name) = (rows[at - 1].cut_text("  ").0, rows[at].cut_text("  ").0)
      seen = saved_frame(frame_range(rows[at]).1).object(neighbor)
      pixels = seen.map(each => max(each.box.width(), each.box.height())) else 0.0

      // The camera drifts back by a few percent more after a caption's last frame.
      is_listed = rows.has("{neighbor} is too small to see beside {name}.")
      expect if is_listed { pixels < 2.1 } else { pixels >= 2.0 }
    }
  })
}

test "an object that's a speck during its own caption is listed" with scenarios {
  stdout = """
    Object     Size          Caption at   For  Frames
    Trench     10.9 km deep        0.0s  2.3s  1-53
    Manhattan  21 km long          3.6s  2.3s  87-141
    Running time: 5.9s, in 141 frames at 24 a second.

    No gaps: no object is more than 10 times the size of the one before it.

    Manhattan is only a speck during its own caption, after Trench.

    """
  entries = [
    entry("Trench", "10.9 km deep", "M0 0 L1275 10.9 L2550 0 Z"),
    entry("Manhattan", "21 km long", "M0 0 H21 V3 H0 Z"),
  ]
  with_tool(() => { expect run_on(entries) == CommandResult { stdout } })
}

test "specks are listed last, straight after the neighbors that can't be seen" with scenarios {
  stdout = """
    Object   Size        Caption at   For  Frames
    Cell     8 µm              0.0s  1.6s  1-37
    Hair     80 µm wide        4.5s  2.0s  108-154
    Egg      0.12 mm           7.7s  1.7s  184-223
    Mite     0.3 mm           10.5s  1.7s  253-292
    Rotifer  0.31 mm          13.4s  2.0s  322-368
    Running time: 15.4s, in 368 frames at 24 a second.

    No gaps: no object is more than 10 times the size of the one before it.

    Cell is too small to see beside Hair.
    Egg is only a speck during its own caption, after Hair.
    Mite is only a speck during its own caption, after Hair.

    """
  entries = [
    entry("Cell", "8 um", "M0 0 H10 V10 H0 Z"),
    entry("Hair", "80 um wide", "M0 0 H1 V80 H0 Z"),
    entry("Egg", "0.12 mm", "M0 0 H10 V10 H0 Z"),
    entry("Mite", "0.3 mm", "M0 0 H10 V6 H0 Z"),
    entry("Rotifer", "0.31 mm", "M0 0 H10 V4 H0 Z"),
  ]
  with_tool(() => { expect run_on(entries) == CommandResult { stdout } })
}

fn expect_specks_are_listed(sketches: Sketches) {
  rows = saved_plan(sketches) else return
  for row in rows[1..=sketches.size] {
    name = row.cut_text("  ").0
    is_listed = rows.any(each => each.starts_with("{name} is only a speck during its own caption"))
    (first, last) = frame_range(row)
    for number in first..=last {
      seen = saved_frame(number).object(name) else panic("an object is drawn during its caption")
      pixels = max(seen.box.width(), seen.box.height())

      // The camera drifts back by up to 6% during a caption.
      expect if is_listed { pixels < 16.0 * 1.06 } else { pixels >= 16.0 }
    }
  }
}

type HairLength = Int where 15 <= it <= 165
type Few = List<Sketch> where it.size <= 4

test "each object is 16 pixels long throughout its caption, or the curator is told" (
  hair_length: HairLength,
  others: Few,
) with scenarios {
  set_time_limit(120s)

  // Few exhibits would have a speck by chance. After this hair, the mite is 2 to 23 pixels long.
  mite = Sketch { ..plain_sketch, exponent: -1 }
  hair = Sketch { ..mite, direction: :wide, width: 1, height: hair_length }
  with_tool(() => expect_specks_are_listed([hair, mite] + others))
}

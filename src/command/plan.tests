// Reading an exhibit, and the order, times and gaps in its plan.
import server/scenarios { CommandResult, run_command, write_file }
import ../main { frame_range, run_on, sea, with_tool }
import ../samples { entry, rectangle }

test "it prints the plan" with scenarios {
  stdout = """
    Object   Size       Caption at   For  Frames
    Krill    6 cm             0.0s  1.7s  1-39
    Herring  0.3 m            3.8s  1.9s  91-134
    Whale    30 m long        8.2s  2.9s  197-265
    Running time: 11.1s, in 265 frames at 24 a second.

    1 gap, where an object is more than 10 times the size of the one before it:
    After    Before  Jump  Add objects of about
    Herring  Whale   ×100  3 m

    """
  with_tool(() => { expect run_command("sea.json") == CommandResult { stdout } })
}

test "objects of the same size keep the curator's order, whatever their units" with scenarios {
  entries = [
    entry("Diver", "2 m tall", rectangle(3, 10)),
    entry("Tuna", "0.7 m long", rectangle(10, 4)),
    entry("Cod", "70 cm long", rectangle(10, 3)),
    entry("Ray", "700 mm wide", rectangle(10, 8)),
    entry("Herring", "300000 um long", rectangle(10, 2)),
  ]
  stdout = """
    Object   Size             Caption at   For  Frames
    Herring  300,000 µm long        0.0s  2.5s  1-60
    Tuna     0.7 m long             4.5s  2.0s  108-154
    Cod      70 cm long             8.0s  1.9s  193-237
    Ray      700 mm wide           11.3s  2.0s  272-318
    Diver    2 m tall              15.3s  1.9s  366-410
    Running time: 17.1s, in 410 frames at 24 a second.

    No gaps: no object is more than 10 times the size of the one before it.

    """
  with_tool(() => { expect run_on(entries) == CommandResult { stdout } })
}

test "a running time is met, or refused as too short" with scenarios {
  with_tool(() => {
    expect run_command("sea.json --time 1m --fps 30").stdout
      .contains("Running time: 60.0s, in 1,800 frames at 30 a second.")
    stderr = "krill: the running time is too short: this exhibit needs 11.1s\n"
    expect run_command("sea.json --time 11s") == CommandResult { exit_code: 1, stderr }
    expect run_command("sea.json --time 11.1s").exit_code == 0
    expect run_command("sea.json --time 11s --reading-speed 20").exit_code == 0
    expect run_command("sea.json --fps 0").exit_code == 2
  })
}

test "captions are timed for the frame rate and reading speed that were asked for" with scenarios {
  (fps, speed) = (each(1, 7, 1000), each(1, 4, 14, 16, 1000))
  with_tool(() => {
    rows = run_command("sea.json --fps {fps} --reading-speed {speed}").stdout
    for index, text in ["Krill6 cm", "Herring0.3 m", "Whale30 m longIt eats krill."] {
      (first, last) = frame_range(rows.lines()[index + 1])
      expect last - first + 1 == fps + (fps * text.size).ceil_div(speed)
    }
  })
}

test "a running time that suits most readers is refused for slow ones" with scenarios {
  with_tool(() => {
    expect run_command("sea.json --time 15s").exit_code == 0

    // It takes 3 seconds to find the captions, 16.3 to read their 49 characters, and 4.7 to move.
    stderr = "krill: the running time is too short: this exhibit needs 24.1s\n"
    expect run_command("sea.json --time 15s --reading-speed 3")
      == CommandResult { exit_code: 1, stderr }
    expect run_command("sea.json --reading-speed 0").exit_code == 2
  })
}

test "the curator chooses what counts as a gap" with scenarios {
  with_tool(() => {
    expect run_command("sea.json --gap 100").stdout
      .ends_with("No gaps: no object is more than 100 times the size of the one before it.\n")
    expect run_command("sea.json --gap 4").stdout
      .ends_with("Krill    Herring  ×5    13 cm\nHerring  Whale    ×100  95 cm, 3 m, 9.5 m\n")
    expect run_command("sea.json --gap 1").exit_code == 2
  })
}

test "a gap's numbers take a third digit where two would mislead" with scenarios {
  entries = [
    entry("Orca", "10 m long", rectangle(10, 4)),
    entry("Ferry", "103 m long", rectangle(10, 4)),
    entry("Island", "10.2 km long", rectangle(10, 4)),
  ]
  stdout = """
    Object  Size          Caption at   For  Frames
    Orca    10 m long           0.0s  1.9s  1-45
    Ferry   103 m long          4.1s  2.0s  99-146
    Island  10.2 km long        8.8s  2.3s  210-262
    Running time: 11.0s, in 262 frames at 24 a second.

    2 gaps, where an object is more than 10 times the size of the one before it:
    After  Before  Jump   Add objects of about
    Orca   Ferry   ×10.3  32 m
    Ferry  Island  ×99    1.02 km

    """
  with_tool(() => { expect run_on(entries) == CommandResult { stdout } })
}

test "gaps between astronomical sizes are given in the units that suit them" with scenarios {
  entries = [
    entry("Sun", "1392700 km across", rectangle(10, 10)),
    entry("Orbit", "2 au across", rectangle(10, 10)),
    entry("Nebula", "11 ly across", rectangle(10, 7)),
  ]
  stdout = """
    Object  Size                 Caption at   For  Frames
    Sun     1,392,700 km across        0.0s  2.5s  1-74
    Orbit   2 au across                5.2s  2.1s  157-218
    Nebula  11 ly across              10.8s  2.2s  325-390
    Running time: 13.0s, in 390 frames at 30 a second.

    2 gaps, where an object is more than 50 times the size of the one before it:
    After  Before  Jump      Add objects of about
    Sun    Orbit   ×210      20,000,000 km
    Orbit  Nebula  ×350,000  49 au, 1,200 au, 29,000 au

    Sun is too small to see beside Orbit.
    Orbit is too small to see beside Nebula.

    """
  with_tool(() => {
    expect run_on(entries, "--gap 50 --fps 30") == CommandResult { stdout }
  })
}

const ocean: [u8] = embed "../../examples/ocean.json"

test "the ocean example has two gaps, and then its comparisons" with scenarios {
  with_tool(() => {
    write_file("ocean.json", ocean)
    plan = run_command("ocean.json --time 3m").stdout
    (gaps, some(comparisons)) = plan.cut_text("\nComparisons:\n") else panic("it has some")
    expect gaps.ends_with("""
      Copepod       Antarctic krill  ×20   1.3 cm
      Burj Khalifa  Mount Everest    ×11   2.7 km

      """)
    expect comparisons.lines().filter_map(line => line.cut_text(", copies ").1) == [
      "too small: You are about 3,100,000 times as long as the first cell you saw.",
      "drawn: About 3.6 times the size of Diver.",
      "drawn: It is as long as 14 divers.",
      "too small: It would take 500 krill, end to end, to match its length.",
      "drawn: About 9 blue whales long.",
      "drawn: As tall as 3.1 Titanics.",
      "drawn: About 13 times the size of Burj Khalifa.",
      "too small: If Prochlorococcus were the size of Copepod, this would be about 47,000 km deep.",
    ]
  })
}

test "a missing or mistaken exhibit is reported" with scenarios {
  with_tool(() => {
    for path in ["x", "missing.json"] {
      expect run_command(path)
        == CommandResult { exit_code: 3, stderr: "krill: \"{path}\": no such file or folder\n" }
    }

    write_file("typo.json", sea.replace("caption", "captoin"))
    problem = "\"objects[0]\": line 8: captoin isn't allowed here. Did you mean caption?"
    expect run_command("typo.json")
      == CommandResult { exit_code: 2, stderr: "krill: typo.json: {problem}\n" }
  })
}

test "two objects can't have the same name, in any case" with scenarios {
  entries = [
    entry("Blue whale", "30 m", rectangle(10, 4)),
    entry("blue WHALE", "25 m", rectangle(10, 4)),
  ]
  stderr = "krill: e.json: blue WHALE: it's listed twice\n"
  with_tool(() => {
    expect run_on(entries) == CommandResult { exit_code: 2, stderr }
  })
}

test "an exhibit may begin with a byte-order mark" with scenarios {
  with_tool(() => {
    write_file("marked.json", "\u{feff}{sea}")
    expect run_command("marked.json") == run_command("sea.json")
  })
}

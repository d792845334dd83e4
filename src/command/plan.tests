// Reading an exhibit, and the order, times and gaps in its plan.
import server/scenarios { CommandResult, run_command, write_file }
import ../main { frame_range, sea, with_tool }

test "it prints the plan" with scenarios {
  stdout = """
    Object   Size       Caption at   For  Frames
    Krill    6 cm             0.0s  1.7s  1-39
    Herring  0.3 m            3.8s  1.9s  91-134
    Whale    30 m long        8.2s  2.9s  197-265
    Running time: 11.1s, in 265 frames at 24 a second.

    1 gap, where an object is more than 10 times the size of the one before it:
    After    Before  Jump  Add objects of about
    Herring  Whale   ×100  3 m

    """
  with_tool(() => { expect run_command("sea.json") == CommandResult { stdout } })
}

test "a running time is met, or refused as too short" with scenarios {
  with_tool(() => {
    expect run_command("sea.json --time 1m --fps 30").stdout
      .contains("Running time: 60.0s, in 1,800 frames at 30 a second.")
    stderr = "krill: the running time is too short: this exhibit needs 11.1s\n"
    expect run_command("sea.json --time 11s") == CommandResult { exit_code: 1, stderr }
    expect run_command("sea.json --time 11.1s").exit_code == 0
    expect run_command("sea.json --time 11s --reading-speed 20").exit_code == 0
    expect run_command("sea.json --fps 0").exit_code == 2
  })
}

test "captions are timed for the frame rate and reading speed that were asked for" with scenarios {
  (fps, speed) = (each(1, 7, 1000), each(1, 4, 14, 16, 1000))
  with_tool(() => {
    rows = run_command("sea.json --fps {fps} --reading-speed {speed}").stdout
    for index, text in ["Krill6 cm", "Herring0.3 m", "Whale30 m longIt eats krill."] {
      (first, last) = frame_range(rows.lines()[index + 1])
      expect last - first + 1 == fps + (fps * text.size).ceil_div(speed)
    }
  })
}

test "a running time that suits most readers is refused for slow ones" with scenarios {
  with_tool(() => {
    expect run_command("sea.json --time 15s").exit_code == 0

    // It takes 3 seconds to find the captions, 16.3 to read their 49 characters, and 4.7 to move.
    stderr = "krill: the running time is too short: this exhibit needs 24.1s\n"
    expect run_command("sea.json --time 15s --reading-speed 3")
      == CommandResult { exit_code: 1, stderr }
    expect run_command("sea.json --reading-speed 0").exit_code == 2
  })
}

test "the curator chooses what counts as a gap" with scenarios {
  with_tool(() => {
    expect run_command("sea.json --gap 100").stdout
      .ends_with("No gaps: no object is more than 100 times the size of the one before it.\n")
    expect run_command("sea.json --gap 4").stdout
      .ends_with("Krill    Herring  ×5    13 cm\nHerring  Whale    ×100  95 cm, 3 m, 9.5 m\n")
    expect run_command("sea.json --gap 1").exit_code == 2
  })
}

const ocean: [u8] = embed "../../examples/ocean.json"

test "the ocean example has two gaps, and then its comparisons" with scenarios {
  with_tool(() => {
    write_file("ocean.json", ocean)
    plan = run_command("ocean.json --time 3m").stdout
    (gaps, some(comparisons)) = plan.cut_text("\nComparisons:\n") else panic("it has some")
    expect gaps.ends_with("""
      Copepod       Antarctic krill  ×20   1.3 cm
      Burj Khalifa  Mount Everest    ×11   2.7 km

      """)
    expect comparisons.lines().filter_map(line => line.cut_text(", copies ").1) == [
      "too small: You are about 3,100,000 times as long as the first cell you saw.",
      "drawn: About 3.6 times the size of Diver.",
      "drawn: It is as long as 14 divers.",
      "too small: It would take 500 krill, end to end, to match its length.",
      "drawn: About 9 blue whales long.",
      "drawn: As tall as 3.1 Titanics.",
      "drawn: About 13 times the size of Burj Khalifa.",
      "too small: If Prochlorococcus were the size of Copepod, this would be about 47,000 km deep.",
    ]
  })
}

test "a missing or mistaken exhibit is reported" with scenarios {
  with_tool(() => {
    expect run_command("x")
      == CommandResult { exit_code: 3, stderr: "krill: \"x\": no such file or folder\n" }
    write_file("typo.json", sea.replace("caption", "captoin"))
    problem = "\"objects[0]\": line 8: captoin isn't allowed here. Did you mean caption?"
    expect run_command("typo.json")
      == CommandResult { exit_code: 2, stderr: "krill: typo.json: {problem}\n" }
  })
}

test "an exhibit may begin with a byte-order mark" with scenarios {
  with_tool(() => {
    write_file("marked.json", "\u{feff}{sea}")
    expect run_command("marked.json") == run_command("sea.json")
  })
}

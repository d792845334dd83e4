// Holds, and how they share a running time with the other captions.
import server/scenarios { CommandResult, read_file, run_command }
import ../main { run_on, saved_frame, with_tool }
import ../samples { Entry, entry, rectangle, versus }

const diver = entry("Diver", "2.2 m long", rectangle(10, 4))
const orca = entry("Orca", "8 m long", rectangle(10, 5), caption: "The largest dolphin.")

const whale =
  entry("Whale", "30 m long", rectangle(30, 6), caption: "It feeds almost entirely on krill.")

const compared_whale = Entry {
  ..whale,
  compare: [versus("Orca"), versus("Diver", text: "As long as \{times} divers.")],
}

fn held(swimmer: Entry, time: Str) -> Entry { Entry { ..swimmer, hold: time } }

test "a hold that isn't a time is refused, and nothing is saved" with scenarios {
  (time, options) = (each("a while", "12"), each("", "--out film"))
  stderr = `krill: e.json: Orca: "hold" has to be a length of time, such as "7.5s" or "1m30s"`
  with_tool(() => {
    expect run_on([whale, diver, held(orca, time)], options)
      == CommandResult { exit_code: 2, stderr: "{stderr}\n" }
    expect read_file("film/frame-000001.svg") is none
  })
}

test "a hold can be written in just the ways that a running time can" with scenarios {
  time = each("0", "12", "+5s", "-5s", "5S", ".5m", "1e1s", "30s1m", "1:30", "PT5M", "2d", "1ns")
  with_tool(() => {
    is_refused = run_command("sea.json --time={time}").exit_code == 2
    expect run_on([whale, held(diver, time), orca]).exit_code == if is_refused { 2 } else { 0 }
  })
}

test "a held object is up for its hold" with scenarios {
  set_time_limit(120s)
  stdout = """
    Object  Size        Caption at    For  Frames
    Diver   2.2 m long        0.0s   2.0s  1-48
    Orca    8 m long          4.0s  12.0s  97-384
    Whale   30 m long        18.0s   4.3s  431-531
    Running time: 22.2s, in 531 frames at 24 a second.

    No gaps: no object is more than 10 times the size of the one before it.

    """
  with_tool(() => {
    expect run_on([whale, diver, held(orca, "12s")], "--out film") == CommandResult { stdout }
    expect saved_frame(97).headline == "Orca" and saved_frame(384).headline == "Orca"
    expect saved_frame(531).headline == "Whale" and read_file("film/frame-000532.svg") is none
  })
}

test "spare time goes only to the objects without a hold" with scenarios {
  stdout = """
    Object  Size        Caption at    For  Frames
    Diver   2.2 m long        0.0s   7.8s  1-186
    Orca    8 m long          9.8s  12.0s  235-522
    Whale   30 m long        23.7s  16.4s  569-960
    Running time: 40.0s, in 960 frames at 24 a second.

    No gaps: no object is more than 10 times the size of the one before it.

    """
  with_tool(() => {
    expect run_on([whale, diver, held(orca, "12s")], "--time 40s") == CommandResult { stdout }
  })
}

test "holds count toward the time that a refusal says is needed" with scenarios {
  stderr = "krill: the running time is too short: this exhibit needs 22.2s\n"
  with_tool(() => {
    expect run_on([whale, diver, held(orca, "12s")], "--time 20s")
      == CommandResult { exit_code: 1, stderr }
  })
}

test "a hold is rounded up to a frame and shared among its pages, in the saved frames too"
    with scenarios {
  set_time_limit(120s)
  stdout = """
    Object  Size        Caption at    For  Frames
    Diver   2.2 m long        0.0s   2.0s  1-20
    Orca    8 m long          4.0s   3.2s  41-72
    Whale   30 m long         9.2s  20.3s  93-295
    Running time: 29.5s, in 295 frames at 10 a second.

    No gaps: no object is more than 10 times the size of the one before it.

    Comparisons:
    Whale, frames 180-245, copies drawn: About 3.8 times the size of Orca.
    Whale, frames 246-295, copies drawn: As long as 14 divers.

    """
  entries = [held(compared_whale, "20.21s"), diver, orca]
  with_tool(() => {
    expect run_on(entries, "--fps 10 --out film") == CommandResult { stdout }
    for (first, last, words) in [
      (93, 179, "It feeds almost entirely on krill."),
      (180, 245, "About 3.8 times the size of Orca."),
      (246, 295, "As long as 14 divers."),
    ] {
      for number in first..=last {
        frame = saved_frame(number)
        expect frame.headline == "Whale" and frame.shows_clearly("Whale")
        expect frame.marks.any(mark => mark.text == words)
      }
    }

    expect read_file("film/frame-000296.svg") is none
  })
}

test "one object without a hold takes all of the spare time" with scenarios {
  stdout = """
    Object  Size        Caption at    For  Frames
    Diver   2.2 m long        0.0s  90.0s  1-2160
    Orca    8 m long         92.0s  11.1s  2209-2474
    Whale   30 m long       105.0s  15.0s  2521-2880
    Running time: 120.0s, in 2,880 frames at 24 a second.

    No gaps: no object is more than 10 times the size of the one before it.

    Comparisons:
    Whale, frames 2667-2784, copies drawn: About 3.8 times the size of Orca.
    Whale, frames 2785-2880, copies drawn: As long as 14 divers.

    """
  entries = [held(compared_whale, "15s"), held(diver, "1m30s"), orca]
  with_tool(() => {
    expect run_on(entries, "--reading-speed 30 --time 2m") == CommandResult { stdout }
  })
}

test "if every object is held, the last takes the spare time" with scenarios {
  stdout = """
    Object  Size        Caption at    For  Frames
    Diver   2.2 m long        0.0s   7.5s  1-180
    Orca    8 m long          9.5s  12.0s  229-516
    Whale   30 m long        23.5s  21.6s  563-1080
    Running time: 45.0s, in 1,080 frames at 24 a second.

    No gaps: no object is more than 10 times the size of the one before it.

    """
  entries = [held(whale, "10s"), held(diver, "7.5s"), held(orca, "12s")]
  with_tool(() => {
    expect run_on(entries, "--time 45s") == CommandResult { stdout }
  })
}

fn raised_to(time: Str) -> Text {
  "krill: Orca: its \"hold\" is too short to read its caption, and was raised to {time}\n"
}

test "the curator is told of a hold that's too short to read, and the caption isn't cut"
    with scenarios {
  plan = """
    Object  Size      Caption at   For  Frames
    Orca    8 m long        0.0s  1.9s  1-44
    Running time: 1.9s, in 44 frames at 24 a second.

    No gaps: no object is more than 10 times the size of the one before it.

    """
  with_tool(() => {
    alone = entry("Orca", "8 m long", rectangle(4, 1), hold: "1s")
    expect run_on([alone]) == CommandResult { stdout: plan, stderr: raised_to("1.9s") }

    // Among others, and in a stretched film too, the plan is that of a hold that's just enough.
    for options in ["--fps 10", "--fps 10 --time 1m"] {
      enough = run_on([whale, diver, held(orca, "3.11s")], options)
      expect enough.stdout.contains(" 3.2s  ") and enough.stderr == ""
      for time in ["0s", "2s", "3.1s"] {
        expect run_on([whale, diver, held(orca, time)], options)
          == CommandResult { stdout: enough.stdout, stderr: raised_to("3.2s") }
      }
    }
  })
}

test "whether a hold is long enough depends on its comparisons and the reading speed"
    with scenarios {
  with_tool(() => {
    plain = [held(whale, "5s"), diver, orca]
    expect run_on(plain).stderr == ""
    expect run_on(plain, "--reading-speed 6").stderr.ends_with("was raised to 9.0s\n")
    expect run_on([held(compared_whale, "5s"), diver, orca], "--fps 10").stderr
      .ends_with("was raised to 9.8s\n")
  })
}

test "holds are timed exactly up to the longest running time, and refused beyond it"
    with scenarios {
  options = each("", "--fps 1000", "--fps 1000 --time 1152921504606s")
  with_tool(() => {
    longest = [entry("Cod", "1 m", rectangle(4, 1), hold: "1152921504606s")]
    expect run_on(longest, options).stdout.contains("Running time: 1152921504606.0s")

    stderr = "krill: e.json: Orca: by here, the \"hold\" times make the film too long. "
      + "It can run for about 36,000 years\n"
    expect run_on([whale, held(diver, "20000y"), held(orca, "20000y")], "{options} --out film")
      == CommandResult { exit_code: 2, stderr }
    expect read_file("film/frame-000001.svg") is none
  })
}

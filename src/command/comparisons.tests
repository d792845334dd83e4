// Comparisons, in the plan and in the saved frames.
import server/scenarios { CommandResult, read_file, run_command, write_file }
import ../main { run_on, saved_frame, with_tool }
import ../samples { Entry, entry, file_with, rectangle, versus }

test "a comparison with an object of the same size is refused" with scenarios {
  entries = [
    entry("Cod", "70 cm", rectangle(10, 3)),
    entry("Salmon", "0.7 m", rectangle(10, 3), compare: [versus("Cod")]),
  ]
  stderr = "krill: e.json: Salmon: \"with\" names Cod, which is not smaller\n"
  with_tool(() => {
    expect run_on(entries) == CommandResult { exit_code: 2, stderr }
  })
}

test "a comparison can't scale to an object of the same size that comes later" with scenarios {
  entries = [
    entry("Krill", "6 cm", rectangle(10, 4)),
    entry("Diver", "2 m", rectangle(10, 4), compare: [versus("Krill", "Tuna")]),
    entry("Tuna", "200 cm", rectangle(10, 4)),
  ]
  stderr = "krill: e.json: Diver: \"as\" names Tuna, which comes later in the film\n"
  with_tool(() => {
    expect run_on(entries) == CommandResult { exit_code: 2, stderr }
  })
}

test "a mistake in a comparison is refused, and nothing is saved" with scenarios {
  // Each row has a part of the exhibit's file, what's typed in its place, and the complaint.
  (right, wrong, problem) = each(
    ("Big.", "It would be \{size}.", "Whale: a comparison needs \"as\" to fill in the braces"),
    (`"with": "Orca"`, `"with": "Orc"`, `Whale: there's no object named "Orc"`),
    (`"text": "Big."`, `"as": "Ship"`, `Whale: "as" names Ship, which comes later`),
    (`"text"`, `"txet"`, "txet isn't allowed here"),
    (`"with"`, `"as"`, "objects[1].compare[0]"),
  )
  entries = [
    entry("Orca", "8 m long", rectangle(10, 5)),
    entry("Whale", "30 m long", rectangle(30, 6), compare: [versus("Orca", text: "Big.")]),
    entry("Ship", "90 m long", rectangle(30, 6)),
  ]
  with_tool(() => {
    write_file("e.json", file_with(entries).replace(right, wrong))
    result = run_command("e.json --out film")
    expect result.exit_code == 2 and result.stdout == "" and result.stderr.contains(problem)
    expect read_file("film/frame-000001.svg") is none
  })
}

test "comparisons are listed after the gaps, with their frames" with scenarios {
  set_time_limit(120s)
  compare = [
    versus("Orca"),
    versus("antarctic  KRILL", text: "It takes \{times} krill to match it."),
    versus("Antarctic krill", "Diver"),
  ]
  entries = [
    entry(
      "Blue whale",
      "30 m long",
      rectangle(30, 6),
      caption: "It eats \{krill}.",
      compare: compare,
    ),
    entry("Antarctic krill", "6 cm long", rectangle(10, 3)),
    entry("Herring", "30 cm long", rectangle(10, 3)),
    entry("Diver", "2.2 m long", rectangle(10, 4)),
    entry("Orca", "8 m long", rectangle(10, 5), compare: [versus("Diver", text: " ")]),
  ]
  stdout = """
    Object           Size        Caption at    For  Frames
    Antarctic krill  6 cm long         0.0s   2.7s  1-63
    Herring          30 cm long        4.8s   2.2s  115-166
    Diver            2.2 m long        9.1s   2.0s  218-265
    Orca             8 m long         13.1s   5.2s  314-436
    Blue whale       30 m long        20.1s  15.7s  483-857
    Running time: 35.8s, in 857 frames at 24 a second.

    No gaps: no object is more than 10 times the size of the one before it.

    Comparisons:
    Orca, frames 358-436, copies drawn: About 3.6 times the size of Diver.
    Blue whale, frames 563-639, copies drawn: About 3.8 times the size of Orca.
    Blue whale, frames 640-713, copies too small: It takes 500 krill to match it.
    Blue whale, frames 714-857, copies too small: If Antarctic krill were the size of Diver, this would be about 1.1 km long.

    """
  with_tool(() => {
    expect run_on(entries, "--out film") == CommandResult { stdout }
  })
}

test "comparisons across many powers of ten are listed before the warnings" with scenarios {
  text = `That is {times} copepods. With each as small as a cell, it would be {size}.`
  compare = [
    versus("Cell"),
    versus("Proton"),
    versus("Cell", "Copepod"),
    versus("Copepod", "Cell", text),
  ]
  entries = [
    entry("Proton", "1.7 fm across", rectangle(10, 10)),
    entry("Cell", "0.7 um across", rectangle(10, 10)),
    entry("Copepod", "3 mm long", rectangle(10, 8)),
    entry("Trench", "10.9 km deep", rectangle(40, 10), compare: compare),
  ]
  stdout = """
    Object   Size           Caption at    For  Frames
    Proton   1.7 fm across        0.0s   2.3s  1-55
    Cell     0.7 µm across        6.5s   2.2s  156-207
    Copepod  3 mm long           11.8s   2.1s  282-331
    Trench   10.9 km deep        17.7s  21.9s  424-948
    Running time: 39.5s, in 948 frames at 24 a second.

    No gaps: no object is more than 1×10⁹ times the size of the one before it.

    Comparisons:
    Trench, frames 477-571, copies too small: About 16,000,000,000 times the size of Cell.
    Trench, frames 572-659, copies too small: About 6.4×10¹⁸ times the size of Proton.
    Trench, frames 660-794, copies too small: If Cell were the size of Copepod, this would be about 47,000 km deep.
    Trench, frames 795-948, copies too small: That is 3,600,000 copepods. With each as small as a cell, it would be 2.5 m deep.

    Proton is too small to see beside Cell.
    Cell is too small to see beside Copepod.
    Copepod is too small to see beside Trench.

    """
  with_tool(() => {
    expect run_on(entries, "--gap 1e9") == CommandResult { stdout }
  })
}

test "comparisons between close sizes are rounded exactly" with scenarios {
  entries = [
    entry("Sardine", "20 cm", rectangle(10, 2)),
    entry("Sprat", "20.03 cm", rectangle(10, 2), compare: [versus("Sardine")]),
    entry("Herring", "29 cm", rectangle(10, 2), compare: [
      versus("Sardine"),
      versus("Sardine", "Herring"),
    ]),
    entry("Tuna", "1.992 m", rectangle(10, 3), compare: [
      versus("Sardine"),
      versus("Sardine", "Sardine"),
    ]),
  ]
  stdout = """
    Object   Size      Caption at    For  Frames
    Sardine  20 cm           0.0s   1.9s  1-44
    Sprat    20.03 cm        3.6s   5.5s  87-216
    Herring  29 cm          10.5s  10.5s  253-503
    Tuna     1.992 m        23.0s  10.2s  553-796
    Running time: 33.2s, in 796 frames at 24 a second.

    No gaps: no object is more than 10 times the size of the one before it.

    Comparisons:
    Sprat, frames 132-216, copies drawn: About 1.002 times the size of Sardine.
    Herring, frames 297-378, copies drawn: About 1.5 times the size of Sardine.
    Herring, frames 379-503, copies drawn: If Sardine were the size of Herring, this would be about 42 cm.
    Tuna, frames 595-674, copies drawn: About 10 times the size of Sardine.
    Tuna, frames 675-796, copies drawn: If Sardine were the size of Sardine, this would be about 2 m.

    """
  with_tool(() => { expect run_on(entries) == CommandResult { stdout } })
}

test "the plan says which rows have no room" with scenarios {
  entries = [
    entry("Ball", "4 m across", rectangle(10, 10)),
    entry("Raft", "5 m tall", rectangle(220, 10)),
    entry("Kelp", "45 m long", rectangle(45, 1), compare: [versus("Ball")]),
    entry("Dome", "80 m across", rectangle(10, 10)),
    entry("Rope", "100 m long", rectangle(100, 1), compare: [versus("Raft"), versus("Kelp")]),
    entry("Reef", "110 m tall", rectangle(60, 10)),
    entry("Mast", "300 m tall", rectangle(1, 30), compare: [versus("Reef"), versus("Rope")]),
  ]
  stdout = """
    Object  Size         Caption at   For  Frames
    Ball    4 m across         0.0s  2.0s  1-47
    Raft    5 m tall           4.2s  1.9s  101-144
    Kelp    45 m long          7.6s  5.1s  182-302
    Dome    80 m across       14.2s  2.0s  341-388
    Rope    100 m long        17.4s  8.4s  418-617
    Reef    110 m tall        27.7s  2.0s  664-710
    Mast    300 m tall        31.0s  8.3s  744-941
    Running time: 39.3s, in 941 frames at 24 a second.

    No gaps: no object is more than 10 times the size of the one before it.

    Comparisons:
    Kelp, frames 227-302, copies drawn: About 11 times the size of Ball.
    Rope, frames 465-540, no room for copies: About 20 times the size of Raft.
    Rope, frames 541-617, copies drawn: About 2.2 times the size of Kelp.
    Mast, frames 791-867, no room for copies: About 2.7 times the size of Reef.
    Mast, frames 868-941, copies too small: About 3 times the size of Rope.

    """
  with_tool(() => { expect run_on(entries) == CommandResult { stdout } })
}

test "a row that's too thin to see is left out, and the plan says so" with scenarios {
  set_time_limit(120s)
  compare = [versus("Sardine"), versus("Eel"), versus("Cod")]
  entries = [
    entry("Sardine", "20 cm long", "M0 10 Q30 -10 70 10 L85 0 V20 L70 10 Q30 30 0 10 Z"),
    entry("Eel", "1 m long", rectangle(100, 16)),
    entry("Cod", "1.1 m long", rectangle(100, 16)),
    entry("Barge", "80 m long", rectangle(80, 10), compare: compare),
  ]
  stdout = """
    Object   Size        Caption at    For  Frames
    Sardine  20 cm long        0.0s   2.2s  1-52
    Eel      1 m long          4.3s   1.8s  104-145
    Cod      1.1 m long        7.8s   1.9s  186-230
    Barge    80 m long        12.1s  11.6s  290-566
    Running time: 23.6s, in 566 frames at 24 a second.

    1 gap, where an object is more than 10 times the size of the one before it:
    After  Before  Jump  Add objects of about
    Cod    Barge   ×73   9.4 m

    Comparisons:
    Barge, frames 337-418, copies too small: About 400 times the size of Sardine.
    Barge, frames 419-492, copies too small: About 80 times the size of Eel.
    Barge, frames 493-566, copies drawn: About 73 times the size of Cod.

    """
  with_tool(() => {
    expect run_on(entries, "--out film") == CommandResult { stdout }
    expect [337, 418, 419, 492, 493, 566].map(number => saved_frame(number).copies().size)
      == [0, 0, 0, 0, 73, 73]
  })
}

const orca_and_whale: List<Entry> = [
  entry("Orca", "8 m long", rectangle(10, 5)),
  entry("Whale", "30 m long", rectangle(30, 6), caption: "The largest animal.", compare: [
    versus("Orca"),
  ]),
]

test "a running time with no room to read a comparison is refused" with scenarios {
  stderr = "krill: the running time is too short: this exhibit needs 10.2s\n"
  with_tool(() => {
    expect run_on(orca_and_whale, "--fps 10 --time 10.1s --out film")
      == CommandResult { exit_code: 1, stderr }
    expect read_file("film/frame-000001.svg") is none
    expect run_on(orca_and_whale, "--fps 10 --time 10.2s").exit_code == 0
  })
}

test "a comparison is stretched as a caption is" with scenarios {
  stdout = """
    Object  Size       Caption at    For  Frames
    Orca    8 m long         0.0s   3.6s  1-36
    Whale   30 m long        5.6s  12.8s  57-184
    Running time: 18.4s, in 184 frames at 10 a second.

    No gaps: no object is more than 10 times the size of the one before it.

    Comparisons:
    Whale, frames 121-184, copies drawn: About 3.8 times the size of Orca.

    """
  with_tool(() => {
    expect run_on(orca_and_whale, "--fps 10 --time 18.4s") == CommandResult { stdout }
  })
}

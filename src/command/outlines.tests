// Outlines with packed numbers, stray points, dots and arcs that could change an object's size.
import server/scenarios { CommandResult, read_file }
import ../main { run_on, saved_frame, with_tool }
import ../samples { entry, rectangle }

test "an outline can be packed as tightly as SVG allows" with scenarios {
  entries = [
    entry("Diver", "2 m long", rectangle(10, 4)),
    entry("Orca", "3 m tall", "m0,0c0-3 4-3 4 0s4 3 4 0a2 2 0 010 4h-.5-7.5z"),
  ]
  stdout = """
    Object  Size      Caption at   For  Frames
    Diver   2 m long        0.0s  1.9s  1-187
    Orca    3 m tall        3.9s  1.8s  383-562
    Running time: 5.7s, in 562 frames at 100 a second.

    No gaps: no object is more than 10 times the size of the one before it.

    """
  with_tool(() => {
    expect run_on(entries, "--fps 100") == CommandResult { stdout }
  })
}

test "an outline with a stray point is refused" with scenarios {
  (outline, position) = each(
    ("M0 0 H10 V4 H0 Z M30 2h0", "30, 2"),
    ("M5 -0.06c0,0,0,0,0,0Z M0 0 H10 V4 H0 Z", "5, -0.06"),
  )
  options = each("", "--out film")
  entries = [
    entry("Krill", "6 cm long", "M0 0 H10 V3 H0 Z"),
    entry("Anchovy", "15 cm long", outline),
  ]
  with_tool(() => {
    stderr = "krill: e.json: Anchovy: the outline has a stray point at {position}. "
      + "Remove it, or draw it as a small circle\n"
    expect run_on(entries, options) == CommandResult { exit_code: 2, stderr }
    expect read_file("film/frame-000001.svg") is none
  })
}

test "eyes, moves that draw nothing and an outline of dots alone are accepted" with scenarios {
  stdout = """
    Object   Size        Caption at   For  Frames
    Krill    6 cm long         0.0s  2.0s  1-47
    Anchovy  15 cm long        4.0s  2.2s  95-146
    Swarm    1 m across        8.3s  2.0s  198-245
    Running time: 10.3s, in 245 frames at 24 a second.

    No gaps: no object is more than 10 times the size of the one before it.

    """
  entries = [
    entry("Krill", "6 cm long", "M0 0 H10 V3 H0 Z"),
    entry("Anchovy", "15 cm long", "M0 0 H10 V4 H0 Z M3 2h0 M10.06 2h0 M30 2z M30 2"),
    entry("Swarm", "1 m across", "M0 0h0 M10 1h0 M4 5h0"),
  ]
  with_tool(() => { expect run_on(entries) == CommandResult { stdout } })
}

test "an arc that ends where a relative step left it doesn't shrink its object" with scenarios {
  stdout = """
    Object  Size      Caption at   For  Frames
    Diver   2 m long        0.0s  1.9s  1-45
    Orca    8 m long        4.0s  1.9s  96-139
    Running time: 5.8s, in 139 frames at 24 a second.

    No gaps: no object is more than 10 times the size of the one before it.

    """
  entries = [
    entry("Diver", "2 m long", "M0 0h4v1h-4z"),
    entry("Orca", "8 m long", "M0 0H10V4H0Z M0.1 2 h0.2 A20 20 0 1 0 0.3 2"),
  ]
  with_tool(() => {
    result = run_on(entries, "--out film")
    [diver, orca] = saved_frame(139).objects else panic("both are in view")
    expect (orca.marks[0].bounds().width() / diver.box.width()).is_near(4.0, 1e-6)
    expect (orca.box.height() / diver.box.width()).is_near(1.6, 1e-6)
    expect result == CommandResult { stdout }
  })
}

test "an arc that ends just beside its start is nearly a whole circle" with scenarios {
  stdout = """
    Object  Size      Caption at   For  Frames
    Diver   2 m long        0.0s  1.9s  1-45
    Orca    8 m long        4.2s  1.9s  100-143
    Running time: 6.0s, in 143 frames at 24 a second.

    No gaps: no object is more than 10 times the size of the one before it.

    """
  entries = [
    entry("Diver", "2 m long", "M0 0h4v1h-4z"),
    entry("Orca", "8 m long", "M0 0H10V4H0Z M0.1 2 h0.2 A20 20 0 1 0 0.3001 2"),
  ]
  with_tool(() => { expect run_on(entries) == CommandResult { stdout } })
}

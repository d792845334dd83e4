// How the curator's words reach the plan and the frames, in several languages.
import server/scenarios { CommandResult }
import ../main { run_on, saved_frame, with_tool }
import ../samples { entry, rectangle, versus }

fn caption_in(number: Int) -> List<Text> {
  saved_frame(number).caption_lines().map(line => copy line.text)
}

test "a Chinese name counts double, and each page of a caption has its own reading time"
    with scenarios {
  entries = [
    entry("磷虾", "6 cm", rectangle(10, 4), caption: List.filled(30, "plankton").join(" ")),
  ]
  stdout = """
    Object  Size  Caption at    For  Frames
    磷虾    6 cm        0.0s  20.5s  1-205
    Running time: 20.5s, in 205 frames at 10 a second.

    No gaps: no object is more than 10 times the size of the one before it.

    """
  with_tool(() => {
    expect run_on(entries, "--fps 10") == CommandResult { stdout }
  })
}

test "a number in Japanese text goes whole to the next page" with scenarios {
  set_time_limit(120s)
  before = "シロナガスクジラは地球の歴史上もっとも大きな動物で、夏のあいだは南極の海でオキアミを食べて暮らしています。"
    + "その体の長さと同じになるまでオキアミを一列に並べると、約"
  compare = [versus("Krill", text: "{before}\{times}匹になります。")]
  entries = [
    entry("Krill", "6 cm", rectangle(4, 1)),
    entry("Whale", "30 m", rectangle(4, 1), compare: compare),
  ]
  stdout = """
    Object  Size  Caption at    For  Frames
    Krill   6 cm        0.0s   1.7s  1-39
    Whale   30 m        4.5s  15.7s  109-484
    Running time: 20.2s, in 484 frames at 24 a second.

    1 gap, where an object is more than 10 times the size of the one before it:
    After  Before  Jump  Add objects of about
    Krill  Whale   ×500  48 cm, 3.8 m

    Comparisons:
    Whale, frames 148-484, copies too small: {before}500匹になります。

    Krill is too small to see beside Whale.

    """
  with_tool(() => {
    result = run_on(entries, "--out film")
    expect caption_in(148).join("") == before
    expect caption_in(484) == ["500匹になります。"]
    expect result == CommandResult { stdout }
  })
}

test "a number with no-break spaces goes whole to the next page" with scenarios {
  before =
    "La baleine bleue est le plus grand animal connu. Elle passe l'été dans les eaux froides "
      + "de l'Antarctique, où elle filtre l'eau de mer avec ses fanons et avale chaque jour environ"
  after = "40\u{a0}000\u{a0}000 de crevettes."
  entries = [entry("Baleine", "30 m", rectangle(4, 1), caption: "{before} {after}")]
  stdout = """
    Object   Size  Caption at    For  Frames
    Baleine  30 m        0.0s  16.2s  1-162
    Running time: 16.2s, in 162 frames at 10 a second.

    No gaps: no object is more than 10 times the size of the one before it.

    """
  with_tool(() => {
    result = run_on(entries, "--fps 10 --out film")
    expect caption_in(162) == [after]
    expect caption_in(1).join(" ") == before
    expect result == CommandResult { stdout }
  })
}

test "no-break spaces reach the plan and the frames, and match plain ones in a name"
    with scenarios {
  name = "Diver\u{a0}No.\u{a0}1"
  (hebrew, french) = ("הוא שוקל 150\u{a0}000 קילוגרם.", "Elle pèse 150\u{202f}000\u{a0}kg.")
  compare = [hebrew, french].map(text => versus("diver no. 1", text: text))
  entries = [
    entry(name, "4 m", rectangle(4, 1)),
    entry("Whale", "30 m", rectangle(4, 1), compare: compare),
  ]
  stdout = """
    Object       Size  Caption at   For  Frames
    {name}  4 m         0.0s  2.0s  1-47
    Whale        30 m        4.2s  6.8s  101-261
    Running time: 10.9s, in 261 frames at 24 a second.

    No gaps: no object is more than 10 times the size of the one before it.

    Comparisons:
    Whale, frames 140-203, copies drawn: {hebrew}
    Whale, frames 204-261, copies drawn: {french}

    """
  with_tool(() => {
    result = run_on(entries, "--out film")
    expect caption_in(140) == ["\u{2067}{hebrew}\u{2069}"]
    expect caption_in(204) == [french]
    expect saved_frame(1).headline == name
    expect saved_frame(261).marks.any(mark => mark.text == "{name}, 4 m")
    expect result == CommandResult { stdout }
  })
}

test "a name in a comparison keeps its own direction on screen, and is plain in the plan"
    with scenarios {
  entries = [
    entry("דג!", "1 m", rectangle(4, 1)),
    entry("Orca", "8 m", rectangle(4, 1), compare: [versus("דג!"), versus("דג!", "דג!")]),
  ]
  with_tool(() => {
    expect run_on(entries, "--fps 1 --out film").stdout.ends_with("""
      Orca, frames 8-10, copies drawn: About 8 times the size of דג!.
      Orca, frames 11-15, copies drawn: If דג! were the size of דג!, this would be about 8 m.

      """)
    name = "\u{2068}דג!\u{2069}"
    expect saved_frame(8).marks.any(mark => mark.text == "About 8 times the size of {name}.")
    expect saved_frame(12).marks
      .any(mark => mark.text.starts_with("If {name} were the size of {name},"))
  })
}

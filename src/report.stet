// What the command prints for the curator.
import printf
import unicode
import ./copies { Copies }
import ./exhibit { Exhibit }
import ./film { Film }
import ./gaps { MaxRatio }
import ./text/direction { without_isolates }
import ./timeline { TimedComparison, Timeline }
import ./units { Length }
import ./visibility

// The plan's sections have a blank line between them. One with nothing to say is left out.
pub fn plan(film: Film, exhibit: Exhibit, max_ratio: MaxRatio) -> Text {
  timing = Timeline.of(film)
  var sections: List<Text> = [
    running_order(film, timing),
    gap_list(exhibit, max_ratio),
    comparison_list(film, timing),
    warnings(film),
  ]
  sections.retain(section => not section.is_empty())
  sections.join("\n")
}

fn running_order(film: Film, timing: Timeline) -> Text {
  var rows: List<List<Text>> = [["Object", "Size", "Caption at", "For", "Frames"]]
  for at, scene in film.scenes {
    caption = timing.captions[at]
    rows.push([
      scene.object.name,
      scene.object.size.label,
      seconds_text(film, caption.frames_before()),
      seconds_text(film, caption.frames()),
      "{caption.first}-{caption.last}",
    ])
  }

  lines = unicode.format_table(rows, [:left, :left, :right, :right])
  total = film.frames()
  frames = "{total.with_noun("frame")} at {film.pace.frame_rate} a second"
  "{lines}Running time: {seconds_text(film, total)}, in {frames}.\n"
}

fn seconds_text(film: Film, frames: Int) -> Text {
  "{film.pace.time_for(frames).float_seconds().to_fixed(1)}s"
}

fn gap_list(exhibit: Exhibit, max_ratio: MaxRatio) -> Text {
  found = gaps.find(exhibit.objects, max_ratio)
  too_large = "more than {units.number_text(max_ratio)} times the size of the one before it"
  if found.is_empty() { return "No gaps: no object is {too_large}.\n" }

  var rows: List<List<Text>> = [["After", "Before", "Jump", "Add objects of about"]]
  for gap in found {
    (smaller, larger) = (exhibit.objects[gap.larger - 1], exhibit.objects[gap.larger])
    rows.push([
      smaller.name,
      larger.name,
      jump_text(gap.ratio, max_ratio),
      suggestion_text(smaller.size.meters, gap.suggested_meters, larger.size.meters, max_ratio),
    ])
  }

  "{found.size.with_noun("gap")}, where an object is {too_large}:\n{unicode.format_table(rows, [])}"
}

fn jump_text(ratio: F64, max_ratio: MaxRatio) -> Text {
  digits = fewest_digits(count => units.rounded(ratio, count) > max_ratio)
  "×{units.number_text(units.rounded(ratio, digits))}"
}

// The sizes are rounded as far as they can be while still closing the gap.
fn suggestion_text(smaller: F64, suggested: [F64], larger: F64, max_ratio: MaxRatio) -> Text {
  digits = fewest_digits(count => {
    sizes = [smaller] + suggested.map(meters => Length.rough(meters, count).meters()) + [larger]
    gaps.has_none(sizes, max_ratio)
  })

  suggested.map(meters => Length.rough(meters, digits).text()).join(", ")
}

// Two significant digits are usually enough, and a float has no more than 17.
fn fewest_digits(is_enough: fn(Int) -> Bool) -> Int {
  var count = 2
  while count < 17 and not is_enough(count) { count += 1 }
  count
}

fn comparison_list(film: Film, timing: Timeline) -> Text {
  var lines = ""
  for TimedComparison { scene, comparison, span } in timing.comparisons {
    object = film.scenes[scene].object
    outcome = copies_text(copies.arrange(film.scenes, scene, comparison))
    words = without_isolates(object.comparisons[comparison].words)
    add_line(edit lines, "{object.name}, frames {span.first}-{span.last}, {outcome}: {words}")
  }

  if lines.is_empty() { "" } else { "Comparisons:\n{lines}" }
}

table copies_text(outcome: Copies) -> Str {
  :drawn(_)  => "copies drawn"
  :too_small => "copies too small"
  :no_room   => "no room for copies"
}

// The gaps don't tell of all these, since an outline can be far longer than its measured side.
fn warnings(film: Film) -> Text {
  var lines = ""
  for line in unseen_neighbors(film) + specks(film) { add_line(edit lines, line) }
  lines
}

fn unseen_neighbors(film: Film) -> List<Text> {
  visibility.scenes_with_unseen_neighbors(film).map(at => {
    (neighbor, scene) = (film.scenes[at - 1], film.scenes[at])
    "{neighbor.object.name} is too small to see beside {scene.object.name}."
  })
}

fn specks(film: Film) -> List<Text> {
  longest_so_far = visibility.longest_so_far(film)
  visibility.specks(film).map(at => {
    (speck, longest) = (film.scenes[at], film.scenes[longest_so_far[at - 1]])
    "{speck.object.name} is only a speck during its own caption, after {longest.object.name}."
  })
}

// The line has the curator's words in it, which mustn't send commands to the terminal.
fn add_line(edit lines: Text, line: Str) {
  lines.add(printf.replace_control_chars(line))
  lines.push('\n')
}

// These lines are for standard error, and aren't part of the plan.
pub fn raised_holds(film: Film) -> List<Text> {
  film.scenes.filter_map(scene => {
    needed = seconds_text(film, try scene.raised_hold(film.pace))
    name = printf.replace_control_chars(scene.object.name)
    "{name}: its \"hold\" is too short to read its caption, and was raised to {needed}"
  })
}

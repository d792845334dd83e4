// What the curator supplies: a title, and objects with names, real sizes and outlines.
import cli
import colors { Color }
import json { Json, RawJson }
import scan
import unicode
import ./outline { Outline, OutlineError, StrayPoint }
import ./real_size { RealSize }
import ./text/spaces { single_spaced }
import ./wording

pub data Object {
  name: Text,
  caption: Text,
  size: RealSize,
  outline: Outline,
  color: Color?,
  comparisons: List<Comparison> = [],
  hold: Duration? = none,  // How long the caption is to be up, with the comparisons.
}

// `smaller` is the position of the other object in the exhibit, which is also its scene's.
pub data Comparison { smaller: Size, words: Text }

pub type Exhibit { pub readonly title: Text, pub readonly objects: List<Object> }
  claim @objects.size > 0
  claim every i in 1..@objects.size { @objects[i - 1].size.meters <= @objects[i].size.meters }

// The message says where the mistake is, in words for the curator.
pub data ExhibitError { message: Text }

// The file's contents, before they're checked.
data Listing { title: Text = "", objects: List<Entry> }

data Entry {
  name: Text,
  size: Text,
  outline: Text,
  caption: Text = "",
  color: Color?,
  compare: List<ComparisonEntry> = [],
  hold: RawJson? = none,  // This takes any value, so that a mistake can name its object.
}

data ComparisonEntry { smaller: Text, model: Text?, text: Text = "" }

Listing is Json

ComparisonEntry is Json {
  smaller as "with"
  model as "as"
}

// Objects of the same size keep the curator's order.
pub fn Exhibit.new(title: Str, objects: [Object]) -> Exhibit {
  require objects.size > 0
  claim is_permutation(result.objects, objects)

  Exhibit { title, objects: objects.sorted_by(object => object.size.meters) }
}

pub fn Exhibit.parse(source: [u8]) -> Exhibit {
  // No entry in the file is left out.
  claim if succeeds {
    any json.decode_strict<Listing> returned listed { result.objects.size == listed.objects.size }
  }

  listing = json.decode_strict<Listing>(source) catch e { fail ExhibitError { message: "{e}" } }
  if listing.objects.is_empty() { fail ExhibitError { message: "there are no objects" } }

  var objects = List<Object>(), names = Set<Text>()
  for index, entry in listing.objects {
    name = single_spaced(entry.name)
    if name.is_empty() {
      fail ExhibitError { message: "object {index + 1} has no name" }
    }

    if not names.add(name_key(name)) { fail mistake(name, "it's listed twice") }
    objects.push(entry.to_object(name))
  }

  var exhibit = Exhibit.new(single_spaced(listing.title), objects)

  // Adding comparisons indexes every name, which would only slow down an exhibit that has none.
  comparing = listing.objects.filter(entry => not entry.compare.is_empty())
  if not comparing.is_empty() { exhibit.add_comparisons(comparing) }
  exhibit
}

// Comparisons refer to objects by position, so they can't be read until those are in order.
fn Exhibit.add_comparisons(edit self, entries: [Entry]) {
  var positions = Map<Text, Size>()
  for at, object in @objects { positions[name_key(object.name)] = at }

  for entry in entries {
    at = positions.get(name_key(entry.name)) else panic("every entry became an object")
    comparisons = entry.compare.map(listed => listed.to_comparison(at, @objects, positions))
    @objects[at].comparisons = comparisons
  }
}

fn ComparisonEntry.to_comparison(
  self,
  at: Size,
  objects: [Object],
  positions: Map<Text, Size>,
) -> Comparison {
  object = objects[at]
  smaller = position_of(@smaller, object, positions)
  if objects[smaller].size.meters >= object.size.meters {
    fail mistake(object.name, "\"with\" names {objects[smaller].name}, which is not smaller")
  }

  var model: read Object? = none
  if @model is some(name) {
    position = position_of(name, object, positions)
    if position > at {
      fail mistake(
        object.name,
        "\"as\" names {objects[position].name}, which comes later in the film",
      )
    }

    model = objects[position]
  }

  text = single_spaced(@text)
  words = if text.is_empty() {
    wording.usual(object, objects[smaller], model)
  } else {
    wording.filled_in(text, object, objects[smaller], model) catch e {
      fail mistake(object.name, e.message)
    }
  }

  Comparison { smaller, words }
}

fn position_of(name: Str, compared: Object, positions: Map<Text, Size>) -> Size {
  positions.get(name_key(name)) else fail mistake(
    compared.name,
    "there's no object named \"{single_spaced(name)}\" for its comparison",
  )
}

fn name_key(name: Str) -> Text { unicode.name_key(unicode.words(name).join(" ")) }

fn Entry.to_object(self, name: Str) -> Object {
  size = RealSize.parse(@size) catch e { fail mistake(name, e.message) }
  outline = Outline.parse(@outline) catch e {
    fail match e {
      OutlineError(problem) => mistake(name, problem.message)
      StrayPoint(stray) => {
        problem = "the outline has a stray point at {stray.position.x}, {stray.position.y}"
        mistake(name, "{problem}. Remove it, or draw it as a small circle")
      }
      scan.ParseError(problem) =>
        mistake(name, "{problem.message} at character {problem.offset + 1} of the outline")
    }
  }

  if @color is some(color) and color.alpha() < 255 {
    fail mistake(name, "a color can't be transparent")
  }

  hold = if @hold is some(written) { some(parse_hold(written, name)) } else { none }
  Object { name, caption: single_spaced(@caption), size, outline, color: @color, hold }
}

data TimeOption { time: Duration }

TimeOption is cli.Cli

// This uses the parser of --time itself. time.parse_duration differs from that: it takes a negative
// time, and rounds a very fine one down, which could cut off a clip.
fn parse_hold(written: RawJson, name: Str) -> Duration {
  option = cli.parse<TimeOption>("krill", ["--time={written.decode<Text>()}"]) catch _ {
    fail mistake(name, `"hold" has to be a length of time, such as "7.5s" or "1m30s"`)
  }

  option.time
}

// Says what's wrong with the object that has this name.
pub fn mistake(name: Str, problem: Str) -> ExhibitError {
  ExhibitError { message: "{name}: {problem}" }
}

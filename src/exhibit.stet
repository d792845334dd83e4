// What the curator supplies: a title, and objects with names, real sizes and outlines.
import colors { Color }
import json { Json }
import scan
import unicode
import ./outline { Outline, OutlineError, StrayPoint }
import ./real_size { RealSize }

pub data Object { name: Text, caption: Text, size: RealSize, outline: Outline, color: Color? }

pub type Exhibit { pub readonly title: Text, pub readonly objects: List<Object> }
  claim @objects.size > 0
  claim every i in 1..@objects.size { @objects[i - 1].size.meters <= @objects[i].size.meters }

// The message says where the mistake is, in words for the curator.
pub data ExhibitError { message: Text }

// The file's contents, before they're checked.
data Listing { title: Text = "", objects: List<Entry> }
data Entry { name: Text, size: Text, outline: Text, caption: Text = "", color: Color? }

Listing is Json

// Objects of the same size keep the curator's order.
pub fn Exhibit.new(title: Str, objects: [Object]) -> Exhibit {
  require objects.size > 0
  claim is_permutation(result.objects, objects)

  Exhibit { title, objects: objects.sorted_by(object => object.size.meters) }
}

pub fn Exhibit.parse(source: [u8]) -> Exhibit {
  // No entry in the file is left out.
  claim if succeeds {
    any json.decode_strict<Listing> returned listed { result.objects.size == listed.objects.size }
  }

  listing = json.decode_strict<Listing>(source) catch e { fail ExhibitError { message: "{e}" } }
  if listing.objects.is_empty() { fail ExhibitError { message: "there are no objects" } }

  var objects = List<Object>(), names = Set<Text>()
  for index, entry in listing.objects {
    name = single_spaced(entry.name)
    if name.is_empty() {
      fail ExhibitError { message: "object {index + 1} has no name" }
    }

    if not names.add(unicode.name_key(name)) { fail mistake(name, "it's listed twice") }
    objects.push(entry.to_object(name))
  }

  Exhibit.new(single_spaced(listing.title), objects)
}

fn Entry.to_object(self, name: Str) -> Object {
  size = RealSize.parse(@size) catch e { fail mistake(name, e.message) }
  outline = Outline.parse(@outline) catch e {
    fail match e {
      OutlineError(problem) => mistake(name, problem.message)
      StrayPoint(stray) => {
        problem = "the outline has a stray point at {stray.position.x}, {stray.position.y}"
        mistake(name, "{problem}. Remove it, or draw it as a small circle")
      }
      scan.ParseError(problem) =>
        mistake(name, "{problem.message} at character {problem.offset + 1} of the outline")
    }
  }

  if @color is some(color) and color.alpha() < 255 {
    fail mistake(name, "a color can't be transparent")
  }

  Object { name, caption: single_spaced(@caption), size, outline, color: @color }
}

fn mistake(name: Str, problem: Str) -> ExhibitError {
  ExhibitError { message: "{name}: {problem}" }
}

fn single_spaced(text: Str) -> Text { unicode.words(text).join(" ") }

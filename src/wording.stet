// Puts a comparison into words.
import ./exhibit { Object }
import ./figures
import ./text/direction { isolated }

pub table WordingError | message: Str {
  other_braces         | "a comparison's text can only have braces in \{times} and \{size}"
  size_without_model   | "a comparison needs \"as\" to fill in the braces of \{size}"
}

// The words for a comparison that has no text. `model` is the object that "as" names.
pub fn usual(object: Object, smaller: Object, model: Object?) -> Text {
  name = isolated(smaller.name)
  scaled_to =
    model else return "About {figures.times(object.size, smaller.size)} times the size of {name}."

  size = figures.scaled_size(object.size, smaller.size, scaled_to.size)
  "If {name} were the size of {isolated(scaled_to.name)}, this would be about {size}."
}

// Puts the numbers in the curator's text. They have no braces, so any that are left are mistakes.
pub fn filled_in(text: Str, object: Object, smaller: Object, model: Object?) -> Text {
  var words = text.replace("\{times}", figures.times(object.size, smaller.size))
  if words.contains("\{size}") {
    scaled_to = model else fail WordingError.size_without_model
    words = words.replace("\{size}", figures.scaled_size(object.size, smaller.size, scaled_to.size))
  }

  if words.has('{') or words.has('}') { fail WordingError.other_braces }
  words
}

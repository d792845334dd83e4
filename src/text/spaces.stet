// The no-break spaces, and how the rest of a curator's spacing is tidied.
import unicode

pub const no_break = '\u{a0}'
pub const narrow_no_break = '\u{202f}'

// This one is as wide as a digit. No line breaks at it either.
pub const figure = '\u{2007}'

const no_break_spaces: List<Text> = [no_break, narrow_no_break, figure].map(space => "{space}")

pub fn is_no_break_space(text: Str) -> Bool { no_break_spaces.any(space => space == text) }

// A no-break space that's alone between two words is kept. Any other spacing there becomes a space.
pub fn single_spaced(text: Str) -> Text {
  var tidy = "", rest = unicode.trim_where(text, character => character.is_space())
  while not rest.is_empty() {
    (word, after_word) = unicode.split_prefix_where(rest, character => not character.is_space())
    (gap, after_gap) = unicode.split_prefix_where(after_word, character => character.is_space())
    tidy.add(word)
    tidy.add(if gap.is_empty() or is_no_break_space(gap) { gap } else { " " })
    rest = after_gap
  }

  tidy
}

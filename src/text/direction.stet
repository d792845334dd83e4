// Keeps Hebrew, Arabic and other right-to-left writing in order, by Unicode's invisible isolates.
import unicode
import ./numbers
import ./spaces

const figure_space = "{spaces.figure}"

// The text then reads in its own direction, and can't pull a number that follows it out of place.
pub fn isolated(text: Str) -> Text {
  if text.chars.any(goes_right_to_left) {
    "\u{2068}{with_numbers_in_order(text)}\u{2069}"
  } else {
    text
  }
}

// Undoes `isolated`, for a terminal.
pub fn without_isolates(text: Str) -> Text { text.replace("\u{2068}", "").replace("\u{2069}", "") }

// A line goes the way of its paragraph's first letter, whatever it begins with itself.
pub fn directed(line: Str, paragraph: Str) -> Text {
  if paragraph.chars.first_where(unicode.is_letter) is some(first) and goes_right_to_left(first) {
    return "\u{2067}{with_numbers_in_order(line)}\u{2069}"
  }

  if line.chars.any(goes_right_to_left) { with_numbers_in_order(line) } else { line }
}

// Unlike the other no-break spaces, a figure space doesn't keep a number's groups from being drawn
// from right to left.
fn with_numbers_in_order(text: Str) -> Text {
  if not text.contains(figure_space) { return text }
  numbers.split_around(text)
    .map(token => {
      is_grouped = token.contains(figure_space) and not token.starts_with(figure_space)
      if is_grouped { "\u{2068}{token}\u{2069}" } else { token }
    })
    .join("")
}

fn goes_right_to_left(character: Char) -> Bool {
  match Int(character) {
    // Unicode sets these blocks aside for such scripts.
    0x590..=0x8ff | 0xfb1d..=0xfdff | 0xfe70..=0xfefc | 0x10800..=0x10fff | 0x1e800..=0x1efff =>
      true
    // These invisible marks can come along with text that's pasted.
    0x200f | 0x202b | 0x202e | 0x2067 => true
    else => false
  }
}

expect isolated("Ærø 鲸 12") == "Ærø 鲸 12"
expect isolated("Cod سمك") == "\u{2068}Cod سمك\u{2069}"
expect isolated("Cod\u{200f}") == "\u{2068}Cod\u{200f}\u{2069}"
expect directed("Cod.", "52 سمك Cod.") == "\u{2067}Cod.\u{2069}"
expect directed("سمك.", each("Cod سمك.", "52")) == "سمك."

expect directed("Cod דג\u{2007}1\u{2007}000.", "Cod")
  == "Cod דג\u{2007}\u{2068}1\u{2007}000\u{2069}."

expect directed("1\u{2007}000", "Cod") == "1\u{2007}000"

// A name is fitted to the screen with its isolates around it.
expect unicode.display_width(isolated("דג")) == 2

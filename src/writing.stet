// Keeps Hebrew, Arabic and other right-to-left writing in order, by Unicode's invisible isolates.
import unicode

// The text then reads in its own direction, and can't pull a number that follows it out of place.
pub fn isolated(text: Str) -> Text {
  if text.chars.any(goes_right_to_left) { "\u{2068}{text}\u{2069}" } else { text }
}

// Undoes `isolated`, for a terminal.
pub fn without_isolates(text: Str) -> Text { text.replace("\u{2068}", "").replace("\u{2069}", "") }

// A line goes the way of its paragraph's first letter, whatever it begins with itself.
pub fn directed(line: Str, paragraph: Str) -> Text {
  first = paragraph.chars.first_where(unicode.is_letter) else return line
  if goes_right_to_left(first) { "\u{2067}{line}\u{2069}" } else { line }
}

fn goes_right_to_left(character: Char) -> Bool {
  match Int(character) {
    // Unicode sets these blocks aside for such scripts.
    0x590..=0x8ff | 0xfb1d..=0xfdff | 0xfe70..=0xfefc | 0x10800..=0x10fff | 0x1e800..=0x1efff =>
      true
    // These invisible marks can come along with text that's pasted.
    0x200f | 0x202b | 0x202e | 0x2067 => true
    else => false
  }
}

expect isolated("Ærø 鲸 12") == "Ærø 鲸 12"
expect isolated("Cod سمك") == "\u{2068}Cod سمك\u{2069}"
expect isolated("Cod\u{200f}") == "\u{2068}Cod\u{200f}\u{2069}"
expect directed("Cod.", "52 سمك Cod.") == "\u{2067}Cod.\u{2069}"
expect directed("سمك.", each("Cod سمك.", "52")) == "سمك."

// A name is fitted to the screen with its isolates around it.
expect unicode.display_width(isolated("דג")) == 2

// Fits captions on the screen, and says how much there is to read.
import unicode
import unicode/wrapping
import ./breaks
import ./camera
import ./exhibit { Object }

pub const font_size = 24.0
pub const line_width = camera.screen_width - 2.0 * camera.margin

const lines_per_page = 2

// As much of a caption as is shown at once. `characters` is how much a visitor has to read. If the
// lines are from a comparison, `comparison` is its position among the object's.
pub data Page { lines: List<Text>, characters: Size, comparison: Size? = none }

// The name and size stay above every page, and are read with the first. So an object with no
// caption still has a page. Each comparison then starts a new one.
pub fn pages(object: Object) -> List<Page> {
  claim result.size > 0
  claim every at in 0..object.comparisons.size {
    any page in result { page.comparison == at }
  }

  var pages = pages_of(object.caption, none)
  pages[0].characters += reading_length(object.name) + reading_length(object.size.label)
  for at, comparison in object.comparisons { pages.append(pages_of(comparison.words, at)) }
  pages
}

fn pages_of(paragraph: Str, comparison: Size?) -> List<Page> {
  claim result.size > 0 and result[0].comparison == comparison

  var pages = wrap(paragraph)
    .chunks(lines_per_page)
    .map(lines => Page { lines, characters: reading_length(lines.join(" ")), comparison })
  if pages.is_empty() { pages.push(Page { lines: [], characters: 0, comparison }) }
  pages
}

// Returns all of the text that a page's lines are from.
pub fn Page.paragraph(self, object: Object) -> Str {
  if @comparison is some(at) { object.comparisons[at].words } else { object.caption }
}

// A Chinese or Japanese character takes longer to read than a letter does, and counts as two.
fn reading_length(text: Str) -> Size { unicode.display_width(text) }

fn wrap(caption: Str) -> List<Text> {
  if caption.is_empty() { return [] }
  wrapping
    .at_spaces(caption, line_width, text => text_width(text, font_size))
    .flat_map(line => break_word(line))
}

// Breaks a line that has no spaces to break at. One that fits is returned whole.
fn break_word(line: Str) -> List<Text> {
  if fits(line) { return [line] }

  var lines: List<Text> = [""], used = 0.0
  for piece in breaks.pieces(line, fits) {
    width = text_width(piece, font_size)
    if used + width > line_width {
      lines.push("")
      used = 0.0
    }

    lines[lines.size - 1].add(piece)
    used += width
  }

  lines
}

fn fits(text: Str) -> Bool { text_width(text, font_size) <= line_width }

// Returns the preferred font size, or a smaller one if a line would be too wide in it.
pub fn size_to_fit(line: Str, preferred: F64, width: F64 = line_width) -> F64 {
  if text_width(line, preferred) <= width { preferred } else { width / text_width(line, 1.0) }
}

// The viewer chooses the font, so this is an estimate for Helvetica or Arial that errs on the wide
// side.
pub fn text_width(text: Str, size: F64) -> F64 {
  F64(text.char_list().sum(sixteenths_wide)) * size / 16.0
}

fn sixteenths_wide(character: Char) -> Int {
  match character {
    ' ' | '.' | ',' | '\'' | 'f' | 'i' | 'j' | 'l' | 't' | 'I' => 5
    'm' | 'w' | 'M' | 'W' | '@' | '%' | '—' | '…' => 16
    'a'..='z' | '0'..='9' => 9
    '\u{a0}' | '\u{202f}' => 5
    '\u{2007}' => 9  // A figure space is as wide as a digit.
    'A'..='Z' => 13
    else => match unicode.char_width(character) {
      0 => 0
      1 => if unicode.is_upper(character) { 15 } else { 11 }
      else => 18
    }
  }
}

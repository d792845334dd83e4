// Divides captions into pages, and says how much there is to read.
import unicode
import ./exhibit { Object }
import ./text/line_breaks

pub const font_size = 24.0

const lines_per_page = 2

// As much of a caption as is shown at once. `characters` is how much a visitor has to read. If the
// lines are from a comparison, `comparison` is its position among the object's.
pub data Page { lines: List<Text>, characters: Size, comparison: Size? = none }

// The name and size stay above every page, and are read with the first. So an object with no
// caption still has a page. Each comparison then starts a new one.
pub fn pages(object: Object) -> List<Page> {
  claim result.size > 0
  claim every at in 0..object.comparisons.size {
    any page in result { page.comparison == at }
  }

  var pages = pages_of(object.caption, none)
  pages[0].characters += reading_length(object.name) + reading_length(object.size.label)
  for at, comparison in object.comparisons { pages.append(pages_of(comparison.words, at)) }
  pages
}

fn pages_of(paragraph: Str, comparison: Size?) -> List<Page> {
  claim result.size > 0 and result[0].comparison == comparison

  var pages = line_breaks.wrap(paragraph, font_size)
    .chunks(lines_per_page)
    .map(lines => Page { lines, characters: reading_length(lines.join(" ")), comparison })
  if pages.is_empty() { pages.push(Page { lines: [], characters: 0, comparison }) }
  pages
}

// Returns all of the text that a page's lines are from.
pub fn Page.paragraph(self, object: Object) -> Str {
  if @comparison is some(at) { object.comparisons[at].words } else { object.caption }
}

// A Chinese or Japanese character takes longer to read than a letter does, and counts as two.
fn reading_length(text: Str) -> Size { unicode.display_width(text) }

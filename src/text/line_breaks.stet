// Breaks a paragraph into lines that fit on the screen.
import unicode
import unicode/wrapping
import ./numbers
import ./spaces { is_no_break_space }
import ./widths { line_width, text_width }

pub fn wrap(paragraph: Str, font_size: F64) -> List<Text> {
  if paragraph.is_empty() { return [] }
  wrapping
    .at_spaces(paragraph, line_width, text => text_width(text, font_size))
    .flat_map(line => break_word(line, font_size))
}

// Breaks a line that has no spaces to break at. In Japanese, that's a whole paragraph. One that
// fits is returned whole.
fn break_word(line: Str, font_size: F64) -> List<Text> {
  if fits(line, font_size) { return [line] }

  var lines: List<Text> = [""], used = 0.0
  for piece in pieces(line, font_size) {
    width = text_width(piece, font_size)
    if used + width > line_width {
      lines.push("")
      used = 0.0
    }

    lines[lines.size - 1].add(piece)
    used += width
  }

  lines
}

fn fits(text: Str, font_size: F64) -> Bool { text_width(text, font_size) <= line_width }

// Returns the parts of a word that a line mustn't end inside. What belongs together is only taken
// apart as far as it has to be to fit on a line.
fn pieces(word: Str, font_size: F64) -> List<Text> {
  var pieces = phrases(word)
  for split in Split.all {
    pieces = pieces.flat_map(piece => {
      if fits(piece, font_size) { [piece] } else { split.parts_of(piece) }
    })
  }

  pieces
}

// These go from the least harmful to the most.
type Split = after_no_break_spaces | around_numbers | between_groups_of_digits | anywhere

fn Split.parts_of(self, text: Str) -> List<Text> {
  match self {
    :after_no_break_spaces => runs(
      numbers.split_around(text),
      (left, _) => not is_no_break_space(left),
    ).map(run => run.join(""))
    :around_numbers => numbers.split_around(text)
    :between_groups_of_digits => numbers.split_around_groups(text)
    :anywhere => unicode.graphemes(text).map(grapheme => copy grapheme)
  }
}

// Splits text into the phrases that no-break spaces join, and the tokens between them. A token is a
// number or a grapheme. In a script that has no spaces, a phrase only takes in the nearest token.
fn phrases(text: Str) -> List<Text> {
  runs(numbers.split_around(text), (left, right) => {
    [left, right].any(is_no_break_space) or not [left, right].any(is_unspaced)
  }).flat_map(run => if run.any(token => is_no_break_space(token)) { [run.join("")] } else { run })
}

// Chinese and Japanese characters are the wide ones, apart from full-width digits.
fn is_unspaced(token: Str) -> Bool {
  not numbers.has_digit(token) and token.chars.any(character => {
    unicode.char_width(character) == 2
      or unicode.script(character) is :thai | :lao | :khmer | :myanmar | :tibetan
  })
}

fn runs(tokens: [Text], is_joined: fn(Str, Str) -> Bool) -> List<List<Text>> {
  var runs = List<List<Text>>()
  for at, token in tokens {
    if at == 0 or not is_joined(tokens[at - 1], token) { runs.push([]) }
    runs[runs.size - 1].push(token)
  }

  runs
}

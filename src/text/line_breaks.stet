// Breaks a paragraph into lines that fit on the screen.
import unicode
import unicode/wrapping
import ./widths { line_width, text_width }

pub fn wrap(paragraph: Str, font_size: F64) -> List<Text> {
  if paragraph.is_empty() { return [] }
  wrapping
    .at_spaces(paragraph, line_width, text => text_width(text, font_size))
    .flat_map(line => break_word(line, font_size))
}

// Breaks a line that has no spaces to break at. In Japanese, that's a whole paragraph. One that
// fits is returned whole.
fn break_word(line: Str, font_size: F64) -> List<Text> {
  if fits(line, font_size) { return [line] }

  var lines: List<Text> = [""], used = 0.0
  for piece in pieces(line, font_size) {
    width = text_width(piece, font_size)
    if used + width > line_width {
      lines.push("")
      used = 0.0
    }

    lines[lines.size - 1].add(piece)
    used += width
  }

  lines
}

fn fits(text: Str, font_size: F64) -> Bool { text_width(text, font_size) <= line_width }

pub fn is_no_break_space(text: Str) -> Bool { text is "\u{a0}" | "\u{2007}" | "\u{202f}" }

// Returns the parts of a word that a line mustn't end inside. What belongs together is only taken
// apart as far as it has to be to fit on a line.
fn pieces(word: Str, font_size: F64) -> List<Text> {
  var pieces = phrases(word)
  for split in Split.all {
    pieces = pieces.flat_map(piece => {
      if fits(piece, font_size) { [piece] } else { split.parts_of(piece) }
    })
  }

  pieces
}

// These go from the least harmful to the most.
type Split = after_no_break_spaces | around_numbers | between_groups_of_digits | anywhere

fn Split.parts_of(self, text: Str) -> List<Text> {
  match self {
    :after_no_break_spaces =>
      runs(tokens(text), (left, _) => not is_no_break_space(left)).map(run => run.join(""))
    :around_numbers => tokens(text)
    :between_groups_of_digits => tokens(text, joins_groups: false)
    :anywhere => unicode.graphemes(text).map(grapheme => copy grapheme)
  }
}

// Splits text into the phrases that no-break spaces join, and the tokens between them. In a script
// that has no spaces, a phrase only takes in the nearest character.
fn phrases(text: Str) -> List<Text> {
  runs(tokens(text), (left, right) => {
    [left, right].any(is_no_break_space) or not [left, right].any(is_unspaced)
  }).flat_map(run => if run.any(token => is_no_break_space(token)) { [run.join("")] } else { run })
}

// Chinese and Japanese characters are the wide ones, apart from full-width digits.
fn is_unspaced(token: Str) -> Bool {
  role_of(token) != :digit and token.chars.any(character => {
    unicode.char_width(character) == 2
      or unicode.script(character) is :thai | :lao | :khmer | :myanmar | :tibetan
  })
}

fn runs(tokens: [Text], is_joined: fn(Str, Str) -> Bool) -> List<List<Text>> {
  var runs = List<List<Text>>()
  for at, token in tokens {
    if at == 0 or not is_joined(tokens[at - 1], token) { runs.push([]) }
    runs[runs.size - 1].push(token)
  }

  runs
}

// Splits text into whole numbers, and the graphemes between them. With `joins_groups`, a no-break
// space between two digits is part of their number.
pub fn tokens(text: Str, joins_groups: Bool = true) -> List<Text> {
  graphemes = unicode.graphemes(text).list()
  roles = graphemes.map(grapheme => {
    if joins_groups and is_no_break_space(grapheme) { Role.separator } else { role_of(grapheme) }
  })

  var tokens = List<Text>(), at = 0
  while at < graphemes.size {
    count = max(number_length(roles[at..]), 1)
    tokens.push(graphemes[at..at + count].join(""))
    at += count
  }

  tokens
}

// What a grapheme can be in a number such as 1.6×10¹⁵.
type Role = digit | separator | times | raised | other

fn role_of(grapheme: Str) -> Role {
  if grapheme.chars.any(character => character is '0'..='9' | '０'..='９') { return :digit }
  match grapheme {
    "," | "." | "，" | "．" => :separator
    "×" => :times
    "⁰" | "¹" | "²" | "³" | "⁴" | "⁵" | "⁶" | "⁷" | "⁸" | "⁹" | "⁺" | "⁻" => :raised
    else => :other
  }
}

// Counts the graphemes of the number that these begin with, or returns 0 if there's none.
fn number_length(roles: [Role]) -> Int {
  var end = run_end(roles, 0, :digit)
  if end == 0 { return 0 }
  while roles[end..] is [:separator, :digit, ..] { end = run_end(roles, end + 1, :digit) }

  base_end = if roles[end..] is [:times, :digit, ..] {
    run_end(roles, end + 1, :digit)
  } else {
    end
  }

  power_end = run_end(roles, base_end, :raised)
  if power_end > base_end { power_end } else { end }
}

fn run_end(roles: [Role], start: Int, role: Role) -> Int {
  start + (roles[start..].find_where(each => each != role) else roles.size - start)
}

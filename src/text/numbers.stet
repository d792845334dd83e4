// Finds the numbers in a text, so that they can be kept whole.
import unicode
import ./spaces { is_no_break_space }

// Splits text into whole numbers, and the graphemes between them. A no-break space between two
// digits is part of their number, as in 40 000.
pub fn split_around(text: Str) -> List<Text> {
  split_by(text, grapheme => if is_no_break_space(grapheme) {
    :separator
  } else {
    role_of(grapheme)
  })
}

// The same, but a number that has no-break spaces is split into its groups of digits too.
pub fn split_around_groups(text: Str) -> List<Text> { split_by(text, role_of) }

pub fn has_digit(text: Str) -> Bool {
  text.chars.any(character => character is '0'..='9' | '０'..='９')
}

fn split_by(text: Str, classify: fn(Str) -> Role) -> List<Text> {
  graphemes = unicode.graphemes(text).list()
  roles = graphemes.map(classify)

  var parts = List<Text>(), at = 0
  while at < graphemes.size {
    count = max(number_length(roles[at..]), 1)
    parts.push(graphemes[at..at + count].join(""))
    at += count
  }

  parts
}

// What a grapheme can be in a number such as 1.6×10¹⁵.
type Role = digit | separator | times | raised | other

fn role_of(grapheme: Str) -> Role {
  if has_digit(grapheme) { return :digit }
  match grapheme {
    "," | "." | "，" | "．" => :separator
    "×" => :times
    "⁰" | "¹" | "²" | "³" | "⁴" | "⁵" | "⁶" | "⁷" | "⁸" | "⁹" | "⁺" | "⁻" => :raised
    else => :other
  }
}

// Counts the graphemes of the number that these begin with, or returns 0 if there's none.
fn number_length(roles: [Role]) -> Int {
  var end = run_end(roles, 0, :digit)
  if end == 0 { return 0 }
  while roles[end..] is [:separator, :digit, ..] { end = run_end(roles, end + 1, :digit) }

  base_end = if roles[end..] is [:times, :digit, ..] {
    run_end(roles, end + 1, :digit)
  } else {
    end
  }

  power_end = run_end(roles, base_end, :raised)
  if power_end > base_end { power_end } else { end }
}

fn run_end(roles: [Role], start: Int, role: Role) -> Int {
  start + (roles[start..].find_where(each => each != role) else roles.size - start)
}

// Where a word that's too wide for a line can be broken. In Japanese, that's a whole paragraph.
import unicode

// Returns the parts of a word that a line mustn't end inside. Each is a grapheme, or a number that
// fits on a line.
pub fn pieces(word: Str, fits: fn(Str) -> Bool) -> List<Str> {
  tokens(word)
    .flat_map(token => if fits(token) { [token] } else { unicode.graphemes(token).list() })
}

// Splits text into whole numbers, and the graphemes between them.
fn tokens(text: Str) -> List<Str> {
  graphemes = unicode.graphemes(text).list()
  roles = graphemes.map(role_of)
  var tokens = List<Str>(), at = 0, offset = 0
  while at < graphemes.size {
    count = max(number_length(roles[at..]), 1)
    size = graphemes[at..at + count].sum(grapheme => grapheme.size)
    tokens.push(text[offset..offset + size])
    at += count
    offset += size
  }

  tokens
}

// What a grapheme can be in a number such as 1.6×10¹⁵.
type Role = digit | separator | times | raised | other

fn role_of(grapheme: Str) -> Role {
  if grapheme.chars.any(character => character is '0'..='9' | '０'..='９') { return :digit }
  match grapheme {
    "," | "." | "，" | "．" => :separator
    "×" => :times
    "⁰" | "¹" | "²" | "³" | "⁴" | "⁵" | "⁶" | "⁷" | "⁸" | "⁹" | "⁺" | "⁻" => :raised
    else => :other
  }
}

// Counts the graphemes of the number that these begin with, or returns 0 if there's none.
fn number_length(roles: [Role]) -> Int {
  var end = run_end(roles, 0, :digit)
  if end == 0 { return 0 }
  while roles[end..] is [:separator, :digit, ..] { end = run_end(roles, end + 1, :digit) }

  base_end = if roles[end..] is [:times, :digit, ..] {
    run_end(roles, end + 1, :digit)
  } else {
    end
  }

  power_end = run_end(roles, base_end, :raised)
  if power_end > base_end { power_end } else { end }
}

fn run_end(roles: [Role], start: Int, role: Role) -> Int {
  start + (roles[start..].find_where(each => each != role) else roles.size - start)
}

// These tests break their text as a film does, by putting it on an object's pages.
import ../captions { pages }
import ../exhibit { Comparison, Object }
import ../samples { object }

type Piece = word | space | long_word | chinese | digits | no_break

test "nothing is lost from a caption, and every line fits" (pieces: List<Piece>) {
  caption = pieces
    .map(piece => match piece {
      :word => "krill"
      :space => " a"
      :long_word => "W".repeat(30)
      :chinese => "磷虾".repeat(9)
      :digits => "1234567890".repeat(3)
      :no_break => "\u{a0}"
    })
    .join("")

  lines = pages(object("6 cm", caption: caption.trim())).flat_map(page => page.lines)
  expect lines.join("").replace(" ", "") == caption.replace(" ", "")
  expect lines.all(line => 0.0 < text_width(line, 24.0) <= 1120.0)
}

// The lines that a text takes, which have to be the same as a caption and as a comparison.
fn lines_of(text: Str) -> List<Text> {
  comparisons = [Comparison { smaller: 0, words: text }]
  found = pages(Object { ..object("6 cm", caption: text), comparisons })
  lines = found.filter(page => page.comparison is none).flat_map(page => page.lines)
  expect found.filter(page => page.comparison == 0).flat_map(page => page.lines) == lines
  lines
}

fn fits_a_line(text: Str) -> Bool { text_width(text, 24.0) <= 1120.0 }

// Fills each line with as many of the pieces as it can hold.
fn filled_lines(pieces: [Text], separator: Str = "") -> List<Text> {
  var lines = List<Text>()
  for piece in pieces {
    if lines.last() is some(line) and fits_a_line("{line}{separator}{piece}") {
      lines[lines.size - 1].add(separator + piece)
    } else {
      lines.push(piece)
    }
  }

  lines
}

fn characters(text: Str) -> List<Text> { text.char_list().map(character => "{character}") }

type DigitCount = Int where 1 <= it <= 45
type Groups = List<(Separator, DigitCount)> where it.size <= 3
type Filler = Int where 1 <= it <= 90

table Separator | mark: Str {
  comma         | ","
  point         | "."
  wide_comma    | "，"
  wide_point    | "．"
}

table Power | raised: Str {
  of_ten    | "×10¹⁵"
  negative  | "×10⁻⁹"
  bare      | "²⁰³⁴⁶⁷⁸"
}

// What comes after a number, and is no part of it.
table Ending | marks: Str {
  nothing    | ""
  comma      | ","
  point      | "．"
  times      | "×"
  percent    | "%"
}

data Number { first: DigitCount, groups: Groups, power: Power?, is_full_width: Bool }

fn Number.written(self) -> Text {
  digits = characters(if @is_full_width { "９０１２３４５６７８" } else { "9012345678" })
  var text = List.filled_by(@first, at => copy digits[at % 10]).join("")
  for (separator, count) in @groups { text.add(separator.mark + digits[count % 10].repeat(count)) }
  text + (@power?.raised else "")
}

test "lines are as full as they can be without cutting a number that fits on one" (
  parts: List<(Filler, Number, Ending)>,
  is_japanese: Bool,
) {
  var pieces = List<Text>()
  for (filler, number, ending) in parts {
    pieces.append(List.filled<Text>(filler, if is_japanese { "約" } else { "ก" }))
    written = number.written()
    pieces.append(if fits_a_line(written) { [written] } else { characters(written) })
    pieces.append(characters(ending.marks))
  }

  expect lines_of(pieces.join("")) == filled_lines(pieces)
}

test "a number is whole wherever the end of a line falls in it" {
  number = each("500", "５００", "1,600.25", "１，６００．５", "1.6×10¹⁵", "2×10⁻⁹", "10²³")
  for before in 0..260 {
    pieces = List.filled<Text>(before, "i") + [number] + List.filled<Text>(50, "匹")
    expect lines_of(pieces.join("")) == filled_lines(pieces)
  }
}

test "numbers that are only next to each other can go on different lines" {
  parts =
    each<List<Text>>(["12", "、", "34"], ["12", "×", "34"], ["12", ".", ".", "34"], ["2³", "45"])
  for before in 130..150 {
    pieces = List.filled<Text>(before, "i") + parts + List.filled<Text>(50, "匹")
    expect lines_of(pieces.join("")) == filled_lines(pieces)
  }
}

test "only a number that's wider than a whole line is cut" {
  expect lines_of("約{"7".repeat(82)}") == ["約", "7".repeat(82)]
  expect lines_of("約{"7".repeat(83)}") == ["約{"7".repeat(80)}", "777"]
}

table NoBreak | space: Str {
  ordinary    | "\u{a0}"
  figure      | "\u{2007}"
  narrow      | "\u{202f}"
}

table Joinable | text: Str {
  group        | "000"
  decimal      | "１．５"
  word         | "krill"
  kanji        | "匹"
}

type Links = List<(NoBreak, Joinable)> where 1 <= it.size <= 6

data Phrase { first: Joinable, links: Links }

fn Phrase.written(self) -> Text {
  @first.text + @links.map(((no_break, part)) => no_break.space + part.text).join("")
}

test "what no-break spaces join stays on one line, in text with or without other spaces" (
  parts: List<(Filler, Phrase)>,
  has_spaces: Bool,
) {
  var pieces = List<Text>()
  for (filler, phrase) in parts {
    pieces.append(List.filled<Text>(filler, if has_spaces { "a" } else { "約" }))
    pieces.push(phrase.written())
  }

  separator = if has_spaces { " " } else { "" }
  expect lines_of(pieces.join(separator)) == filled_lines(pieces, separator)
}

test "a sentence of no-break spaces breaks after one, and not inside a word or a number" {
  space = each(NoBreak.all).space
  for before in 40..80 {
    words =
      List.filled<Text>(before, "i") + ["environ", "40{space}000{space}000", "de", "crevettes"]
    pieces = (words + words).map(word => word + space) + ["Fin."]
    expect lines_of(pieces.join("")) == filled_lines(pieces)
  }
}

test "a number with no-break spaces is whole inside a word that's too wide" {
  (letter, number) =
    each(("ก", "40\u{a0}000\u{202f}000"), ("ก", "150\u{a0}kg"), ("é", "40\u{a0}000\u{202f}000"))
  for before in 50..80 {
    pieces = List.filled<Text>(before, letter) + [number] + List.filled<Text>(70, letter)
    expect lines_of(pieces.join("")) == filled_lines(pieces)
  }
}

test "a number with no-break spaces that's wider than a line breaks between its groups" {
  lines = lines_of(List.filled(40, "123").join("\u{a0}"))
  expect lines.map(line => line.count("123")) == [23, 17]
}

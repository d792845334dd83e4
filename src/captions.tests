import ./exhibit { Comparison }
import ./samples { object }

test "the name and size are read along with the caption" {
  expect pages(object("6 cm")) == [Page { lines: [], characters: 9 }]
  expect pages(object("6 cm", caption: "It swims."))
    == [Page { lines: ["It swims."], characters: 18 }]
  expect pages(object("6 cm", caption: "磷虾"))[0].characters == 13
}

test "a long caption goes on to more pages, with its words whole" {
  caption = List.filled(100, "plankton").join(" ")
  found = pages(object("6 cm", caption: caption))
  expect found.map(page => page.lines.size) == [2, 2, 2, 2, 2]
  expect found.flat_map(page => page.lines).join(" ") == caption
}

test "each comparison starts a new page, after the caption's or the name's" {
  (caption, lines) = each<(Str, List<Text>)>(("", []), ("It swims.", ["It swims."]))
  long = List.filled(30, "plankton").join(" ")
  comparisons = [long, "Big."].map(words => Comparison { smaller: 0, words })
  found = pages(Object { ..object("6 cm", caption: caption), comparisons })
  expect found.map(page => page.comparison) == [none, 0, 0, 1]
  expect found[0] == Page { lines, characters: 9 + caption.size }
  expect (found[1].lines + found[2].lines).join(" ") == long
  expect found[3] == Page { lines: ["Big."], characters: 4, comparison: 1 }
}

type Piece = word | space | long_word | chinese

test "nothing is lost from a caption, and every line fits" (pieces: List<Piece>) {
  caption = pieces
    .map(piece => match piece {
      :word => "krill"
      :space => " a"
      :long_word => "W".repeat(30)
      :chinese => "磷虾".repeat(9)
    })
    .join("")

  lines = pages(object("6 cm", caption: caption.trim())).flat_map(page => page.lines)
  expect lines.join("").replace(" ", "") == caption.replace(" ", "")
  expect lines.all(line => 0.0 < text_width(line, 24.0) <= 1120.0)
}

// The lines that a text takes, which have to be the same as a caption and as a comparison.
fn lines_of(text: Str) -> List<Text> {
  comparisons = [Comparison { smaller: 0, words: text }]
  found = pages(Object { ..object("6 cm", caption: text), comparisons })
  lines = found.filter(page => page.comparison is none).flat_map(page => page.lines)
  expect found.filter(page => page.comparison == 0).flat_map(page => page.lines) == lines
  lines
}

fn fits_a_line(text: Str) -> Bool { text_width(text, 24.0) <= 1120.0 }

// Fills each line with as many of the pieces as it can hold.
fn filled_lines(pieces: [Text]) -> List<Text> {
  var lines = List<Text>()
  for piece in pieces {
    if lines.last() is some(line) and fits_a_line("{line}{piece}") {
      lines[lines.size - 1].add(piece)
    } else {
      lines.push(piece)
    }
  }

  lines
}

fn characters(text: Str) -> List<Text> { text.char_list().map(character => "{character}") }

type DigitCount = Int where 1 <= it <= 45
type Groups = List<(Separator, DigitCount)> where it.size <= 3
type Filler = Int where 1 <= it <= 90

table Separator | mark: Str {
  comma         | ","
  point         | "."
  wide_comma    | "，"
  wide_point    | "．"
}

table Power | raised: Str {
  of_ten    | "×10¹⁵"
  negative  | "×10⁻⁹"
  bare      | "²⁰³⁴⁶⁷⁸"
}

// What comes after a number, and is no part of it.
table Ending | marks: Str {
  nothing    | ""
  comma      | ","
  point      | "．"
  times      | "×"
  percent    | "%"
}

data Number { first: DigitCount, groups: Groups, power: Power?, is_full_width: Bool }

fn Number.written(self) -> Text {
  digits = characters(if @is_full_width { "９０１２３４５６７８" } else { "9012345678" })
  var text = List.filled_by(@first, at => copy digits[at % 10]).join("")
  for (separator, count) in @groups { text.add(separator.mark + digits[count % 10].repeat(count)) }
  text + (@power?.raised else "")
}

test "lines are as full as they can be without cutting a number that fits on one" (
  parts: List<(Filler, Number, Ending)>,
  is_japanese: Bool,
) {
  var pieces = List<Text>()
  for (filler, number, ending) in parts {
    pieces.append(List.filled<Text>(filler, if is_japanese { "約" } else { "ก" }))
    written = number.written()
    pieces.append(if fits_a_line(written) { [written] } else { characters(written) })
    pieces.append(characters(ending.marks))
  }

  expect lines_of(pieces.join("")) == filled_lines(pieces)
}

test "a number is whole wherever the end of a line falls in it" {
  number = each("500", "５００", "1,600.25", "１，６００．５", "1.6×10¹⁵", "2×10⁻⁹", "10²³")
  for before in 0..260 {
    pieces = List.filled<Text>(before, "i") + [number] + List.filled<Text>(50, "匹")
    expect lines_of(pieces.join("")) == filled_lines(pieces)
  }
}

test "numbers that are only next to each other can go on different lines" {
  parts =
    each<List<Text>>(["12", "、", "34"], ["12", "×", "34"], ["12", ".", ".", "34"], ["2³", "45"])
  for before in 130..150 {
    pieces = List.filled<Text>(before, "i") + parts + List.filled<Text>(50, "匹")
    expect lines_of(pieces.join("")) == filled_lines(pieces)
  }
}

test "only a number that's wider than a whole line is cut" {
  expect lines_of("約{"7".repeat(82)}") == ["約", "7".repeat(82)]
  expect lines_of("約{"7".repeat(83)}") == ["約{"7".repeat(80)}", "777"]
}

import ./exhibit { Comparison }
import ./samples { object }

test "the name and size are read along with the caption" {
  expect pages(object("6 cm")) == [Page { lines: [], characters: 9 }]
  expect pages(object("6 cm", caption: "It swims."))
    == [Page { lines: ["It swims."], characters: 18 }]
  expect pages(object("6 cm", caption: "磷虾"))[0].characters == 13
}

test "a long caption goes on to more pages, with its words whole" {
  caption = List.filled(100, "plankton").join(" ")
  found = pages(object("6 cm", caption: caption))
  expect found.map(page => page.lines.size) == [2, 2, 2, 2, 2]
  expect found.flat_map(page => page.lines).join(" ") == caption
}

test "each comparison starts a new page, after the caption's or the name's" {
  (caption, lines) = each<(Str, List<Text>)>(("", []), ("It swims.", ["It swims."]))
  long = List.filled(30, "plankton").join(" ")
  comparisons = [long, "Big."].map(words => Comparison { smaller: 0, words })
  found = pages(Object { ..object("6 cm", caption: caption), comparisons })
  expect found.map(page => page.comparison) == [none, 0, 0, 1]
  expect found[0] == Page { lines, characters: 9 + caption.size }
  expect (found[1].lines + found[2].lines).join(" ") == long
  expect found[3] == Page { lines: ["Big."], characters: 4, comparison: 1 }
}

type Piece = word | space | long_word | chinese

test "nothing is lost from a caption, and every line fits" (pieces: List<Piece>) {
  caption = pieces
    .map(piece => match piece {
      :word => "krill"
      :space => " a"
      :long_word => "W".repeat(30)
      :chinese => "磷虾".repeat(9)
    })
    .join("")

  lines = pages(object("6 cm", caption: caption.trim())).flat_map(page => page.lines)
  expect lines.join("").replace(" ", "") == caption.replace(" ", "")
  expect lines.all(line => 0.0 < text_width(line, 24.0) <= 1120.0)
}

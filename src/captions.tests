import ./samples { object }

test "the name and size are read along with the caption" {
  expect pages(object("6 cm")) == [Page { lines: [], characters: 9 }]
  expect pages(object("6 cm", caption: "It swims."))
    == [Page { lines: ["It swims."], characters: 18 }]
  expect pages(object("6 cm", caption: "磷虾"))[0].characters == 13
}

test "a long caption goes on to more pages, with its words whole" {
  caption = List.filled(100, "plankton").join(" ")
  found = pages(object("6 cm", caption: caption))
  expect found.map(page => page.lines.size) == [2, 2, 2, 2, 2]
  expect found.flat_map(page => page.lines).join(" ") == caption
}

type Piece = word | space | long_word | chinese

test "nothing is lost from a caption, and every line fits" (pieces: List<Piece>) {
  caption = pieces
    .map(piece => match piece {
      :word => "krill"
      :space => " a"
      :long_word => "W".repeat(30)
      :chinese => "磷虾".repeat(9)
    })
    .join("")

  lines = pages(object("6 cm", caption: caption.trim())).flat_map(page => page.lines)
  expect lines.join("").replace(" ", "") == caption.replace(" ", "")
  expect lines.all(line => 0.0 < text_width(line, 24.0) <= 1120.0)
}

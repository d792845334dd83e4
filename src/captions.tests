import ./exhibit { Comparison }
import ./samples { object }
import ./text/widths { text_width }

test "the name and size are read along with the caption" {
  expect pages(object("6 cm")) == [Page { lines: [], characters: 9 }]
  expect pages(object("6 cm", caption: "It swims."))
    == [Page { lines: ["It swims."], characters: 18 }]
  expect pages(object("6 cm", caption: "磷虾"))[0].characters == 13
}

test "a long caption goes on to more pages, with its words whole" {
  caption = List.filled(100, "plankton").join(" ")
  found = pages(object("6 cm", caption: caption))
  expect found.map(page => page.lines.size) == [2, 2, 2, 2, 2]
  expect found.flat_map(page => page.lines).join(" ") == caption
}

test "each comparison starts a new page, after the caption's or the name's" {
  (caption, lines) = each<(Str, List<Text>)>(("", []), ("It swims.", ["It swims."]))
  long = List.filled(30, "plankton").join(" ")
  comparisons = [long, "Big."].map(words => Comparison { smaller: 0, words })
  found = pages(Object { ..object("6 cm", caption: caption), comparisons })
  expect found.map(page => page.comparison) == [none, 0, 0, 1]
  expect found[0] == Page { lines, characters: 9 + caption.size }
  expect (found[1].lines + found[2].lines).join(" ") == long
  expect found[3] == Page { lines: ["Big."], characters: 4, comparison: 1 }
}

test "a no-break space is one character to read, and as wide as a space or a digit" {
  (space, like) = each(("\u{a0}", " "), ("\u{202f}", " "), ("\u{2007}", "0"))
  expect pages(object("6 cm", caption: "40{space}000"))[0].characters == 15
  expect text_width(space, 24.0) == text_width(like, 24.0)
}

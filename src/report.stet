// What the command prints for the curator.
import unicode
import ./exhibit { Exhibit }
import ./gaps { MaxRatio }
import ./units

pub fn running_order(exhibit: Exhibit) -> Text {
  var rows: List<List<Text>> = [["Object", "Size"]]
  for object in exhibit.objects { rows.push([object.name, object.size.label]) }
  unicode.format_table(rows, [])
}

pub fn gap_list(exhibit: Exhibit, max_ratio: MaxRatio) -> Text {
  found = gaps.find(exhibit.objects, max_ratio)
  too_large = "more than {units.number_text(max_ratio)} times the size of the one before it"
  if found.is_empty() { return "No gaps: no object is {too_large}.\n" }

  var rows: List<List<Text>> = [["After", "Before", "Jump", "Add objects of about"]]
  for gap in found {
    rows.push([
      exhibit.objects[gap.larger - 1].name,
      exhibit.objects[gap.larger].name,
      "×{units.rough_number_text(gap.ratio)}",
      gap.suggested_meters.map(units.rough_length_text).join(", "),
    ])
  }

  "{found.size.with_noun("gap")}, where an object is {too_large}:\n{unicode.format_table(rows, [])}"
}

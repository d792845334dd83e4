// What the command prints for the curator.
import unicode
import ./exhibit { Exhibit }

pub fn running_order(exhibit: Exhibit) -> Text {
  var rows: List<List<Text>> = [["Object", "Size"]]
  for object in exhibit.objects { rows.push([object.name, object.size.label]) }
  unicode.format_table(rows, [])
}

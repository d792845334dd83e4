import ./exhibit { Comparison, Exhibit, Object }
import ./film { Film }
import ./samples { object }
import ./screening { brisk }

// Compares the last object with the first.
fn copies_for(take objects: List<Object>) -> Copies {
  last = objects.size - 1
  objects[last].comparisons = [Comparison { smaller: 0, words: "Big." }]
  arrange(Film.shortest(Exhibit.new("", objects), brisk).scenes, last, 0)
}

test "a copy is turned only if its measured side lies across the row" {
  (smaller, width, height, is_copy_upright) = each(
    ("1 m long", 2, 1, false),
    ("1 m long", 1, 2, true),
    ("1 m across", 1, 1, false),
    ("1 m wide", 1, 2, false),
    ("1 m tall", 2, 1, true),
  )
  (larger, is_upright) = each(("8 m long", false), ("8 m deep", true))
  :drawn(row) = copies_for([object(smaller, width, height), object(larger)]) else panic("it fits")
  expect row.is_upright == is_upright and row.is_turned == (is_upright != is_copy_upright)
}

test "a whole number of copies has no sliver after it" {
  whole = each(2..60)
  (size, count) = each(("{whole * 7} cm", whole), ("{whole * 7}.001 cm", whole + 1))
  expect copies_for([object("7 cm"), object(size)]) is :drawn(row) and row.count == count
}

// The tower is 360 pixels tall as its first page begins, and 360 / 1.06 as its last one ends.
const tower_size = "9000 m tall"

test "copies are too small if their measured side ends under 2 pixels, however long the other is" {
  (tower, width) = (object(tower_size, 1, 9), each(1, 20))
  expect copies_for([object("53 m tall", width, 1), tower]) is :drawn(_)
  expect copies_for([object("52.99 m tall", width, 1), tower]) is :too_small
}

test "copies are too small if they end under 2 pixels thick, in a level row or an upright one" {
  larger = each(object(tower_size, 1, 9), object("9000 m wide", 1, 1))
  is_copy_upright = each(false, true)
  for (hundredths, is_drawn) in [(5300, true), (5299, false)] {
    smaller = if is_copy_upright {
      object("500 m tall", hundredths, 50_000)
    } else {
      object("500 m wide", 50_000, hundredths)
    }

    found = copies_for([smaller, larger])
    expect if is_drawn { found is :drawn(_) } else { found is :too_small }
  }
}

test "copies that are too small aren't said to have no room" {
  expect copies_for([object("1 m tall", 5000, 1), object(tower_size, 1, 9)]) is :too_small
}

test "a level row can be as high as a neighbor that reaches the ceiling" {
  size = each(1..100)
  expect copies_for([object("{size} m wide", 3, 7), object("{size}.5 m", 9, 1)]) is :drawn(_)
}

test "a level row has no room if it's over 360 pixels high as the first page begins" {
  // The block reaches the ceiling, so 100 m is 360 pixels.
  block = object("100 m wide", 1, 1)
  expect copies_for([object("10 m tall", 1000, 100), block]) is :drawn(_)
  expect copies_for([object("10 m tall", 1001, 100), block]) is :no_room
}

test "an upright row can touch the neighbor's box, but not overlap it" {
  // The neighbor ends 120 m before the mast, and so 130 m before its middle.
  mast = object("1000 m tall", 2, 100)
  expect copies_for([object("20 m tall", 2600, 200), mast]) is :drawn(_)
  expect copies_for([object("20 m tall", 2601, 200), mast]) is :no_room
}

test "a row has room up to the neighbor's box, the screen's edge and the ceiling" {
  (view, neighbor) =
    (View { left: 100.0, width: 1280.0 }, Place { left: 180.0, width: 20.0, height: 1.0 })
  largest = Place { left: 200.0, width: 1180.0, height: 360.0 }
  expect has_room(largest, neighbor, view)
  expect not has_room(Place { ..largest, left: 199.99 }, neighbor, view)
  expect not has_room(Place { ..largest, left: 200.01 }, neighbor, view)
  expect not has_room(Place { ..largest, height: 360.01 }, neighbor, view)
}

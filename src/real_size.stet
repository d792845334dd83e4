// An object's real size, as the curator writes it: "6 cm", "1.1 m tall" or "10.9 km deep".
import ./text/spaces
import ./units { Length, Unit }

// This is far wider than nature's range, and narrow enough that the camera's sums can't overflow.
pub type Meters = F64 where 1e-50 <= it <= 1e50

// A side of the box around an outline.
pub type Side = width | height | longest

// The word that says which side was measured.
pub table Direction | side: Side {
  long              | :longest
  across            | :longest
  wide              | :width
  tall              | :height
  high              | :height
  deep              | :height
}

// `stated` and `direction` are as the curator wrote them, and the rest follows from those.
pub data RealSize { stated: Length, direction: Direction?, meters: Meters, side: Side, label: Text }

pub table SizeError | message: Str {
  malformed         | "expected a number and a unit, such as 6 cm or 8849 m tall"
  unknown_unit      | "the unit has to be fm, pm, nm, µm, um, mm, cm, m, km, au or ly"
  unknown_direction | "the word after the unit has to be long, across, wide, tall, high or deep"
  out_of_range      | "a size has to be from 1e-50 m to 1e50 m"
}

const number_characters = ascii_set("0123456789.,eE+-")
const no_break_space = "{spaces.no_break}"

pub fn RealSize.parse(written: Str) -> RealSize {
  text = written.replace(no_break_space, " ")
  trimmed = text.trim()
  number_end = trimmed.skip(0, number_characters)

  // A comma is refused here, since 1,500 means one and a half in much of the world.
  amount = trimmed[..number_end].to_float() else fail SizeError.malformed
  (symbol, direction) = unit_and_direction(trimmed[number_end..])
  unit = Unit.from_symbol(symbol) else fail SizeError.unknown_unit
  meters = Meters.of(unit.to_meters(amount)) else fail SizeError.out_of_range

  stated = Length { amount, unit }
  side = direction?.side else :longest
  RealSize { stated, direction, meters, side, label: label(stated, direction) }
}

pub fn label(length: Length, direction: Direction?) -> Text {
  if direction is some(word) { "{length.text()} {word.name}" } else { length.text() }
}

fn unit_and_direction(text: Str) -> (Str, Direction?) {
  match text.words().list() {
    [symbol] => (symbol, none)
    [symbol, word] => (symbol, Direction.from_name(word) else fail SizeError.unknown_direction)
    else => fail SizeError.malformed
  }
}

// Estimates how many pixels wide text is on the screen.
import unicode
import ../camera
import ./spaces

pub const line_width = camera.screen_width - 2.0 * camera.margin

// Returns the preferred font size, or a smaller one if a line would be too wide in it.
pub fn size_to_fit(line: Str, preferred: F64, width: F64 = line_width) -> F64 {
  if text_width(line, preferred) <= width { preferred } else { width / text_width(line, 1.0) }
}

// The viewer chooses the font, so this is an estimate for Helvetica or Arial that errs on the wide
// side.
pub fn text_width(text: Str, size: F64) -> F64 {
  F64(text.char_list().sum(sixteenths_wide)) * size / 16.0
}

fn sixteenths_wide(character: Char) -> Int {
  match character {
    ' ' | '.' | ',' | '\'' | 'f' | 'i' | 'j' | 'l' | 't' | 'I' => 5
    'm' | 'w' | 'M' | 'W' | '@' | '%' | '—' | '…' => 16
    'a'..='z' | '0'..='9' => 9
    spaces.no_break | spaces.narrow_no_break => 5
    spaces.figure => 9
    'A'..='Z' => 13
    else => match unicode.char_width(character) {
      0 => 0
      1 => if unicode.is_upper(character) { 15 } else { 11 }
      else => 18
    }
  }
}

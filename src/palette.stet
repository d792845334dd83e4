// Chooses the colors that an object, its lines and its words are drawn in.
import colors { Color }
import ./film { Film }

// In Oklab, where black is 0 and white is 1. Pure red is just above this.
const least_lightness = 0.62

// For objects with no color of their own. Neighbors contrast.
const usual_colors = [
  colors.rgb(0x7f, 0xe0, 0xa8),
  colors.rgb(0xff, 0xd2, 0x7a),
  colors.rgb(0x7c, 0xc8, 0xff),
  colors.rgb(0xff, 0x9c, 0x8a),
  colors.rgb(0xc9, 0xb0, 0xff),
]

pub fn fill_of(film: Film, scene: Size) -> Color {
  film.scenes[scene].object.color else usual_colors[scene % usual_colors.size]
}

// Lines and words have to show against the dark water, so a dark color has white added for them.
pub fn ink_of(film: Film, scene: Size) -> Color {
  var ink = fill_of(film, scene)
  while ink.to_oklab().0 < least_lightness {
    ink = colors.rgb(lighter(ink.red()), lighter(ink.green()), lighter(ink.blue()))
  }

  ink
}

fn lighter(channel: u8) -> u8 { channel.saturating_add(5) }

test "the colors that the program chooses are light enough to show on dark water" {
  expect usual_colors.all(color => color.to_oklab().0 > 0.7)
}

// How the world, which is in meters, appears on the screen, which is in pixels.

pub const screen_width = 1280.0
pub const screen_height = 720.0
pub const margin = 80.0

// Objects stand on the floor and stay below the ceiling, clear of the caption and the ruler.
pub const ceiling = 205.0
pub const floor = 565.0

// The stretch of floor between the screen's two edges, in meters. Everything in a frame is drawn
// through one View, which is what keeps it in proportion.
pub data View { left: F64, width: F64 }

pub fn View.centered(middle: F64, width: F64) -> View { View { left: middle - width / 2.0, width } }

pub fn View.right(self) -> F64 { @left + @width }

pub fn View.pixels(self, meters: F64) -> F64 { meters / @width * screen_width }

pub fn View.screen_x(self, position: F64) -> F64 { @pixels(position - @left) }

// Returns the narrowest view's width in which a box fits inside the margins and under the ceiling.
pub fn width_to_fit(width: F64, height: F64) -> F64 {
  max(width / (screen_width - 2.0 * margin), height / (floor - ceiling)) * screen_width
}

// Returns the view that's a fraction of the way to `target`. Equal fractions zoom by equal factors.
// Both edges cover the same share of their way, so whatever both views show never leaves the
// screen.
pub fn View.toward(self, target: View, fraction: F64) -> View {
  growth = (target.width / @width).ln()
  share = if growth == 0.0 { fraction } else { (growth * fraction).expm1() / growth.expm1() }
  View {
    left: @left + (target.left - @left) * share,
    width: @width + (target.width - @width) * share,
  }
}

// Rises smoothly from 0 at `low` to 1 at `high`, and is flat outside them.
pub fn ease(value: F64, low: F64 = 0.0, high: F64 = 1.0) -> F64 {
  t = ((value - low) / (high - low)).clamp(0.0, 1.0)
  t * t * (3.0 - 2.0 * t)
}

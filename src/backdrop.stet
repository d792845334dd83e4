// The water and the floor behind the objects.
import markup
import ./camera { View, ease, floor, screen_height, screen_width }

const rings_per_power = 4.0

pub fn draw(view: View) -> Html {
  """
    <linearGradient id="sea" x2="0" y2="1"><stop stop-color="#04121f"/><stop offset="1" stop-color="#0b3a58"/></linearGradient>
    <rect width="{screen_width}" height="{floor}" fill="url(#sea)"/>
    <g fill="none" stroke="#7cc8ff">{ring_radii(view).map(radius => draw_ring(radius, view))}</g>
    <rect y="{floor}" width="{screen_width}" height="{screen_height - floor}" fill="#030d17"/>
    """
}

// Rings around the smallest object shrink with the zoom, which shows the camera's speed where
// there's nothing else to see. This returns the radii from 1 to 10,000 pixels.
fn ring_radii(view: View) -> List<F64> {
  phase = (view.pixels(1.0).log10() * rings_per_power).floor_mod(1.0)
  List.filled_by(16, ring => 10.0.pow((F64(ring) + phase) / rings_per_power))
}

fn draw_ring(radius: F64, view: View) -> Html {
  opacity = 0.18 * ease(radius, 10.0, 120.0) * (1.0 - ease(radius, 1000.0, 3000.0))
  if opacity == 0.0 { return "" }
  """
    <circle cx="{view.screen_x(0.0).round_to(2)}" cy="{floor}" r="{radius.round_to(2)}" opacity="{opacity.round_to(3)}"/>
    """
}

test "the rings shrink as the objects do" {
  after = ring_radii(View { left: 0.0, width: 9.0 })
  for radius in ring_radii(View { left: 0.0, width: 3.0 }).filter(each => each > 3.0) {
    expect after.any(shrunk => shrunk.is_near(radius / 3.0, 1e-6))
  }
}

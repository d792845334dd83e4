// The ruler along the bottom of the screen. Its zero stays put, and its ticks slide toward that as
// the camera pulls back, shrinking and fading as they crowd together.
import markup
import ./camera { View, ease, margin, screen_width }
import ./units { Unit, number_text }

const length = screen_width - 2.0 * margin
const top = 620.0

// `amount` is in the ruler's unit. `offset` is the pixels from zero, and `spacing` is the pixels
// between ticks whose amounts are at least as round as this one's.
data Tick { amount: F64, offset: F64, spacing: F64 }

// Each divides the one before it, so no tick has to move when the finer ones fade away.
const round_numbers = [1000, 500, 100, 50, 10, 5, 1]

// The ruler changes to a larger unit once it can show two of them.
fn unit_for(view: View) -> Unit {
  Unit.largest_within(view.width * length / screen_width / 2.0)
}

fn ticks(view: View, unit: Unit) -> List<Tick> {
  unit_pixels = view.pixels(unit.to_meters(1.0))

  // The finest step is the power of ten that cuts the ruler into 100 to 1,000 parts.
  exponent =
    ((length / unit_pixels).log10().floor() - 2.0).to_int() else panic("a view has a width")
  step = unit_pixels * F64.from_decimal(1, exponent)

  var ticks = List<Tick>(), count = 0
  while F64(count) * step <= length {
    roundness = round_numbers.first_where(number => count % number == 0) else panic("1 divides it")
    amount = F64.from_decimal(count, exponent)
    ticks.push(Tick { amount, offset: F64(count) * step, spacing: F64(roundness) * step })
    count += 1
  }

  ticks
}

pub fn draw(view: View) -> Html {
  unit = unit_for(view)
  all = ticks(view, unit)
  """
    <g class="ruler" fill="#c5d9e6" font-size="16">
    <g stroke="#c5d9e6" stroke-width="1.2">
    <path d="M{margin} {top}h{length}"/>{all.filter_map(draw_mark)}
    </g>
    <g text-anchor="middle">{all.filter_map(tick => draw_number(tick, unit))}</g>
    <text x="{margin}" y="698"><tspan font-size="22" fill="#eef6fa">{unit.plural}</tspan><tspan dx="12">{unit.hint}</tspan></text>
    </g>
    """
}

fn draw_mark(tick: Tick) -> Html? {
  opacity = ease(tick.spacing, 4.0, 12.0).round_to(2)
  if opacity == 0.0 { return none }
  height = (min(tick.spacing, 250.0).sqrt() * 1.3).round_to(2)
  """
    <path d="M{(margin + tick.offset).round_to(2)} {top}v{height}" opacity="{opacity}"/>
    """
}

fn draw_number(tick: Tick, unit: Unit) -> Html? {
  opacity = ease(tick.spacing, 105.0, 130.0).round_to(2)
  if opacity == 0.0 { return none }
  """
    <text class="tick" x="{(margin + tick.offset).round_to(2)}" y="{top + 40.0}" opacity="{opacity}">{number_text(tick.amount)} {unit.symbol}</text>
    """
}

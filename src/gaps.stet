// Finds where two neighbors are too different in size for a visitor to compare them.
import ./exhibit { Object }

// How many times larger than its neighbor an object may be.
pub type MaxRatio = F64 where 2.0 <= it <= 1e100, "has to be from 2 to 1e100"

// `larger` is the position of the object that ends the gap.
pub data Gap { larger: Size, ratio: F64, suggested_meters: List<F64> }

// Without this, rounding could make a step of exactly the largest ratio count as a gap.
const rounding_allowance = 1.000_000_000_001

spec fn ends_a_gap(objects: [Object], at: Int, max_ratio: F64) -> Bool {
  1 <= at < objects.size
    and objects[at].size.meters / objects[at - 1].size.meters > max_ratio * 1.000_000_000_001
}

fn is_gap(ratio: F64, max_ratio: MaxRatio) -> Bool { ratio > max_ratio * rounding_allowance }

pub fn has_none(sizes: [F64], max_ratio: MaxRatio) -> Bool {
  for at in 1..sizes.size {
    if is_gap(sizes[at] / sizes[at - 1], max_ratio) { return false }
  }

  true
}

// The objects are in order of size.
pub fn find(objects: [Object], max_ratio: MaxRatio) -> List<Gap> {
  claim every gap in result { ends_a_gap(objects, gap.larger, max_ratio) }
  claim every at in 1..objects.size {
    if ends_a_gap(objects, at, max_ratio) {
      any gap in result { gap.larger == at }
    }
  }

  var gaps = List<Gap>()
  for larger in 1..objects.size {
    smaller_meters = objects[larger - 1].size.meters
    ratio = objects[larger].size.meters / smaller_meters
    if is_gap(ratio, max_ratio) {
      gaps.push(Gap { larger, ratio, suggested_meters: bridge(smaller_meters, ratio, max_ratio) })
    }
  }

  gaps
}

// Returns the fewest sizes that would close a gap, in equal steps of magnification.
fn bridge(smaller_meters: F64, ratio: F64, max_ratio: MaxRatio) -> List<F64> {
  var steps = 2
  while ratio > max_ratio.powi(steps) * rounding_allowance { steps += 1 }
  List.filled_by(steps - 1, index => smaller_meters * ratio.pow(F64(index + 1) / F64(steps)))
}

// Rounds a trim to one that a module can be set to.
import ./show { Trim }
import ./units { Millis }

// A module's trim is set in multiples of this many microseconds.
pub type Step = Int where 1 <= it <= 1_000_000

// Returns the nearest multiple of the step that's a valid trim. A tie goes toward zero.
pub fn rounded(trim: Trim, step: Step) -> Trim {
  claim result.units % step == 0
  claim every other: Trim {
    (distance, other_distance) =
      ((result.units - trim.units).abs(), (other.units - trim.units).abs())
    if other.units % step == 0 and other != result {
      distance < other_distance
        or (distance == other_distance and result.units.abs() < other.units.abs())
    }
  }

  nearest = (trim.units.abs() + (step - 1) / 2) / step
  most = 1_000_000 / step
  size = min(nearest, most) * step
  Millis.units(if trim < 0 { -size } else { size })
}

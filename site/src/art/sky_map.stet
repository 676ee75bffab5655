// Where things go in the sky. Across is the bearing, and both axes are percentages of the sky.
import ../bearing { Bearing }

// The sky is a little wider than the horizon's 180°, so that its ends can be reached and labeled.
const degrees_across = 196.0

pub fn across(bearing: Bearing) -> F64 {
  (50.0 + 100.0 * F64(bearing) / degrees_across).round_to(2)
}

// The bearing at `x`, in a sky that's `width` wide.
pub fn bearing_under(x: F64, width: F64) -> Bearing {
  ((x / width - 0.5) * degrees_across).round().to_int_clamped(-90, 90)
}

expect across(0) == 50.0 and across(-49) == 25.0
expect bearing_under(-30.0, 400.0) == -90 and bearing_under(400.0, 400.0) == 90

test "pointing at where a bearing is drawn gives that bearing" {
  for bearing in -90..=90 {
    expect bearing_under(3.2 * across(bearing), 320.0) == bearing
  }
}

// Directions along the horizon.

// Degrees from straight ahead. Those to the left are negative.
pub type Bearing = Int where -90 <= it <= 90

pub type Side = left | right

// Straight ahead is on neither side.
pub fn side_of(bearing: Bearing) -> Side? {
  claim (result == some(Side.left)) == (bearing < 0)
  claim (result == some(Side.right)) == (bearing > 0)

  if bearing == 0 { return none }
  if bearing < 0 { Side.left } else { Side.right }
}

// The horizon ends at each shoulder, so a turn stops there.
pub fn turned(bearing: Bearing, degrees: i8) -> Bearing { (bearing + degrees).clamp(-90, 90) }

pub fn describe(bearing: Bearing) -> Text {
  side = side_of(bearing) else return "straight ahead"
  "{bearing.abs()}° {side.name}"
}

expect describe(-35) == "35° left"
expect describe(0) == "straight ahead"
expect describe(90) == "90° right"
expect turned(10, -2) == 8 and turned(89, 2) == 90 and turned(-90, -2) == -90

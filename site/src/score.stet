// How well one kite was found and followed. Each is worth 50 points, less one for each degree off.
import ./bearing { Bearing }
import ./kite { Kite, drift_ticks }

pub const points_per_skill = 50

// `trace` has where the listener was pointing at each tick of the drift so far, after tick 0.
pub data Attempt { kite: Kite, found: Bearing, trace: List<Bearing> = [] }
  where trace.size <= drift_ticks

pub fn Attempt.is_complete(self) -> Bool { @trace.size == drift_ticks }

pub fn Attempt.finding_miss(self) -> Size { (@found - @kite.start).abs() }

// The average miss over the drift, to the nearest degree.
pub fn Attempt.following_miss(self) -> Size {
  var total = 0
  for i, aim in @trace { total += (aim - @kite.bearing_at(i + 1)).abs() }
  (total + drift_ticks / 2) / drift_ticks
}

pub fn Attempt.points(self) -> Int {
  claim 0 <= result <= 100

  points_for(@finding_miss()) + points_for(@following_miss())
}

pub fn points_for(miss: Size) -> Int { max(points_per_skill - miss, 0) }

pub proof fn nearer_never_scores_less(nearer: Size, further: Size) {
  claim if nearer <= further { points_for(nearer) >= points_for(further) }
}

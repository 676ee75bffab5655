// How well one kite was found and followed. Each is worth 50 points, less one for each degree off.
import ./bearing { Bearing }
import ./kite { Kite, drift_ticks }

pub const points_per_skill = 50

// `trace` has where the listener was pointing at each tick of the drift so far, after tick 0.
pub data Attempt { kite: Kite, found: Bearing, trace: List<Bearing> = [] }
  where trace.size <= drift_ticks

pub fn Attempt.is_complete(self) -> Bool {
  claim result == (@trace.size == 140)

  @trace.size == drift_ticks
}

spec fn degrees_between(one: Bearing, other: Bearing) -> Int { max(one, other) - min(one, other) }

// The misses at every tick so far, added up. Those to the left and to the right don't cancel.
pub spec fn degrees_strayed(attempt: Attempt) -> Int {
  range_list(0, attempt.trace.size).sum(i => {
    degrees_between(attempt.trace[i], attempt.kite.bearing_at(i + 1))
  })
}

pub fn Attempt.finding_miss(self) -> Size {
  claim result == degrees_between(@found, @kite.start)

  (@found - @kite.start).abs()
}

// The average miss over the drift, to the nearest degree.
pub fn Attempt.following_miss(self) -> Size {
  claim -70 < 140 * result - degrees_strayed(self) <= 70

  var total = 0
  for i, aim in @trace { total += (aim - @kite.bearing_at(i + 1)).abs() }
  (total + drift_ticks / 2) / drift_ticks
}

pub fn Attempt.points(self) -> Int {
  claim 0 <= result <= 100
  claim result == 100 - min(@finding_miss(), 50) - min(@following_miss(), 50)

  points_for(@finding_miss()) + points_for(@following_miss())
}

pub fn points_for(miss: Size) -> Int { max(points_per_skill - miss, 0) }

pub proof fn nearer_never_scores_less(nearer: Size, further: Size) {
  claim if nearer <= further { points_for(nearer) >= points_for(further) }
}

// A listener who points at the kite throughout loses nothing.
pub proof fn a_perfect_attempt_earns_everything(attempt: Attempt) {
  require attempt.found == attempt.kite.bearing_at(0)
  require every i, aim in attempt.trace { aim == attempt.kite.bearing_at(i + 1) }
  claim attempt.points() == 100
}

// Of two attempts on one kite, the one that's never further from it never earns less.
pub proof fn a_nearer_attempt_never_earns_less(nearer: Attempt, further: Attempt) {
  spec kite = nearer.kite

  require further.kite == kite and further.trace.size == nearer.trace.size
  require degrees_between(nearer.found, kite.start) <= degrees_between(further.found, kite.start)
  require every i, aim in nearer.trace {
    degrees_between(aim, kite.bearing_at(i + 1))
      <= degrees_between(further.trace[i], kite.bearing_at(i + 1))
  }

  claim nearer.points() >= further.points()
}

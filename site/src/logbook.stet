// What the browser remembers between visits: the best flight, and the latest chart.
import json { Json }
import ./crosswind { Crosswind }
import ./flight { Flight }
import ./lean { Answer, is_whole_set }

// Saved text is tested against these claims as it's read, since anyone could have written it.
pub type Logbook { pub readonly best_points: Int? = none, pub readonly chart: List<Answer> = [] }
  claim if @best_points is some(best) { 0 <= best <= 800 }
  // allow(slow-guard): a chart's answers are only compared once it's known to have sixteen.
  claim @chart.is_empty() or is_whole_set(@chart)

pub Logbook is Json

pub fn Logbook.new() -> Logbook {
  claim result.best_points is none and result.chart.is_empty()

  Logbook {}
}

// A set counts from its last answer, with nothing more to press. Half a set may not be even on both
// sides, so it doesn't count.
pub fn Logbook.add_flight(edit self, flight: Flight) {
  claim if flight.attempts.size == 8 and flight.attempts[7].is_complete() {
    @best_points == some(max(flight.points(), old @best_points else 0))
  } else {
    identical(self, old self)
  }

  claim if old @best_points is some(best) { @best_points is some(now) and now >= best }
  claim @chart == old @chart

  if flight.is_complete() { @best_points = max(flight.points(), @best_points else 0) }
}

pub fn Logbook.add_crosswind(edit self, crosswind: Crosswind) {
  claim @chart == if crosswind.answers.size == 16 { crosswind.answers } else { old @chart }

  // No answer to conflicting clues can win or lose a point.
  claim @best_points == old @best_points

  if crosswind.is_complete() { @chart = crosswind.answers }
}

// Reading is strict, but it never turns away a logbook that the page saved.
pub proof fn reads_back(logbook: Logbook) {
  claim json.try_decode<Logbook>(json.encode(logbook)) == logbook
}

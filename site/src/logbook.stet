// What the browser remembers between visits: the best flight, and the latest chart.
import json { Json }
import ./crosswind { Crosswind }
import ./flight { Flight }
import ./lean { Answer, is_whole_set }

// Saved text is tested against these claims as it's read, since anyone could have written it.
pub type Logbook { pub readonly best_points: Int? = none, pub readonly chart: List<Answer> = [] }
  claim if @best_points is some(best) { 0 <= best <= 800 }
  // allow(slow-guard): a chart's answers are only compared once it's known to have sixteen.
  claim @chart.is_empty() or is_whole_set(@chart)

pub Logbook is Json

pub fn Logbook.new() -> Logbook {
  claim result.best_points is none and result.chart.is_empty()

  Logbook {}
}

pub fn Logbook.add_flight(edit self, flight: Flight) {
  // Half a set may not be even on both sides, so it doesn't count.
  claim if flight.stage() != :finished { identical(self, old self) }
  claim if flight.stage() == :finished {
    @best_points == some(max(flight.points(), old @best_points else 0))
  }

  // A flight counts as soon as its last kite is lit, with nothing more to press.
  claim if flight.attempts.size == 8 and flight.attempts[7].is_complete() {
    @best_points is some(best) and best >= flight.points()
  }

  claim if old @best_points is some(best) { @best_points is some(now) and now >= best }
  claim @chart == old @chart

  if flight.stage() == :finished { @best_points = max(flight.points(), @best_points else 0) }
}

pub fn Logbook.add_crosswind(edit self, crosswind: Crosswind) {
  claim @chart == if crosswind.is_finished() { crosswind.answers } else { old @chart }

  // So does a crosswind, as soon as it has its last answer.
  claim if crosswind.answers.size == 16 { @chart == crosswind.answers }

  // No answer to conflicting clues can win or lose a point.
  claim @best_points == old @best_points

  if crosswind.is_finished() { @chart = crosswind.answers }
}

// Reading is strict, but it never turns away a logbook that the page saved.
pub proof fn reads_back(logbook: Logbook) {
  claim json.try_decode<Logbook>(json.encode(logbook)) == logbook
}

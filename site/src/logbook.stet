// What the browser remembers of a listener: their best flight, and their latest crosswinds.
import json { Json }
import ./crosswind { Crosswind }
import ./flight { Flight }
import ./lean { Answer, is_whole_set }

pub const max_sets = 20

// Saved text is tested against the claims on these types as it's read, since anyone could have
// written it. A set has no `finished` if it's from before the time was kept.
pub type KeptSet {
  pub readonly answers: List<Answer>,
  pub readonly finished: Moment? = none,
  pub readonly is_counted: Bool = true,
}
  // allow(slow-guard): a set's answers are only compared once it's known to have sixteen.
  claim is_whole_set(@answers)

pub KeptSet is Json

// `sets` has the oldest first. A set's serial counts the sets before it, even those that have been
// dropped, so it goes on meaning that set whatever another tab adds.
pub type Logbook {
  pub readonly best_points: Int? = none,
  pub readonly sets: List<KeptSet> = [],
  pub readonly dropped: Size = 0,
}
  claim if @best_points is some(best) { 0 <= best <= 800 }
  claim @sets.size <= 20

pub Logbook is Json {
  is_saved = true
  version = 2

  fn upgrade(take old: LogbookV1) -> Logbook { from_one_chart(old) }
}

// The first releases kept only the latest chart.
type LogbookV1 { best_points: Int? = none, chart: List<Answer> = [] }
  claim if @best_points is some(best) { 0 <= best <= 800 }
  // allow(slow-guard): a chart's answers are only compared once it's known to have sixteen.
  claim @chart.is_empty() or is_whole_set(@chart)

pub LogbookV1 is Json

fn from_one_chart(earlier: LogbookV1) -> Logbook {
  claim result.best_points == earlier.best_points
  claim result.sets.size == Int(not earlier.chart.is_empty())
  claim every set in result.sets {
    set.answers == earlier.chart and set.finished is none and set.is_counted
  }

  Logbook {
    best_points: earlier.best_points,
    sets: if earlier.chart.is_empty() { [] } else { [KeptSet { answers: earlier.chart }] },
  }
}

pub fn Logbook.new() -> Logbook {
  claim result.best_points is none and result.sets.is_empty()

  Logbook {}
}

// A set counts from its last answer, with nothing more to press. Half a set may not be even on both
// sides, so it doesn't count.
pub fn Logbook.add_flight(edit self, flight: Flight) {
  claim if flight.attempts.size == 8 and flight.attempts[7].is_complete() {
    @best_points == some(max(flight.points(), old @best_points else 0))
  } else {
    identical(self, old self)
  }

  claim if old @best_points is some(best) { @best_points is some(now) and now >= best }
  claim @sets == old @sets and @dropped == old @dropped

  if flight.is_complete() { @best_points = max(flight.points(), @best_points else 0) }
}

pub fn Logbook.add_crosswind(edit self, crosswind: Crosswind, finished: Moment) {
  // It's added once, and ticked. The only set that goes is the oldest, to make room for a 21st.
  spec gone = Int(old @sets.size == 20)
  claim if crosswind.answers.size == 16 {
    @sets.size == old @sets.size + 1 - gone
      and @sets[..@sets.size - 1] == (old @sets)[gone..]
      and @dropped == old @dropped + gone
      and @sets.last() is some(newest)
      and newest.answers == crosswind.answers
      and newest.finished == some(finished)
      and newest.is_counted
  } else {
    identical(self, old self)
  }

  // No answer to conflicting clues can win or lose a point.
  claim @best_points == old @best_points

  if crosswind.is_complete() { @keep(KeptSet { answers: crosswind.answers, finished }) }
}

fn Logbook.keep(edit self, set: KeptSet) {
  if @sets.size == max_sets {
    _ = @sets.remove(0)
    @dropped += 1
  }

  @sets.push(set)
}

pub fn Logbook.set(self, serial: Size) -> KeptSet? {
  claim every i, set in @sets {
    if @dropped + i == serial { result == set }
  }

  claim (result is not none) == (@dropped <= serial < @dropped + @sets.size)

  @sets.get(serial - @dropped)
}

// What the combined chart is from.
pub fn Logbook.counted_sets(self) -> List<List<Answer>> {
  claim result == @sets.filter(set => set.is_counted).map(set => set.answers)

  var counted = List<List<Answer>>()
  for set in @sets {
    if set.is_counted { counted.push(set.answers) }
  }

  counted
}

// Nothing happens if that set has been dropped.
pub fn Logbook.count_set(edit self, serial: Size, is_counted: Bool) {
  claim @best_points == old @best_points and @dropped == old @dropped
  claim @sets.size == old @sets.size
  claim every i, was in old @sets {
    @sets[i].answers == was.answers
      and @sets[i].finished == was.finished
      and @sets[i].is_counted == if @dropped + i == serial { is_counted } else { was.is_counted }
  }

  if edit @sets.get(serial - @dropped) is some(set) { set.is_counted = is_counted }
}

// This is the saved logbook, and takes the changes by which a waiting tab turned `base` into
// `shown`. That tab's new sets go last, so that no saved set's serial changes.
pub fn Logbook.merge(edit self, base: Logbook, shown: Logbook) {
  claim if old @best_points is some(best) { @best_points is some(kept) and kept >= best }

  // Each of that tab's new sets is added once, and they end the list in the order that they were
  // played.
  spec added =
    shown.sets[(base.dropped + base.sets.size - shown.dropped).clamp(0, shown.sets.size)..]
  claim if shown.dropped >= base.dropped {
    @dropped + @sets.size == old (@dropped + @sets.size) + added.size
      and @sets.size == min(old @sets.size + added.size, 20)
      and @sets[@sets.size - added.size..] == added
  }

  if shown.best_points is some(best) and shown.best_points != base.best_points {
    @best_points = max(best, @best_points else 0)
  }

  for i, set in shown.sets {
    serial = shown.dropped + i
    match base.set(serial) {
      some(in_base) => if @set(serial) == in_base { @count_set(serial, set.is_counted) }
      none => @keep(set)
    }
  }
}

// Reading is strict, but it never turns away a logbook that the page saved.
pub proof fn reads_back(logbook: Logbook) {
  claim json.try_decode<Logbook>(json.encode(logbook)) == logbook
}

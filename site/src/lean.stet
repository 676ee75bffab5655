// What answers to conflicting clues say about a listener. Nothing here is right or wrong.
import ./bearing { Bearing }
import ./clues { Clues }
import ./flute { Flute }

part proofs/lean

// Timing puts the kite on one side, and loudness on the other.
pub type Conflict = Clues where it.timing < 0 < it.loudness or it.loudness < 0 < it.timing

pub data Answer { flute: Flute, clues: Conflict, pointed: Bearing }

pub spec fn answers_to(answers: [Answer], flute: Flute) -> Int {
  answers.count(answer => answer.flute == flute)
}

// How many of the answers are to this flute, with its clues in these places.
pub spec fn times_asked(
  answers: [Answer],
  flute: Flute,
  timing: Bearing,
  loudness: Bearing,
) -> Int {
  answers.count(answer => {
    answer.flute == flute and answer.clues.timing == timing and answer.clues.loudness == loudness
  })
}

// A chart can be believed only if it comes from a whole set. That has each conflict as often as its
// reverse, so that a liking for a place cancels out, and as often for one flute as for the other.
pub spec fn is_whole_set(answers: [Answer]) -> Bool {
  answers.size == 16
    and answers_to(answers, :low) == 8
    and answers_to(answers, :high) == 8
    and every answer in answers {
      (timing, loudness) = (answer.clues.timing, answer.clues.loudness)
      times_asked(answers, answer.flute, timing, loudness)
          == times_asked(answers, answer.flute, loudness, timing)
        and times_asked(answers, :low, timing, loudness)
          == times_asked(answers, :high, timing, loudness)
    }
}

// How far an answer went from the loudness clue toward the timing clue, as a percentage.
pub type Lean = Int where 0 <= it <= 100

// Pointing beyond a clue counts as pointing at it.
pub fn Answer.lean(self) -> Lean {
  claim if @pointed == @clues.timing { result == 100 }
  claim if @pointed == @clues.loudness { result == 0 }

  // In between it's in proportion, to the nearest percent.
  spec gap = @clues.timing - @clues.loudness
  spec gone = (@pointed - @clues.loudness).clamp(min(gap, 0), max(gap, 0))
  claim 2 * (result * gap - 100 * gone).abs() <= gap.abs()

  span = (@clues.timing - @clues.loudness).abs()
  along = if @clues.timing > 0 { @pointed - @clues.loudness } else { @clues.loudness - @pointed }
  (100 * along.clamp(0, span) + span / 2) / span
}

// Favoring one side isn't mistaken for favoring a clue. Someone who points at the same spot when
// the two clues change places leans evenly, apart from rounding.
pub proof fn a_favorite_spot_is_no_lean(one: Answer, other: Answer) {
  require one.pointed == other.pointed
  require one.clues.timing == other.clues.loudness and one.clues.loudness == other.clues.timing
  claim 99 <= one.lean() + other.lean() <= 101
}

pub fn leans(answers: [Answer], flute: Flute) -> List<Lean> {
  claim result.size == answers_to(answers, flute)
  claim result.sum(lean => Int(lean)) == total_lean(answers, flute)

  answers.filter(answer => answer.flute == flute).map(answer => answer.lean())
}

spec fn lean_for(answer: Answer, flute: Flute) -> Int {
  if answer.flute == flute { answer.lean() } else { 0 }
}

pub spec fn total_lean(answers: [Answer], flute: Flute) -> Int {
  answers.sum(answer => lean_for(answer, flute))
}

pub fn average_lean(answers: [Answer], flute: Flute) -> Lean? {
  spec count = answers_to(answers, flute)
  claim (result is none) == (count == 0)
  claim if result is some(average) {
    -count < 2 * (count * average - total_lean(answers, flute)) <= count
  }

  all = leans(answers, flute)
  if all.is_empty() { return none }
  (all.sum(lean => Int(lean)) + all.size / 2) / all.size
}

// A finding: which clue the listener trusts for one flute.
pub table Trust | phrase: Str {
  loudness      | "loudness"
  both          | "both clues about equally"
  timing        | "timing"
}

// Eight answers can't tell a slight lean from chance, so the middle is wide.
pub table trust(lean: Lean) -> Trust {
  0..=39  => :loudness
  40..=60 => :both
  else    => :timing
}

// Whether two leans have a mean that bears a finding out. It's doubled, so that nothing is rounded.
spec fn is_in_range(one: Lean, other: Lean, found: Trust) -> Bool {
  match found {
    :timing => one + other > 110
    :loudness => one + other < 90
    :both => 60 <= one + other <= 140
  }
}

// Whether each of this flute's conflicts, taken with its reverse, bears a finding out.
spec fn is_borne_out(answers: [Answer], flute: Flute, found: Trust) -> Bool {
  every one in answers {
    every other in answers {
      if one.flute == flute and other.flute == flute and other.clues == reversed(one).clues {
        is_in_range(one.lean(), other.lean(), found)
      }
    }
  }
}

// What the chart says of a flute, or none if it has no clear lean.
pub fn clear_trust(answers: [Answer], flute: Flute) -> Trust? {
  // No finding is stated that one of the flute's pairs doesn't bear out.
  claim if result is some(found) { is_borne_out(answers, flute, found) }

  // The average picks the finding, and nothing else holds it back.
  claim match average_lean(answers, flute) {
    some(average) if is_borne_out(answers, flute, trust(average)) => result == trust(average)
    else => result is none
  }

  found = trust(try average_lean(answers, flute))
  is_clear = answers.all(one => {
    one.flute != flute
      or answers.all(
        other => not one.pairs_with(other) or bears_out(found, one.lean() + other.lean(), 2)
      )
  })

  if is_clear { found } else { none }
}

// A conflict and its reverse make a pair, in which a liking for either side cancels out.
pub fn Answer.pairs_with(self, other: Answer) -> Bool {
  @flute == other.flute
    and @clues.timing == other.clues.loudness
    and @clues.loudness == other.clues.timing
}

// Whether `count` leans that add up to `total` have a mean that bears a finding out. The bounds are
// multiplied up, so that the mean isn't rounded.
pub fn bears_out(found: Trust, total: Int, count: Size) -> Bool {
  match found {
    :loudness => total < 45 * count
    :both => 30 * count <= total <= 70 * count
    :timing => total > 55 * count
  }
}

// The chart mustn't find a trust that isn't there. Someone who points at one spot throughout is
// told that they trust both clues, wherever the spot is.
pub proof fn a_favorite_spot_trusts_both(answers: [Answer], flute: Flute, spot: Bearing) {
  require is_whole_set(answers) and answers.all(answer => answer.pointed == spot)
  claim clear_trust(answers, flute) == some(Trust.both)

  one_spot_reverses(answers, spot)

  // The reversed answers have the same total, and the two totals make about 100 for each answer.
  permutation_sum(answers, answers.map(reversed), answer => lean_for(answer, flute))
  reversed_leans_add_up(answers, flute)
  prove average_lean(answers, flute) is some(average) and trust(average) == :both
  one_spot_bears_out_both(answers, flute, spot)
}

// Nor may it find a difference that isn't there. Someone who answers each conflict in one way,
// whichever flute it's for, gets the same average for both.
pub proof fn like_answers_lean_alike(answers: [Answer]) {
  require is_whole_set(answers)
  require every one in answers {
    every other in answers {
      if one.clues == other.clues { one.pointed == other.pointed }
    }
  }

  claim average_lean(answers, :low) == average_lean(answers, :high)

  like_answers_swap(answers)

  // Swapping the flutes leaves the low total as it was, and also turns it into the high one.
  permutation_sum(answers, answers.map(on_other_flute), answer => lean_for(answer, :low))
  swapped_totals(answers)
}

// And it mustn't miss one that is. Someone who always points at one clue is told that they trust
// it.
pub proof fn following_a_clue_trusts_it(answers: [Answer], flute: Flute) {
  spec own = answers.filter(answer => answer.flute == flute)

  require not own.is_empty()

  claim if own.all(answer => answer.pointed == answer.clues.timing) {
    clear_trust(answers, flute) == some(Trust.timing)
  }

  claim if own.all(answer => answer.pointed == answer.clues.loudness) {
    clear_trust(answers, flute) == some(Trust.loudness)
  }
}

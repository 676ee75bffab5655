// What several whole sets say together. Each set is given as its answers.
import ./flute { Flute }
import ./lean {
  Answer, Lean, Trust, answers_to, average_lean, bears_out, clear_trust, total_lean, trust,
}

fn pooled(sets: [List<Answer>]) -> List<Answer> { sets.flat_map(set => set) }

// This is of every answer's lean, and not of the sets' averages, which have been rounded.
pub fn combined_average(sets: [List<Answer>], flute: Flute) -> Lean? {
  spec count = sets.sum(set => answers_to(set, flute))
  spec total = sets.sum(set => total_lean(set, flute))
  claim (result is none) == (count == 0)
  claim if result is some(average) { -count < 2 * (count * average - total) <= count }
  claim if sets.size == 1 { result == average_lean(sets[0], flute) }

  proof pooled_totals(sets, flute)
  average_lean(pooled(sets), flute)
}

proof fn pooled_totals(sets: [List<Answer>], flute: Flute) {
  spec all = sets.flat_map(set => set)
  claim answers_to(all, flute) == sets.sum(set => answers_to(set, flute))
  claim total_lean(all, flute) == sets.sum(set => total_lean(set, flute))

  if sets.size > 0 {
    prove identical(all, sets[0] + sets[1..].flat_map(set => set))
    pooled_totals(sets[1..], flute)
  }
}

pub fn set_averages(sets: [List<Answer>], flute: Flute) -> List<Lean> {
  claim if sets.all(set => answers_to(set, flute) > 0) {
    result.size == sets.size
      and every i, set in sets { average_lean(set, flute) == some(result[i]) }
  }

  sets.filter_map(set => average_lean(set, flute))
}

// Whether two answers are to the same flute and the same conflict, either way round.
spec fn is_in_pair(one: Answer, other: Answer) -> Bool {
  (first, second) = (one.clues, other.clues)
  one.flute == other.flute
    and (first == second or (first.timing == second.loudness and first.loudness == second.timing))
}

// Whether the mean of every lean for this answer's conflict and its reverse bears a finding out.
spec fn is_mean_in_range(answers: [Answer], one: Answer, found: Trust) -> Bool {
  count = answers.count(other => is_in_pair(one, other))
  total = answers.filter(other => is_in_pair(one, other)).sum(other => Int(other.lean()))
  match found {
    :timing => total > 55 * count
    :loudness => total < 45 * count
    :both => 30 * count <= total <= 70 * count
  }
}

// How many of one set's four pairs are from 30 to 70. Each has one answer with timing on the left.
spec fn pairs_from_30_to_70(set: [Answer], flute: Flute) -> Int {
  set.count(one => {
    one.flute == flute and one.clues.timing < 0 and every other in set {
      if is_in_pair(one, other) and other.clues.timing > 0 {
        60 <= one.lean() + other.lean() <= 140
      }
    }
  })
}

spec fn do_sets_bear_out(sets: [List<Answer>], flute: Flute, found: Trust) -> Bool {
  pooled(sets).all(one => one.flute != flute or is_mean_in_range(pooled(sets), one, found))
    and if found == :both {
      4 * sets.sum(set => pairs_from_30_to_70(set, flute)) >= 3 * (4 * sets.size)
    }
}

// What the combined chart says of a flute, or none if it has no clear lean.
pub fn combined_trust(sets: [List<Answer>], flute: Flute) -> Trust? {
  claim if sets.is_empty() { result is none }
  claim if sets.size == 1 { result == clear_trust(sets[0], flute) }
  claim if sets.size > 1 {
    match combined_average(sets, flute) {
      some(average) if do_sets_bear_out(sets, flute, trust(average)) => result == trust(average)
      else => result is none
    }
  }

  // The rule below would say the same, unless the set is forged and repeats a conflict.
  if sets is [only] { return clear_trust(only, flute) }

  answers = pooled(sets)
  found = trust(try combined_average(sets, flute))
  if not answers.all(one => one.flute != flute or does_mean_bear_out(answers, one, found)) {
    return none
  }

  // Without this, enough random pointing would average out to both clues.
  if found == :both and sets.sum(set => even_pairs(set, flute)) < 3 * sets.size { return none }
  found
}

// The mean is of the pair that `one` is in.
fn does_mean_bear_out(answers: [Answer], one: Answer, found: Trust) -> Bool {
  claim result == is_mean_in_range(answers, one, found)

  pair = answers.filter(other => {
    one.pairs_with(other) or (other.flute == one.flute and other.clues == one.clues)
  })

  bears_out(found, pair.sum(answer => Int(answer.lean())), pair.size)
}

fn even_pairs(set: [Answer], flute: Flute) -> Int {
  claim result == pairs_from_30_to_70(set, flute)

  set.count(one => {
    one.flute == flute
      and one.clues.timing < 0
      and set.all(
        other => not one.pairs_with(other) or bears_out(:both, one.lean() + other.lean(), 2)
      )
  })
}

// Adding sets up mustn't turn them round. If each gives the same finding on its own chart, their
// combined chart never states another.
pub proof fn agreeing_sets_are_never_contradicted(
  sets: [List<Answer>],
  flute: Flute,
  found: Trust,
) {
  require every set in sets {
    answers_to(set, flute) == 8 and clear_trust(set, flute) == found
  }

  claim if combined_trust(sets, flute) is some(together) { together == found }

  agreeing_totals(sets, flute, found)
}

// These are the totals of eight leans whose average, once it's rounded, picks the finding.
spec fn are_totals_for(found: Trust, total: Int, set_count: Int) -> Bool {
  match found {
    :loudness => total <= 315 * set_count
    :both => 316 * set_count <= total <= 483 * set_count
    :timing => total >= 484 * set_count
  }
}

proof fn agreeing_totals(sets: [List<Answer>], flute: Flute, found: Trust) {
  require every set in sets {
    answers_to(set, flute) == 8 and clear_trust(set, flute) == found
  }

  claim sets.sum(set => answers_to(set, flute)) == 8 * sets.size
  claim are_totals_for(found, sets.sum(set => total_lean(set, flute)), sets.size)

  if sets.size > 0 { agreeing_totals(sets[1..], flute, found) }
}

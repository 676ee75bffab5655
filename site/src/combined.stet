// What several whole sets say together. Each set is given as its answers.
import ./flute { Flute }
import ./lean {
  Answer, Lean, Trust, answers_to, average_lean, bears_out, clear_trust, total_lean, trust,
}

fn pooled(sets: [List<Answer>]) -> List<Answer> { sets.flat_map(set => set) }

// This is of every answer's lean, and not of the sets' averages, which have been rounded.
pub fn combined_average(sets: [List<Answer>], flute: Flute) -> Lean? {
  spec count = sets.sum(set => answers_to(set, flute))
  spec total = sets.sum(set => total_lean(set, flute))
  claim (result is none) == (count == 0)
  claim if result is some(average) { -count < 2 * (count * average - total) <= count }
  claim if sets.size == 1 { result == average_lean(sets[0], flute) }

  average_lean(pooled(sets), flute)
}

pub fn set_averages(sets: [List<Answer>], flute: Flute) -> List<Lean> {
  sets.filter_map(set => average_lean(set, flute))
}

// Whether two answers are to the same flute and the same conflict, either way round.
spec fn is_in_pair(one: Answer, other: Answer) -> Bool {
  (first, second) = (one.clues, other.clues)
  one.flute == other.flute
    and (first == second or (first.timing == second.loudness and first.loudness == second.timing))
}

// Whether the mean of each of this flute's pairs, over all of these answers, bears a finding out.
spec fn are_means_in_range(answers: [Answer], flute: Flute, found: Trust) -> Bool {
  every one in answers {
    count = answers.count(other => is_in_pair(one, other))
    total = answers.sum(other => if is_in_pair(one, other) { Int(other.lean()) } else { 0 })
    one.flute != flute or match found {
      :timing => total > 55 * count
      :loudness => total < 45 * count
      :both => 30 * count <= total <= 70 * count
    }
  }
}

// How many of one set's four pairs are from 30 to 70. Each has one answer with timing on the left.
spec fn pairs_from_30_to_70(set: [Answer], flute: Flute) -> Int {
  set.count(one => {
    one.flute == flute and one.clues.timing < 0 and every other in set {
      if is_in_pair(one, other) and other.clues.timing > 0 {
        60 <= one.lean() + other.lean() <= 140
      }
    }
  })
}

spec fn do_sets_bear_out(sets: [List<Answer>], flute: Flute, found: Trust) -> Bool {
  are_means_in_range(pooled(sets), flute, found)
    and if found == :both {
      4 * sets.sum(set => pairs_from_30_to_70(set, flute)) >= 3 * (4 * sets.size)
    }
}

// What the combined chart says of a flute, or none if it has no clear lean.
pub fn combined_trust(sets: [List<Answer>], flute: Flute) -> Trust? {
  claim if sets.is_empty() { result is none }
  claim if sets.size == 1 { result == clear_trust(sets[0], flute) }
  claim if sets.size > 1 {
    match combined_average(sets, flute) {
      some(average) if do_sets_bear_out(sets, flute, trust(average)) => result == trust(average)
      else => result is none
    }
  }

  // The rule below would say the same, unless the set is forged and repeats a conflict.
  if sets is [only] { return clear_trust(only, flute) }

  answers = pooled(sets)
  found = trust(try combined_average(sets, flute))
  if not answers.all(one => one.flute != flute or does_mean_bear_out(answers, one, found)) {
    return none
  }

  // Without this, enough random pointing would average out to both clues.
  if found == :both and sets.sum(set => even_pairs(set, flute)) < 3 * sets.size { return none }
  found
}

// The mean is of the pair that `one` is in. Its bounds are multiplied up, so that it isn't rounded.
fn does_mean_bear_out(answers: [Answer], one: Answer, found: Trust) -> Bool {
  pair = answers.filter(other => {
    one.pairs_with(other) or (other.flute == one.flute and other.clues == one.clues)
  })

  total = pair.sum(answer => Int(answer.lean()))
  match found {
    :loudness => total < 45 * pair.size
    :both => 30 * pair.size <= total <= 70 * pair.size
    :timing => total > 55 * pair.size
  }
}

fn even_pairs(set: [Answer], flute: Flute) -> Int {
  set.count(one => {
    one.flute == flute
      and one.clues.timing < 0
      and set.all(other => not one.pairs_with(other) or bears_out(:both, one.lean() + other.lean()))
  })
}

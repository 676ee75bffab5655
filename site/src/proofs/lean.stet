// Why a whole set makes a fair chart. Reversing every conflict, or swapping the flutes, gives the
// same answers in another order, and so the same totals.
part of lean

spec fn reversed(answer: Answer) -> Answer {
  Answer { ..answer, clues: Clues { timing: answer.clues.loudness, loudness: answer.clues.timing } }
}

spec fn on_other_flute(answer: Answer) -> Answer {
  Answer { ..answer, flute: if answer.flute == :low { :high } else { :low } }
}

proof fn reversed_count(answers: [Answer], one: Answer) {
  claim answers.map(reversed).count_of(one) == answers.count_of(reversed(one))
}

proof fn swapped_count(answers: [Answer], one: Answer) {
  claim answers.map(on_other_flute).count_of(one) == answers.count_of(on_other_flute(one))
}

proof fn count_is_times_asked(answers: [Answer], one: Answer) {
  require every answer in answers {
    if answer.clues == one.clues { answer.pointed == one.pointed }
  }

  claim answers.count_of(one)
    == times_asked(answers, one.flute, one.clues.timing, one.clues.loudness)
}

proof fn one_spot_reverses(answers: [Answer], spot: Bearing) {
  require is_whole_set(answers) and answers.all(answer => answer.pointed == spot)
  claim is_permutation(answers, answers.map(reversed))

  prove every one in answers { answers.count_of(one) == answers.count_of(reversed(one)) } by {
    count_is_times_asked(answers, one)
  }

  prove every one in answers + answers.map(reversed) {
    answers.count_of(one) == answers.map(reversed).count_of(one)
  } by {
    reversed_count(answers, one)
  }
}

proof fn like_answers_swap(answers: [Answer]) {
  require is_whole_set(answers)
  require every one in answers {
    every other in answers {
      if one.clues == other.clues { one.pointed == other.pointed }
    }
  }

  claim is_permutation(answers, answers.map(on_other_flute))

  prove every one in answers {
    answers.count_of(one) == answers.count_of(on_other_flute(one))
  } by {
    count_is_times_asked(answers, one)
  }

  prove every one in answers + answers.map(on_other_flute) {
    answers.count_of(one) == answers.map(on_other_flute).count_of(one)
  } by {
    swapped_count(answers, one)
  }
}

proof fn swapped_totals(answers: [Answer]) {
  claim total_lean(answers.map(on_other_flute), :low) == total_lean(answers, :high)
}

proof fn reversed_leans_add_up(answers: [Answer], flute: Flute) {
  spec count = answers_to(answers, flute)
  claim 99 * count
    <= total_lean(answers, flute) + total_lean(answers.map(reversed), flute)
    <= 101 * count

  if answers.size > 0 {
    a_favorite_spot_is_no_lean(answers[0], reversed(answers[0]))
    reversed_leans_add_up(answers[1..], flute)
  }
}

proof fn one_spot_bears_out_both(answers: [Answer], flute: Flute, spot: Bearing) {
  require answers.all(answer => answer.pointed == spot)
  claim is_borne_out(answers, flute, :both)

  prove every one in answers { 99 <= one.lean() + reversed(one).lean() <= 101 }
}

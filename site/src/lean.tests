import ./chart { Chart }

fn headline(answers: [Answer]) -> Text { Chart.of_set(answers).headline() }

fn answer(flute: Flute, timing: Bearing, loudness: Bearing, pointed: Bearing) -> Answer {
  Answer { flute, clues: Clues { timing, loudness }, pointed }
}

test "a lean is how far the answer went toward timing, whichever side that's on" {
  expect answer(:low, 60, -30, 30).lean() == 67
  expect answer(:low, -60, 30, -30).lean() == 67
  expect answer(:low, 30, -60, -30).lean() == 33
  expect answer(:low, 45, -45, 0).lean() == 50
}

test "pointing beyond a clue counts as pointing at it" {
  expect answer(:low, 30, -30, 90).lean() == 100
  expect answer(:low, 30, -30, -90).lean() == 0
}

test "each flute is averaged by itself" {
  answers = [answer(:low, 50, -50, 40), answer(:high, 50, -50, -30), answer(:low, -50, 50, -25)]
  expect leans(answers, :low) == [90, 75]
  expect average_lean(answers, :low) == some(83) and average_lean(answers, :high) == some(20)
  expect headline(answers) == "You trust timing for low flutes, and loudness for high ones."
}

test "a slight lean either way counts as trusting both" {
  expect [39, 40, 60, 61].map(lean => trust(lean)) == [:loudness, :both, :both, :timing]
  expect headline([answer(:low, 50, -50, 10), answer(:high, 50, -50, -10)])
    == "You trust both clues about equally for low and high flutes alike."
}

expect headline([]) == "There aren't enough answers for a chart."
expect headline([answer(:low, 50, -50, 10)]) == "There aren't enough answers for a chart."

// A low flute's answers with these leans, two to a pair. Clues 100° apart make each degree 1%.
fn pairs_leaning(pairs: [(Int, Int)]) -> List<Answer> {
  var answers = List<Answer>()
  for i, (one, other) in pairs {
    (left, right) = (i - 50, i + 50)
    answers.push(answer(:low, right, left, left + one))
    answers.insert(0, answer(:low, left, right, right - other))
  }

  answers
}

test "a pair's lean isn't rounded, so half a percent decides each bound" {
  (rest, within, beyond, found) = each(
    (100, (55, 56), (55, 55), Trust.timing),
    (0, (44, 45), (45, 45), :loudness),
    (50, (0, 60), (29, 30), :both),
    (50, (40, 100), (70, 71), :both),
  )
  var pairs = List.filled(4, (rest, rest))
  odd_one = each(0..4)
  pairs[odd_one] = within
  expect clear_trust(pairs_leaning(pairs), :low) == found
  pairs[odd_one] = beyond
  expect clear_trust(pairs_leaning(pairs), :low) is none
}

test "pairs that would bear out some other finding than the average's give no clear lean" {
  expect clear_trust(pairs_leaning([(70, 70), (70, 70), (70, 70), (50, 50)]), :low) is none
}

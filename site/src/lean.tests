fn answer(flute: Flute, timing: Bearing, loudness: Bearing, pointed: Bearing) -> Answer {
  Answer { flute, clues: Clues { timing, loudness }, pointed }
}

test "a lean is how far the answer went toward timing, whichever side that's on" {
  expect answer(:low, 60, -30, 30).lean() == 67
  expect answer(:low, -60, 30, -30).lean() == 67
  expect answer(:low, 30, -60, -30).lean() == 33
  expect answer(:low, 45, -45, 0).lean() == 50
}

test "pointing beyond a clue counts as pointing at it" {
  expect answer(:low, 30, -30, 90).lean() == 100
  expect answer(:low, 30, -30, -90).lean() == 0
}

test "each flute is averaged by itself" {
  answers = [answer(:low, 50, -50, 40), answer(:high, 50, -50, -30), answer(:low, -50, 50, -25)]
  expect leans(answers, :low) == [90, 75]
  expect average_lean(answers, :low) == some(83) and average_lean(answers, :high) == some(20)
  expect finding(answers) == "You trust timing for low flutes, and loudness for high ones."
}

test "a slight lean either way counts as trusting both" {
  expect [39, 40, 60, 61].map(lean => trust(lean)) == [:loudness, :both, :both, :timing]
  expect finding([answer(:low, 50, -50, 10), answer(:high, 50, -50, -10)])
    == "You trust both clues about equally for low and high flutes alike."
}

expect finding([]) is none
expect finding([answer(:low, 50, -50, 10)]) is none

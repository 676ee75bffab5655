test "a sound straight ahead is the same in both ears" {
  expect Clues.at(0).lead_microseconds() == 0.0 and Clues.at(0).gap_decibels() == 0.0
}

// For a head of radius 8.75 cm, that's 0.0875 × (π/6 + 1/2) / 343 seconds.
test "a sound 30° to the right reaches that ear 261 microseconds sooner" {
  expect Clues.at(30).lead_microseconds().is_near(261.0, 0.5)
  expect Clues.at(-30).lead_microseconds().is_near(-261.0, 0.5)
}

test "each clue goes by its own bearing" {
  clues = Clues { timing: -90, loudness: 90 }
  expect clues.lead_microseconds().is_near(-656.0, 0.01)
  expect clues.gap_decibels().is_near(15.0, 0.01)
}

test "both clues grow with every degree to the right" {
  for bearing in -90..90 {
    (here, next) = (Clues.at(bearing), Clues.at(bearing + 1))
    expect here.lead_microseconds() < next.lead_microseconds()
    expect here.gap_decibels() < next.gap_decibels()
  }
}

test "a kite drifts by way of its turn to its end" {
  kite = Kite { flute: :low, note: :g, start: -20, turn: 20, end: -10 }
  expect [0, 35, 70, 105, 140].map(tick => kite.path()[tick]) == [-20, 0, 20, 5, -10]
}

test "every kite drifts far, smoothly, and short of the horizon's ends" (
  seed: Int,
  side: Side,
  reach: Reach,
) {
  var rng = random.new(seed)
  kite = launch(edit rng, :high, side, reach)
  path = kite.path()
  expect (kite.turn - kite.start).abs() >= 30 and (kite.end - kite.turn).abs() >= 30
  expect (kite.start.abs() < 40) == (reach == :near)
  expect path.all(bearing => bearing.abs() <= 75)
  for tick in 1..path.size { expect (path[tick] - path[tick - 1]).abs() <= 2 }
}

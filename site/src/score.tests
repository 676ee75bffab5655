const drifter = Kite { flute: :low, note: :g, start: -20, turn: 20, end: -20 }

test "pointing straight at a kite throughout earns 100" {
  attempt = Attempt { kite: drifter, found: -20, trace: drifter.path()[1..] }
  expect attempt.is_complete() and attempt.following_miss() == 0 and attempt.points() == 100
}

test "misses to the left and to the right don't cancel" {
  trace: List<Bearing> =
    List.filled_by(140, i => drifter.path()[i + 1] + (if i % 2 == 0 { 10 } else { -10 }))
  attempt = Attempt { kite: drifter, found: -27, trace }
  expect attempt.finding_miss() == 7 and attempt.following_miss() == 10
  expect attempt.points() == 43 + 40
}

test "keeping still misses by half of the drift" {
  attempt = Attempt { kite: drifter, found: -20, trace: List.filled(140, -20) }
  expect attempt.following_miss() == 20 and attempt.points() == 80
}

test "a wild miss earns nothing, and takes nothing away" {
  expect Attempt { kite: drifter, found: 90, trace: drifter.path()[1..] }.points() == 50
}

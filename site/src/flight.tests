import ./samples { a_pass }

fn a_flight(seed: Int) -> Flight {
  var rng = random.new(seed)
  Flight(a_pass(), edit rng)
}

fn heard(flight: Flight) -> Bearing {
  :sky(clues) = (flight.hum() else panic("a kite is flying")).place else panic("it's in the sky")
  expect clues.timing == clues.loudness
  clues.timing
}

// Plays one kite up to its reveal, always pointing a few degrees to the right of it.
fn fly(edit flight: Flight, finding_miss: Int, following_miss: Int) {
  kite = copy flight.kites[flight.round]
  expect heard(flight) == kite.start
  flight.point(kite.start + finding_miss)
  for bearing in kite.path()[1..] {
    expect flight.stage() == :following and heard(flight) == bearing
    flight.follow(bearing + following_miss)
  }

  expect flight.stage() == :revealed and heard(flight) == kite.end
}

test "a whole flight adds up its kites, and averages each flute apart" (seed: Int) {
  var flight = a_flight(seed)
  expect flight.misses(:low) is none
  for _ in 0..8 {
    if flight.hum()?.flute == some(Flute.low) {
      fly(edit flight, 2, 5)
    } else {
      fly(edit flight, 9, 12)
    }

    flight.next()
  }

  expect flight.stage() == :finished and flight.hum() is none
  expect flight.points() == 4 * 93 + 4 * 79
  expect flight.misses(:low) == Misses { finding: 2, following: 5 }
  expect flight.misses(:high) == Misses { finding: 9, following: 12 }
  expect flight.attempts.count(attempt => attempt.kite.start < 0) == 4
}

test "a listener who always points at the sound that's playing earns every point" (seed: Int) {
  var flight = a_flight(seed)
  for _ in 0..8 {
    flight.point(heard(flight))
    for _ in 0..140 { flight.follow(heard(flight)) }
    flight.next()
  }

  expect flight.points() == 800
}

test "a kite earns nothing until its lanterns are lit" {
  var flight = a_flight(1)
  flight.point(heard(flight))
  for _ in 0..139 { flight.follow(heard(flight)) }
  expect flight.points() == 0
  flight.follow(heard(flight))
  expect flight.points() == 100
}

test "a step out of turn is ignored" {
  var flight = a_flight(1)
  flight.next()
  flight.follow(5)
  flight.point(10)
  flight.point(20)
  flight.next()
  expect flight.round == 0
    and flight.attempts.map(it => (Int(it.found), it.trace.size)) == [(10, 0)]
}

test "either flute may come first, on either side" {
  var firsts = Set<(Flute, Bool)>()
  for seed in 0..40 {
    first = a_flight(seed).kites[0]
    firsts.add((first.flute, first.start < 0))
  }

  expect firsts.size == 4
}

// Kites that are further out are harder to place, so equal numbers alone don't make the sides even.
test "each flute has a near kite and a far one on each side" (seed: Int) {
  kites = a_flight(seed).kites
  expect Set.of(kites.map(kite => (kite.flute, kite.start < 0, kite.start.abs() < 40))).size == 8
}

test "over many flights, gusts blow left as often as right" {
  kites = List.filled_by(100, seed => a_flight(seed)).flat_map(flight => flight.kites)
  expect 350 < kites.count(kite => kite.turn < kite.start) < 450
  expect 350 < kites.count(kite => kite.end < kite.turn) < 450
}

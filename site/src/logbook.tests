import random
import ./samples { a_pass }

// A whole flight, flown without moving the beam.
fn flown_at(aim: i8) -> Flight {
  var rng = random.new(1)
  var flight = Flight(a_pass(), edit rng)
  for _ in 0..8 {
    flight.point(aim)
    for _ in 0..140 { flight.follow(aim) }
    flight.next()
  }

  flight
}

test "the better of two flights is kept, whichever came first" {
  (better, worse) = (flown_at(0), flown_at(90))
  expect better.points() > worse.points()
  var logbook = Logbook {}
  for flight in each([better, worse], [worse, better]) { logbook.add_flight(flight) }
  expect logbook.best_points == some(better.points())
}

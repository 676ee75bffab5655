import random
import ./samples { Sample, a_pass, a_saved_chart, saved_answer, saved_logbook }

// A whole flight, flown without moving the beam.
fn flown_at(aim: i8) -> Flight {
  var rng = random.new(1)
  var flight = Flight(a_pass(), edit rng)
  for _ in 0..8 {
    flight.point(aim)
    for _ in 0..140 { flight.follow(aim) }
    flight.next()
  }

  flight
}

test "the better of two flights is kept, whichever came first" {
  (better, worse) = (flown_at(0), flown_at(90))
  expect better.points() > worse.points()
  var logbook = Logbook()
  for flight in each([better, worse], [worse, better]) { logbook.add_flight(flight) }
  expect logbook.best_points == some(better.points())
}

fn is_read(text: Str) -> Bool { json.try_decode<Logbook>(text) is not none }

test "what the first release saved is still read, with its chart as a ticked set of no time" {
  best = each(0, 512, 800)
  logbook = json.decode_saved<Logbook>(saved_logbook(best, a_saved_chart()))
  expect logbook.best_points == some(best)
  expect logbook.sets == [KeptSet { answers: Sample.t.answers(), finished: none, is_counted: true }]
}

test "a best that no flight could earn is refused" {
  expect not is_read(saved_logbook(each(-1, 801, 99999), []))
}

test "a chart with an answer too few or too many is refused" {
  var chart = a_saved_chart()
  answer = chart.remove(each(0..16))
  expect not is_read(saved_logbook(0, chart))
  expect is_read(saved_logbook(0, chart + [answer]))
  expect not is_read(saved_logbook(0, chart + [answer, answer]))
}

test "a fair chart of the wrong size is refused" {
  chart = a_saved_chart()
  expect not is_read(saved_logbook(0, chart[..4]))
  expect not is_read(saved_logbook(0, chart + chart))
}

// The sample begins with timing at -30 for each flute, and then timing at 30 for each.
test "a chart with a conflict only one way round is refused, though its sides are even" {
  var chart = a_saved_chart()
  chart[0] = saved_answer("low", -45, 45, 0)
  chart[1] = saved_answer("high", -45, 45, 0)
  expect not is_read(saved_logbook(0, chart))
}

test "a chart whose flutes had different conflicts is refused, though each went both ways" {
  var chart = a_saved_chart()
  chart[0] = saved_answer("low", -45, 45, 0)
  chart[2] = saved_answer("low", 45, -45, 0)
  expect not is_read(saved_logbook(0, chart))
}

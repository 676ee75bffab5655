import ./lean { average_lean, clear_trust }
import ./samples { a_pass }

fn a_crosswind(seed: Int) -> Crosswind {
  var rng = random.new(seed)
  Crosswind(a_pass(), edit rng)
}

// The average leans, low and then high, of a listener who goes only by what's played.
fn measure(seed: Int, listener: fn(Flute, Clues) -> Bearing) -> (Int, Int) {
  var crosswind = a_crosswind(seed)
  while crosswind.hum() is some(Hum { flute, place: :sky(clues), .. }) {
    crosswind.point(listener(flute, clues))
    crosswind.next()
  }

  expect crosswind.is_finished() and crosswind.answers.size == 16
  (average_lean(crosswind.answers, :low) else -1, average_lean(crosswind.answers, :high) else -1)
}

test "a listener's own weights are found again" (seed: Int) {
  found = measure(seed, (flute, clues) => {
    weight = if flute == :low { 80 } else { 20 }
    (weight * clues.timing + (100 - weight) * clues.loudness) / 100
  })

  expect found == (80, 20)
}

test "pointing at one spot throughout shows no lean, wherever the spot is" (spot: Bearing) {
  expect measure(1, (_, _) => spot) == (50, 50)
}

test "a round takes one answer, and can't be skipped" {
  var crosswind = a_crosswind(1)
  crosswind.next()
  expect crosswind.round == 0 and crosswind.revealed() is none
  crosswind.point(10)
  crosswind.point(20)
  expect crosswind.revealed()?.pointed == some(10)
  crosswind.next()
  crosswind.next()
  expect crosswind.round == 1 and crosswind.answers.size == 1
}

test "either flute may come first, with its timing on either side" {
  var firsts = Set<(Flute, Bool)>()
  for seed in 0..40 {
    first = a_crosswind(seed).rounds[0]
    firsts.add((first.flute, first.clues.timing < 0))
  }

  expect firsts.size == 4
}

// README.md gives these rates. Counting every way to answer makes them 7.7% and 11.1%.
test "pointing at random is seldom taken for trusting one clue, or both" {
  set_time_limit(120s)
  var rng = random.new(1), one_clue = 0, both_clues = 0
  for _ in 0..4000 {
    var crosswind = Crosswind(a_pass(), edit rng)
    while not crosswind.is_finished() {
      crosswind.point(rng.between(-90, 90))
      crosswind.next()
    }

    found = Flute.all.filter_map(flute => clear_trust(crosswind.answers, flute))
    if found.any(trust => trust != :both) { one_clue += 1 }
    if found.has(:both) { both_clues += 1 }
  }

  expect (F64(one_clue) / 40.0).is_near(7.7, 1.0) and (F64(both_clues) / 40.0).is_near(11.1, 1.0)
}

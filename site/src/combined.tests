import random
import ./clues { Clues }
import ./samples { Sample, answered }

fn low_row(samples: [Sample]) -> (Lean?, Trust?) {
  sets = samples.map(sample => sample.answers())
  (combined_average(sets, :low), combined_trust(sets, :low))
}

expect low_row([]) == (none, none)

test "a pair that went the other way is outweighed by two sets, but not by one" {
  expect low_row([:a]) == (some(75), none)
  expect low_row([:a, :t]) == (some(88), none)
  expect low_row([:a, :t, :t]) == (some(92), some(:timing))
}

test "both clues needs three quarters of the sets' own pairs" {
  opposites: List<Sample> = [:t, :l]
  expect low_row(opposites) == (some(50), none)
  expect low_row(opposites + List.filled(5, Sample.z)) == (some(50), none)
  expect low_row(opposites + List.filled(6, Sample.z)) == (some(50), some(:both))
}

// A set whose first pair has these two leans, and whose other six answers lean by `rest`. Clues
// 100° apart make each degree 1%.
fn set_leaning(first: (Int, Int), rest: Int) -> List<Answer> {
  var answers = List<Answer>()
  for i, (one, other) in [first] + List.filled(3, (rest, rest)) {
    (left, right) = (i - 50, i + 50)
    for (timing, loudness, pointed) in [(right, left, left + one), (left, right, right - other)] {
      answers.push(Answer { flute: :low, clues: Clues { timing, loudness }, pointed })
    }
  }

  answers
}

test "a pair's mean isn't rounded, so a quarter of a percent decides each bound" {
  (rest, bound, within, beyond, found) = each(
    (100, 55, 56, 55, Trust.timing),
    (0, 45, 44, 45, :loudness),
    (50, 30, 30, 29, :both),
    (50, 70, 70, 71, :both),
  )
  at_bound = set_leaning((bound, bound), rest)
  expect combined_trust([at_bound, set_leaning((bound, within), rest)], :low) == found
  expect combined_trust([at_bound, set_leaning((bound, beyond), rest)], :low) is none
}

test "the average is of the answers, and not of the sets' rounded averages" {
  sets = [set_leaning((64, 60), 60), set_leaning((60, 60), 60)]
  expect set_averages(sets, :low) == [61, 60] and combined_average(sets, :low) == some(60)
}

test "a forged set that repeats a conflict gives its own finding, though its mean would pass" {
  forged = set_leaning((50, 50), 100) + set_leaning((100, 100), 100)
  expect clear_trust(forged, :low) is none and combined_trust([forged], :low) is none
}

// The rule in the ticket's words, for the four conflicts that the page plays.
fn plain_row(sets: [List<Answer>], flute: Flute) -> (Int, Trust?) {
  var means = List<F64>(), own_pairs = List<F64>(), all = List<Int>()
  for places in [(-30, 30), (-45, 45), (-30, 60), (-60, 30)] {
    var across_sets = List<Int>()
    for set in sets {
      own = set
        .filter(it => it.flute == flute and places_of(it) == places)
        .map(it => Int(it.lean()))
      own_pairs.push(mean(own))
      across_sets.extend(own)
    }

    means.push(mean(across_sets))
    all.extend(across_sets)
  }

  average = mean(all).round().to_int_clamped(0, 100)
  share = F64(own_pairs.count(pair => 30.0 <= pair <= 70.0)) / F64(own_pairs.size)
  if average > 60 and means.all(pair => pair > 55.0) { return (average, :timing) }
  if average < 40 and means.all(pair => pair < 45.0) { return (average, :loudness) }
  is_both = 40 <= average <= 60 and means.all(pair => 30.0 <= pair <= 70.0) and share >= 0.75
  (average, if is_both { Trust.both } else { none })
}

fn places_of(answer: Answer) -> (Int, Int) {
  (min(answer.clues.timing, answer.clues.loudness), max(answer.clues.timing, answer.clues.loudness))
}

fn mean(numbers: [Int]) -> F64 { F64(numbers.sum()) / F64(numbers.size) }

test "the combined chart agrees with a plain model, for listeners of every kind" {
  var rng = random.new(each(0..10))
  for _ in 0..100 {
    (toward_timing, scatter) = (rng.float(), 40.0 * rng.float())
    var sets = List<List<Answer>>()
    for _ in 0..[1, 1, 2, 3, 5, 20][rng.below(6)] {
      var set = answered((_, clues) => {
        heard = F64(clues.loudness) + toward_timing * F64(clues.timing - clues.loudness)
        (heard + scatter * rng.normal()).to_int_clamped(-90, 90)
      })

      rng.shuffle(edit set)
      sets.push(set)
    }

    for flute in Flute.all {
      (average, found) = plain_row(sets, flute)
      expect combined_average(sets, flute) == some(average) and combined_trust(sets, flute) == found
    }
  }
}

// The percentages are README.md's, and a sample of 2,000 may miss them by three standard errors.
test "random pointing is told that it trusts a clue about as often as README.md says" {
  set_time_limit(120s)
  (set_count, one_clue, both) = each((1, 7.5, 11.2), (5, 5.1, 3.0), (20, 0.13, 0.001))
  var rng = random.new(1), told_one = 0, told_both = 0
  for _ in 0..2000 {
    sets = List.filled_by(set_count, _ => answered((_, _) => rng.below(181) - 90))
    found = Flute.all.filter_map(flute => combined_trust(sets, flute))
    told_one += Int(found.any(it => it != :both))
    told_both += Int(found.has(:both))
  }

  for (told, percent) in [(told_one, one_clue), (told_both, both)] {
    expected = 20.0 * percent
    expect F64(told).is_near(expected, 3.0 * expected.sqrt())
  }
}

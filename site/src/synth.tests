// These tests measure the samples themselves, as a microphone in each ear would.
import ./bearing { Bearing }
import ./clues { Clues }

data Recording { left: List<F64> = [], right: List<F64> = [] }

fn record(edit synth: Synth, milliseconds: Int) -> Recording {
  var recording = Recording {}
  var block = List.filled(96, F32(0.0))
  for _ in 0..milliseconds {
    synth.fill(edit block)
    for frame in block.chunks(2) {
      recording.left.push(F64(frame[0]))
      recording.right.push(F64(frame[1]))
    }
  }

  recording
}

// Plays a mix, waits until it has settled, and records what follows.
fn listen(edit synth: Synth, mix: Mix, milliseconds: Int = 100) -> Recording {
  synth.play(mix)
  _ = record(edit synth, 450)
  record(edit synth, milliseconds)
}

fn hum_at(place: Place, flute: Flute = :low, note: Note = :g, round: Int = 0) -> Mix {
  Mix { hum: Hum { round, flute, note, place }, volume: 100 }
}

fn peak(samples: [F64]) -> F64 { samples.map(sample => sample.abs()).max() else 0.0 }

// How many decibels louder the right ear is.
fn Recording.gap(self) -> F64 {
  10.0 * (math.dot(@right, @right) / math.dot(@left, @left)).log10()
}

// How many samples ahead the right ear is, which is the shift at which the two match best. A head
// allows up to 32, and a wider search would also find the next repeat of a high flute's wave.
fn Recording.lead(self) -> Int {
  end = @right.size - 32
  var best = (0, 0.0)
  for shift in -32..=32 {
    shifted = @left[32 + shift..end + shift]
    likeness = math.dot(@right[32..end], shifted) / math.dot(shifted, shifted).sqrt()
    if likeness > best.1 { best = (shift, likeness) }
  }

  best.0
}

// At 60°, the lead is 488 microseconds, or 23.4 samples.
test "a kite on the right is sooner and louder in the right ear" {
  var synth = Synth()
  heard = listen(edit synth, hum_at(:sky(Clues.at(60)), flute: each(Flute.all)))
  expect heard.lead() == 23
  expect heard.gap().is_near(11.16, 0.1)
}

test "timing and loudness can point opposite ways" {
  var synth = Synth()
  heard =
    listen(edit synth, hum_at(:sky(Clues { timing: -60, loudness: 30 }), flute: each(Flute.all)))
  expect heard.lead() == -23
  expect heard.gap().is_near(5.97, 0.1)
}

// The places that a crosswind uses, each with its lead in microseconds and its gap in decibels.
table Spot | degrees: Bearing | lead: F64 | gap: F64 {
  near     | 30               | 261.0     | 5.97
  middle   | 45               | 381.0     | 8.71
  far      | 60               | 488.0     | 11.16
}

// A high flute's wave repeats within a head's width, so that `lead` can match the wrong repeat.
// This asks how many microseconds one pitch is from a given lead, to its nearest repeat.
fn Recording.lead_error(self, hertz: F64, microseconds: F64) -> F64 {
  turns = (phase(@right, hertz) - phase(@left, hertz)) / tau - hertz * microseconds / 1e6
  (turns - turns.round()).abs() / hertz * 1e6
}

test "every conflict of a crosswind is heard as itself, on either flute and any note" {
  (flute, note) = (each(Flute.all), each(Note.all))
  (timing, loudness) =
    each((Spot.near, Spot.near), (:middle, :middle), (:near, :far), (:far, :near))
  side = each(-1, 1)
  clues = Clues { timing: side * timing.degrees, loudness: -side * loudness.degrees }
  var synth = Synth()
  heard = listen(edit synth, hum_at(:sky(clues), flute: flute, note: note))
  lowest_pipe = note.hertz * (if flute == :high { 8.0 } else { 1.0 })
  expect heard.lead_error(lowest_pipe, F64(side) * timing.lead) < 3.0
  expect heard.gap().is_near(F64(-side) * loudness.gap, 0.1)
}

// Three rounds are few enough that a hum often continues the one before it.
type Round = Int where 0 <= it <= 2
data Request { round: Round, flute: Flute, bearing: Bearing, is_silent: Bool, milliseconds: u8 }
type Requests = List<Request> where it.size <= 4

test "whatever was asked for before, and however briefly, the latest hum is the one that's heard" (
  earlier: Requests,
) {
  expect_latest_hum_after(earlier)
}

test "the latest hum is heard when the recording begins or ends on a crest of its wave" {
  expect_latest_hum_after([
    Request { round: 0, flute: :low, bearing: 8, is_silent: false, milliseconds: 236 },
  ])
}

fn expect_latest_hum_after(earlier: [Request]) {
  var synth = Synth()
  for request in earlier {
    mix = hum_at(:sky(Clues.at(request.bearing)), flute: request.flute, round: request.round)
    synth.play(if request.is_silent { Mix {} } else { mix })
    _ = record(edit synth, request.milliseconds)
  }

  heard = listen(edit synth, hum_at(:sky(Clues { timing: 60, loudness: -30 })), milliseconds: 50)
  expect heard.lead() == 23

  // So short a recording has to compare the same stretch of the wave in each ear.
  in_step = Recording { left: heard.left[23..], right: heard.right[..heard.right.size - 23] }
  expect in_step.gap().is_near(-5.97, 0.02)
  expect strength(heard.left, 196.0) > 100.0 * strength(heard.left, 1568.0)
}

test "timing alone makes neither ear louder" {
  var synth = Synth()
  heard = listen(
    edit synth,
    hum_at(:sky(Clues { timing: each(-90, 7, 45), loudness: 0 }), flute: :high, note: :c),
  )
  expect heard.gap().is_near(0.0, 0.05)
}

test "a hum for one ear leaves the other silent, even straight after wind and the other ear" {
  var synth = Synth()
  _ = listen(edit synth, Mix { ..hum_at(:one_ear(:right)), has_wind: true })
  heard = listen(edit synth, hum_at(:one_ear(:left), round: 1))
  expect peak(heard.left) > 0.05 and peak(heard.right) == 0.0

  other = listen(edit synth, hum_at(:one_ear(:right), round: 2))
  expect peak(other.left) == 0.0 and peak(other.right) > 0.05
}

test "a hum in both ears gives each the very samples that it would get alone" {
  var (left, right, both) = (Synth(), Synth(), Synth())
  heard = listen(edit both, hum_at(:both_ears))
  expect heard.left == listen(edit left, hum_at(:one_ear(:left))).left
  expect heard.right == listen(edit right, hum_at(:one_ear(:right))).right
}

test "a drifting kite moves without a break or a click" {
  var synth = Synth()
  _ = listen(edit synth, hum_at(:sky(Clues.at(-60))))
  synth.play(hum_at(:sky(Clues.at(60))))
  moving = record(edit synth, 300)
  expect moving.left.chunks(480).all(part => peak(part) > 0.01)
  for i in 1..moving.left.size { expect (moving.left[i] - moving.left[i - 1]).abs() < 0.01 }
  expect record(edit synth, 100).lead() == 23
}

test "a new round starts after a pause, already in its place" {
  var synth = Synth()
  _ = listen(edit synth, hum_at(:sky(Clues.at(-60))))
  synth.play(hum_at(:sky(Clues.at(60)), round: 1))
  expect record(edit synth, 105).gap() < -11.0
  expect peak(record(edit synth, 90).left) == 0.0
  expect record(edit synth, 60).gap() > 11.0
}

test "the loudest mixes stay short of the ceiling, so the limit never distorts them" {
  var synth = Synth()
  mix = hum_at(:sky(Clues.at(90)), note: each(Note.all))
  heard = listen(edit synth, Mix { ..mix, has_wind: true }, milliseconds: 2000)
  expect 0.12 < peak(heard.right) < 0.24
}

test "half the volume is a quarter of the level, and none is silence" {
  var (full, half) = (Synth(), Synth())
  mix = Mix { ..hum_at(:sky(Clues.at(0))), has_wind: true }
  loud = peak(listen(edit full, mix).left)
  expect peak(listen(edit half, Mix { ..mix, volume: 50 }).left).is_near(loud / 4.0, 0.0001)
  expect peak(listen(edit full, Mix { ..mix, volume: 0 }).left) == 0.0
}

test "the limit holds for any number" {
  expect limited(9.0) == 0.25 and limited(-F64.infinity()) == -0.25 and limited(F64.nan()) == 0.0
  expect limited(-0.125) == -0.125
}

// One pitch's cosine and sine in the samples. The window keeps other pitches from leaking in.
fn component(samples: [F64], hertz: F64) -> (F64, F64) {
  var (real, imaginary) = (0.0, 0.0)
  for i, sample in samples {
    weighted = sample * (1.0 - (tau * F64(i) / F64(samples.size)).cos())
    real += weighted * (tau * hertz * F64(i) / 48_000.0).cos()
    imaginary += weighted * (tau * hertz * F64(i) / 48_000.0).sin()
  }

  (real, imaginary)
}

fn strength(samples: [F64], hertz: F64) -> F64 {
  (real, imaginary) = component(samples, hertz)
  real.hypot(imaginary)
}

// How far ahead a pitch is, in radians.
fn phase(samples: [F64], hertz: F64) -> F64 {
  (real, imaginary) = component(samples, hertz)
  real.atan2(imaginary)
}

test "low flutes sound below 1,400 Hz, and high flutes above it" {
  var synth = Synth()
  low = listen(edit synth, hum_at(:sky(Clues.at(0)), flute: :low, note: :c)).left
  high = listen(edit synth, hum_at(:sky(Clues.at(0)), flute: :high, note: :g)).left
  for hertz in 1400..5000 by 50 {
    expect strength(low, F64(hertz)) < strength(low, 261.6) / 300.0
  }

  for hertz in 50..1400 by 50 {
    expect strength(high, F64(hertz)) < strength(high, 1568.0) / 300.0
  }
}

test "the wind favors neither ear, and is much softer than a flute" {
  var synth = Synth()
  wind = listen(edit synth, Mix { has_wind: true, volume: 100 }, milliseconds: 2000)
  power = math.dot(wind.left, wind.left)
  expect wind.gap().abs() < 0.5 and math.dot(wind.left, wind.right).abs() < power / 10.0

  flute = listen(edit synth, hum_at(:sky(Clues.at(0)), flute: :high), milliseconds: 2000).left
  expect 0.0 < power < math.dot(flute, flute) / 5.0
}

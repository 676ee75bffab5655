// A kite to be found and followed: where it starts, and how it drifts.
import math { pi }
import random { Rng }
import ./bearing { Bearing, Side, side_of }
import ./flute { Flute, Note }

// A drift lasts seven seconds, and is measured in ticks.
pub const tick_milliseconds = 50
pub const drift_ticks = 140

pub type Tick = Int where 0 <= it <= drift_ticks

// It drifts from `start` to `turn`, and from there to `end`.
pub data Kite { flute: Flute, note: Note, start: Bearing, turn: Bearing, end: Bearing }

// Kites start either fairly near the middle or well out to the side.
pub type Reach = near | far

pub fn launch(edit rng: Rng, flute: Flute, side: Side, reach: Reach) -> Kite {
  claim side_of(result.start) == side and result.flute == flute

  degrees = if reach == :near { rng.between(12, 38) } else { rng.between(42, 70) }
  start = if side == :left { -degrees } else { degrees }
  turn = gust(edit rng, start)
  Kite { flute, note: any_note(edit rng), start, turn, end: gust(edit rng, turn) }
}

pub fn any_note(edit rng: Rng) -> Note { rng.choice(Note.all) else panic("there are three notes") }

// A gust carries a kite far enough that keeping still won't do, but never to the horizon's end.
fn gust(edit rng: Rng, from: Bearing) -> Bearing {
  degrees = rng.between(30, 50)
  step = if rng.chance(0.5) { degrees } else { -degrees }
  if (from + step).abs() <= 75 { from + step } else { from - step }
}

pub fn Kite.bearing_at(self, tick: Tick) -> Bearing {
  // A kite is heard at tick 0 while it's being found, and the answer is marked against `start`.
  claim if tick == 0 { result == @start }

  // The curve below gives the same, but a proof can't see through its cosine.
  if tick == 0 { return @start }
  half = drift_ticks / 2
  (from, to, ticks) = if tick <= half { (@start, @turn, tick) } else { (@turn, @end, tick - half) }

  // Each leg begins and ends gently.
  progress = (1.0 - (pi * F64(ticks) / F64(half)).cos()) / 2.0
  (F64(from) + F64(to - from) * progress).round().to_int_clamped(-90, 90)
}

// Where it is at each tick of its drift, from the first to the last.
pub fn Kite.path(self) -> List<Bearing> {
  List.filled_by(drift_ticks + 1, tick => @bearing_at(tick))
}

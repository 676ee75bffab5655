// Turns one sound into what each ear hears.
import ./bearing { Side }
import ./clues { Clues }
import ./flute { sample_rate }

// A kite is in the sky. The headphone check plays straight into one ear, or both.
pub type Place = sky(Clues) | one_ear(Side) | both_ears

// Both ears hear the sound this many samples late, which leaves room for either to be earlier.
const usual_delay = 24.0
const memory = 64

// How much of the way to a new place each sample goes. That takes about 40 ms, so nothing clicks.
const glide = 0.0005

// `lead` is how many samples the right ear is ahead by, and the others are each ear's gain.
type Balance { lead: F64, left: F64, right: F64 }

fn balance_for(place: Place) -> Balance {
  match place {
    :one_ear(:left) => Balance { lead: 0.0, left: 1.0, right: 0.0 }
    :one_ear(:right) => Balance { lead: 0.0, left: 0.0, right: 1.0 }
    // Each ear gets just what it would get alone, so that one ear can't tell the difference.
    :both_ears => Balance { lead: 0.0, left: 1.0, right: 1.0 }
    :sky(clues) => {
      // The two ears share the same power wherever the kite is.
      ratio = 10.0.pow(clues.gap_decibels() / 20.0)
      left = 1.0 / ratio.hypot(1.0)
      Balance {
        lead: clues.lead_microseconds() * F64(sample_rate) / 1e6,
        left,
        right: left * ratio,
      }
    }
  }
}

pub type Head {
  balance: Balance,
  goal: Balance,
  recent: List<F64> = List.filled(memory, 0.0),
  newest: Int = 0,
}

pub fn Head.new(place: Place) -> Head {
  Head { balance: balance_for(place), goal: balance_for(place) }
}

pub fn Head.glide_to(edit self, place: Place) { @goal = balance_for(place) }

// Takes the sound's next sample, and gives the left ear's and the right ear's.
pub fn Head.hear(edit self, sample: F64) -> (F64, F64) {
  @newest = (@newest + 1) % memory
  @recent[@newest] = sample
  @balance.lead += glide * (@goal.lead - @balance.lead)
  @balance.left += glide * (@goal.left - @balance.left)
  @balance.right += glide * (@goal.right - @balance.right)

  // Reading between samples dulls a sound slightly. Giving each ear half of the lead dulls both
  // alike, so a difference in timing never leaks into loudness.
  half = @balance.lead / 2.0
  (@balance.left * @delayed(usual_delay + half), @balance.right * @delayed(usual_delay - half))
}

fn Head.delayed(self, samples: F64) -> F64 {
  whole = samples.floor().to_int() else panic("a delay is a few dozen samples")
  part = samples - F64(whole)
  later = @recent[(@newest - whole).floor_mod(memory)]
  earlier = @recent[(@newest - whole - 1).floor_mod(memory)]
  later + part * (earlier - later)
}

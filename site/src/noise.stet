// Noise with its high notes smoothed away, which serves for both breath and wind.

// This is Park and Miller's generator. The library's is better, but its 64-bit arithmetic is slow
// in a browser, and the audio thread needs a quarter of a million numbers a second.
const modulus = 2_147_483_647
const multiplier = 48_271

type State = Int where 0 <= it < modulus

pub type Noise { state: State, rough: F64 = 0.0, smooth: F64 = 0.0 }

// Each stream is unlike the others. The seeds are scrambled, since a seed that's twice another
// gives numbers that are twice the other's.
pub fn Noise.new(stream: u8) -> Noise {
  Noise { state: 1 + (Int(stream) + 7).pow(3) * 2_654_435_761 % (modulus - 1) }
}

// `brightness` is from 0 to 1, and the less it is, the deeper and quieter the noise.
pub fn Noise.next(edit self, brightness: F64) -> F64 {
  @state = @state * multiplier % modulus
  hiss = 2.0 * F64(@state) / F64(modulus) - 1.0
  @rough += brightness * (hiss - @rough)
  @smooth += brightness * (@rough - @smooth)
  @smooth
}

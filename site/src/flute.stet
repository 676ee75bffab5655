// A kite's flute: a bundle of pipes that the wind blows, each swelling and fading by itself.
import math { tau }
import ./noise { Noise }

// Samples in each second, for each ear.
pub const sample_rate = 48_000

// Ears can follow the timing of each wave only up to about 1,400 Hz. Every pipe of a low flute is
// below that, and every pipe of a high one is above it. Ears are keener up there, so it's softer.
pub table Flute | label: Str   | octaves: Int | level: F64 {
  low           | "Low flute"  | 0            | 1.0
  high          | "High flute" | 3            | 0.4
}

// Kites are tuned to different notes, for variety.
pub table Note | hertz: F64 {
  g            | 196.0
  a            | 220.0
  c            | 261.6
}

// Each pipe's pitch as a multiple of the note, and its share of the sound.
const chord = [(1.0, 0.45), (1.5, 0.25), (2.0, 0.22), (3.0, 0.08)]

type Pipe { hertz: F64, share: F64, swell_hertz: F64, breath: Noise }

pub type Pipes { pipes: List<Pipe>, samples_played: Int = 0 }

pub fn Pipes.new(flute: Flute, note: Note) -> Pipes {
  var pipes = List<Pipe>()
  for i, (multiple, share) in chord {
    pipes.push(Pipe {
      hertz: note.hertz * multiple * 2.0.powi(flute.octaves),
      share: share * flute.level,
      swell_hertz: 0.9 + 0.67 * F64(i),
      breath: Noise(u8(i)),
    })
  }

  Pipes { pipes }
}

// The next sample, which is between -1 and 1. The breath only shakes each pipe's strength. A hiss
// of its own would add low sound to a high flute, and so give its timing away.
pub fn Pipes.next(edit self) -> F64 {
  seconds = F64(@samples_played) / F64(sample_rate)
  @samples_played += 1

  var sample = 0.0
  for edit pipe in @pipes {
    swell = 0.2 * (tau * pipe.swell_hertz * seconds).sin()
    breath = (4.0 * pipe.breath.next(0.004)).clamp(-0.2, 0.2)
    sample += pipe.share * (0.6 + swell + breath) * (tau * pipe.hertz * seconds).sin()
  }

  sample
}

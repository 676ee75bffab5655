// The two clues by which ears place a sound: it reaches the nearer ear first, and is louder there.
import math { pi }
import ./bearing { Bearing }

// These are for a sound that's square to one side of an average head.
const widest_lead_microseconds = 656.0
const widest_gap_decibels = 15.0

// Where each clue says that a sound is. Outdoors they agree, but headphones can set them apart.
pub data Clues { timing: Bearing, loudness: Bearing }

pub fn Clues.at(bearing: Bearing) -> Clues {
  claim result.timing == bearing and result.loudness == bearing

  Clues { timing: bearing, loudness: bearing }
}

// How much sooner the right ear hears it. This is negative if the left ear is first.
pub fn Clues.lead_microseconds(self) -> F64 { widest_lead_microseconds * sideways(@timing) }

// How much louder the right ear hears it. This is negative if the left ear gets more.
//
// A real head shades high notes more than low ones. Here every flute gets the same gap, so that a
// difference between flutes comes from the listener and not from the sound.
pub fn Clues.gap_decibels(self) -> F64 { widest_gap_decibels * sideways(@loudness) }

// Woodworth's formula for the extra path round a ball, scaled to run from -1 to 1.
fn sideways(bearing: Bearing) -> F64 {
  angle = F64(bearing).to_radians()
  (angle + angle.sin()) / (pi / 2.0 + 1.0)
}

// Makes all of the page's sound, a sample at a time, and keeps it under the ceiling.
import math { tau }
import ./flute { Flute, Note, Pipes, sample_rate }
import ./head { Head, Place }
import ./noise { Noise }

// No sample is ever further than this from silence. It's 12 dB below the most a device can play.
pub const ceiling: F32 = 0.25

// A percentage of the ceiling.
pub type Volume = Int where 0 <= it <= 100

// A hum glides when only its place changes. Any other change, such as a new `round`, stops it and
// starts afresh after a pause, so that nobody hears one kite slide to where the next one is.
pub data Hum { round: Int = 0, flute: Flute, note: Note, place: Place }

fn Hum.continues(self, other: Hum) -> Bool {
  @round == other.round and @flute == other.flute and @note == other.note
}

// All that should be heard at one moment.
pub data Mix { hum: Hum? = none, has_wind: Bool = false, volume: Volume = 0 }

// A voice fades in or out over a tenth of a second.
const fade_step = 10.0 / F64(sample_rate)

// A voice's `fade` runs on below zero, which makes the pause between two hums.
const fully_faded = -1.0

type Voice { hum: Hum, pipes: Pipes, head: Head, fade: F64 = 0.0, is_ending: Bool = false }

fn Voice.new(hum: Hum) -> Voice {
  Voice { hum, pipes: Pipes(hum.flute, hum.note), head: Head(hum.place) }
}

fn Voice.next(edit self) -> (F64, F64) {
  @fade = if @is_ending { @fade - fade_step } else { min(@fade + fade_step, 1.0) }
  @head.hear(max(@fade, 0.0) * @pipes.next())
}

// Each ear has wind of its own, so that it comes from no direction.
type Wind { left: Noise = Noise(10), right: Noise = Noise(11), phase: F64 = 0.0 }

fn Wind.next(edit self) -> (F64, F64) {
  @phase = (@phase + tau * 0.11 / F64(sample_rate)).floor_mod(tau)
  brightness = 0.035 + 0.015 * @phase.sin()
  (@left.next(brightness), @right.next(brightness))
}

const flute_level = 0.85
const wind_level = 0.25

pub type Synth {
  mix: Mix = Mix {},
  voice: Voice? = none,
  wind: Wind = Wind {},
  wind_gain: F64 = 0.0,
  gain: F64 = 0.0,
}

pub fn Synth.new() -> Synth { Synth {} }

pub fn Synth.play(edit self, mix: Mix) {
  @mix = mix
  if edit @voice is some(voice) {
    if mix.hum is some(hum) and hum.continues(voice.hum) {
      voice.head.glide_to(hum.place)
    } else {
      voice.is_ending = true
    }
  }
}

// Fills a block with samples for the left ear and the right ear in turn.
pub fn Synth.fill(edit self, edit block: [F32]) {
  claim every sample in block { -0.25 <= sample <= 0.25 }

  block.fill(0.0)
  @replace_faded_voice()
  for frame in 0..block.size / 2 {
    (left, right) = @next()
    block[2 * frame] = limited(left)
    block[2 * frame + 1] = limited(right)
  }
}

fn Synth.replace_faded_voice(edit self) {
  if @voice is some(voice) and voice.fade > fully_faded { return }
  @voice = @mix.hum.map(hum => Voice(hum))
}

fn Synth.next(edit self) -> (F64, F64) {
  // Squaring makes the slider's steps sound about even.
  @gain = toward(@gain, F64(ceiling) * (F64(@mix.volume) / 100.0).powi(2))
  @wind_gain = toward(@wind_gain, if @mix.has_wind { wind_level } else { 0.0 })

  (hum_left, hum_right) = if edit @voice is some(voice) { voice.next() } else { (0.0, 0.0) }
  (wind_left, wind_right) = @wind.next()
  (
    @gain * (flute_level * hum_left + @wind_gain * wind_left),
    @gain * (flute_level * hum_right + @wind_gain * wind_right),
  )
}

// A gain that jumped would click.
fn toward(gain: F64, goal: F64) -> F64 {
  goal.clamp(gain - fade_step / 4.0, gain + fade_step / 4.0)
}

// The levels above leave room, so this should never change a sample. It's here so that the ceiling
// holds whatever they are.
fn limited(level: F64) -> F32 {
  sample = F32(level)
  if sample.is_nan() { 0.0 } else { sample.clamp(-ceiling, ceiling) }
}

// Runs the synth on the browser's audio thread. This is the only file that reaches Web Audio.
import browser
import sound
import ./flute { sample_rate }
import ./synth { Mix, Synth }

// This is a port so that page tests can hear what the page plays.
pub port Speaker {
  // A browser allows sound only after a click or a key press, so call this from such a handler.
  start() within 10s -> started | unavailable | not_loaded
  play(mix: Mix)
}

pub data WebAudio {}

pub WebAudio is Speaker {
  fn start(self) -> Speaker.start { await start_synth() }

  fn play(self, mix: Mix) { request(mix) }
}

type Status = off | loading | playing

var status = Status.off
var starts = 0
var context: AudioContext? = none
var requested = Mix {}

fn request(mix: Mix) { @requested = mix }

fn start_synth() -> Speaker.start {
  if not window.supports("AudioContext") { return :unavailable }

  // A context never asks again for a script that it couldn't load, so each try needs a new one.
  if @status != :playing {
    if @context.take() is some(failed) { close(failed) }
    audio = AudioContext(sample_rate: sample_rate) catch _ { return :unavailable }
    @context = audio

    // A page has no audio thread at an address without https.
    if not audio.supports("audioWorklet") { return :unavailable }
  }

  wake()
  @status = :loading
  @starts += 1
  await until @status != :loading
  if @status == :playing { :started } else { :not_loaded }
}

action close(audio: AudioContext) {
  overlap if running

  await audio.close()
}

action wake() {
  overlap if running

  if @context is some(audio) and audio.state != :running {
    // If the browser refuses, the next click or key tries again.
    await audio.resume() catch _ {}
  }
}

task run_synth {
  restart on @starts

  audio = @context else return
  var (node, synth) = await sound.keep(audio, () => Synth(), Synth.fill, channels: 2) else {
    @status = :off
    return
  }

  node.connect(audio.destination)
  @status = :playing

  // A phone suspends a page's sound for a call or an alarm, and leaves it so.
  document.on_pointerup(_ => wake())
  document.on_keydown(_ => wake())

  loop {
    mix = copy @requested
    await synth.run((edit it) => it.play(mix))
    await until @requested != mix
  }
}

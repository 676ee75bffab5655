// A player for page tests, who knows only what the page shows and what it plays.
import ./speaker { Speaker }
import ./synth { Mix }

pub data Ears {}

pub Ears is Speaker {
  fn start(self) -> Speaker.start { :started }
  fn play(self, _mix: Mix) {}
}

pub fn heard() -> Mix { Speaker.play.calls.last()?.args.mix else Mix {} }

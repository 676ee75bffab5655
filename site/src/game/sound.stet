// Starts the speaker at "My headphones are on", and has it play what the session asks for.
part of game

pub table NoSound | reason: Str {
  unavailable     | "This browser won't play the flutes. Try a recent one, at an address that begins with https."
  not_loaded      | "The sound couldn't be loaded. Check your connection, and try again."
}

pub var no_sound: NoSound? = none
var is_visible = true

// The speaker may be slow to start. A step that leaves the screen meanwhile stops this.
pub action begin() {
  skip if running

  @no_sound = match await Speaker.start() {
    :started => none
    :unavailable => NoSound.unavailable
    else => NoSound.not_loaded
  }

  if @no_sound is not none { return }
  @session.begin(who.chosen)
  saving.retry()
  who.remember_as_last(@session.listener)
  presses.settle()
}

fn current_mix() -> Mix { @session.mix(@is_visible) }

task play_mix {
  restart on current_mix()

  Speaker.play(current_mix())
}

// A tab that's out of sight shouldn't go on humming.
task watch_visibility {
  loop {
    @is_visible = Window.is_visible()
    await Window.wait_for(["visibilitychange"])
  }
}

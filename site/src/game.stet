// What the player is doing, and what they should hear.
import ./clues { Clues }
import ./speaker { Speaker }
import ./synth { Hum, Mix, Volume }

pub type Scene = welcome | volume

pub var scene = Scene.welcome
pub var volume: Volume = 50
pub var has_no_sound = false

var is_visible = true

live hum: Hum? = match @scene {
  :welcome => none
  :volume => Hum { flute: :low, note: :a, place: :sky(Clues.at(0)) }
}

live mix = if @is_visible { Mix { hum: @hum, volume: @volume } } else { Mix {} }

task play_mix {
  restart on @mix

  Speaker.play(@mix)
}

// A tab that's out of sight shouldn't go on humming.
task watch_visibility {
  loop {
    @is_visible = Window.is_visible()
    await Window.wait_for(["visibilitychange"])
  }
}

pub action begin() {
  skip if running

  @has_no_sound = await Speaker.start() is not :started
  if not @has_no_sound { @scene = :volume }
}

pub fn set_volume(percent: Volume) { @volume = percent }

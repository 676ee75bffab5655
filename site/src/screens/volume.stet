import icons { Icon }
import ../art/listener { Listener }
import ../game

pub view VolumeScreen() {
  <section class="sky centered">
    <h2>"Find a gentle volume"</h2>
    <p>
      "A flute is humming straight ahead. Make it about as loud as a quiet voice, since louder "
      "won't help you to find it. The page keeps under a fixed ceiling, but your device's own "
      "volume is up to you."
    </p>
    <Listener aim={none}/>
  </section>
  <section class="ground">
    <VolumeSlider/>
    <button class="primary" autofocus on.click={game.start_check()}>"That's comfortable"</button>
  </section>
}

pub view VolumeSlider() {
  <div class="volume">
    <Icon name={if game.volume == 0 { icons.volume_x } else { icons.volume_2 }}/>
    <input
      type="range"
      aria-label="Volume"
      min="0"
      max="100"
      value={game.volume}
      on.input={game.set_volume(value)}
      // The arrow keys are the slider's while it has the focus, and shouldn't also answer or point.
      on.keydown={event.stop_propagation()}
    />
  </div>
}

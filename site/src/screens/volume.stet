import browser
import icons { Icon }
import page
import ../art/listener { Listener }
import ../game

pub view VolumeScreen() {
  <section class="sky centered">
    <h2>"Find a gentle volume"</h2>
    <p>
      "A flute is humming straight ahead. Make it about as loud as a quiet voice, since louder "
      "won't help you to find it. The page keeps under a fixed ceiling, but your device's own "
      "volume is up to you."
    </p>
    <Listener aim={none}/>
  </section>
  <section class="ground">
    <VolumeSlider/>
    <button class="primary" autofocus on.click={game.start_check()}>"That's comfortable"</button>
  </section>
}

pub view VolumeSlider() {
  // The browser gives the slider the focus at a press, and the steering keys would then turn it up.
  // It's only given back at the release, since some browsers end a drag when the focus goes.
  action borrow_focus() {
    restart if running

    before = document.active_element
    await Window.wait_for(["pointerup", "pointercancel", "mouseup", "keyup"])
    slider = document.active_element else return
    if slider.id != "volume" { return }
    slider.blur()
    if before is some(element) and element.id != "volume" {
      element.focus(prevent_scroll: true)
    } else if page.exists("#horizon") {
      Window.focus("horizon")
    }
  }

  // "Find a gentle volume" has no other use for the keys.
  fn press() {
    if game.scene != :volume { borrow_focus() }
  }

  <div class="volume">
    <Icon name={if game.volume == 0 { icons.volume_x } else { icons.volume_2 }}/>
    <input
      id="volume"
      type="range"
      aria-label="Volume"
      min="0"
      max="100"
      value={game.volume}
      on.input={game.set_volume(value)}
      on.pointerdown={press()}
      // A tap ends with a mouse's events, and it's those that move the focus.
      on.mousedown={press()}
      // Someone who came by Tab has the keys for the slider, and they shouldn't also answer or
      // point.
      on.keydown={
        if borrow_focus.running { event.prevent_default() } else { event.stop_propagation() }
      }
    />
  </div>
}

import browser
import icons { Icon }
import page
import ../art/listener_figure { ListenerFigure }
import ../game
import ../presses { button_presses, slider_presses, wait_for_release }

pub view VolumeScreen() {
  live button = button_presses()

  <section class="sky centered">
    <h2>"Find a gentle volume"</h2>
    <p>
      "A flute is humming straight ahead. Make it about as loud as a quiet voice, since louder "
      "won't help you to find it. The page keeps under a fixed ceiling, but your device's own "
      "volume is up to you."
    </p>
    <ListenerFigure aim={none}/>
  </section>
  <section class="ground">
    <VolumeSlider/>
    <button
      class="primary"
      autofocus
      on.pointerdown={@button.note_press()}
      on.click={if @button.counts(event) { game.start_check() }}
    >
      "That's comfortable"
    </button>
  </section>
}

pub view VolumeSlider() {
  live slider = slider_presses()
  live focus = borrowed_focus()

  <div class="volume">
    <Icon name={if game.volume == 0 { icons.volume_x } else { icons.volume_2 }}/>
    <input
      id="volume"
      type="range"
      aria-label="Volume"
      min="0"
      max="100"
      value={game.volume}
      on.input={if not @slider.is_ignoring { game.set_volume(value) }}
      on.pointerdown={if @slider.note_press(event) { @focus.borrow() }}
      on.mousedown={
        if @slider.counts_mouse_down() { @focus.borrow() } else { event.prevent_default() }
      }
      // After Tab, the keys are the slider's, and shouldn't also answer or point.
      on.keydown={
        if @focus.is_borrowed { event.prevent_default() } else { event.stop_propagation() }
      }
    />
  </div>
}

// The browser gives the slider the focus at a press, and the steering keys would then turn it up.
// So the slider only borrows it.
helper borrowed_focus() {
  pub live is_borrowed = give_back_at_release.running

  pub fn borrow() {
    // "Find a gentle volume" has no other use for the keys.
    if game.scene != :volume { give_back_at_release() }
  }

  // It can't be sooner, since some browsers end a drag when the focus goes.
  action give_back_at_release() {
    restart if running

    before = document.active_element
    await wait_for_release()
    slider = document.active_element else return
    if slider.id != "volume" { return }
    slider.blur()
    if before is some(element) and element.id != "volume" {
      element.focus(prevent_scroll: true)
    } else if page.exists("#horizon") {
      Window.focus("horizon")
    }
  }
}

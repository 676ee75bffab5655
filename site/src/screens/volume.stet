import browser
import icons { Icon }
import page
import ../art/listener { Listener }
import ../game

pub view VolumeScreen() {
  // The second half of a double tap may begin before the page has settled, and end after it.
  var began_too_soon = false

  <section class="sky centered">
    <h2>"Find a gentle volume"</h2>
    <p>
      "A flute is humming straight ahead. Make it about as loud as a quiet voice, since louder "
      "won't help you to find it. The page keeps under a fixed ceiling, but your device's own "
      "volume is up to you."
    </p>
    <Listener aim={none}/>
  </section>
  <section class="ground">
    <VolumeSlider/>
    <button
      class="primary"
      autofocus
      on.pointerdown={@began_too_soon = game.settle.running}
      on.click={if event.click_count == 0 or not @began_too_soon { game.start_check() }}
    >
      "That's comfortable"
    </button>
  </section>
}

// The slider may appear where a button was, so it ignores a press that's soon after another and
// near it. These allow for half a second between the two, and for that button's width.
const soon_milliseconds = 550.0
const near_pixels = 250.0

const release_events = ["pointerup", "pointercancel", "mouseup", "keyup"]

data Release { x: F64, y: F64, time: F64 }

// A press that sets the volume clears this, so quick presses on the slider itself all count.
var last_release: Release? = none
var is_setting = false

pub fn note_release(event: PointerEvent) {
  if not @is_setting {
    @last_release = Release { x: event.client_x, y: event.client_y, time: event.time_stamp }
  }

  @is_setting = false
}

// A slow sound brings the slider later than the click, so it also waits for the page to settle.
fn is_second_press(event: PointerEvent) -> Bool {
  last = @last_release else return false
  (event.time_stamp - last.time <= soon_milliseconds or game.settle.running)
    and (event.client_x - last.x).hypot(event.client_y - last.y) <= near_pixels
}

pub view VolumeSlider() {
  // A touch can't always be canceled, so it's what it does to the slider that's ignored.
  action ignore_press() {
    restart if running

    await Window.wait_for(release_events)
  }

  // The browser gives the slider the focus at a press, and the steering keys would then turn it up.
  // It's only given back at the release, since some browsers end a drag when the focus goes.
  action borrow_focus() {
    restart if running

    before = document.active_element
    await Window.wait_for(release_events)
    slider = document.active_element else return
    if slider.id != "volume" { return }
    slider.blur()
    if before is some(element) and element.id != "volume" {
      element.focus(prevent_scroll: true)
    } else if page.exists("#horizon") {
      Window.focus("horizon")
    }
  }

  fn press() {
    @last_release = none

    // "Find a gentle volume" has no other use for the keys.
    if game.scene != :volume { borrow_focus() }
  }

  <div class="volume">
    <Icon name={if game.volume == 0 { icons.volume_x } else { icons.volume_2 }}/>
    <input
      id="volume"
      type="range"
      aria-label="Volume"
      min="0"
      max="100"
      value={game.volume}
      on.input={if not ignore_press.running { game.set_volume(value) }}
      on.pointerdown={
        @is_setting = not is_second_press(event)
        if @is_setting { press() } else { ignore_press() }
      }
      // A tap ends with a mouse's events, even if it began before the slider appeared.
      on.mousedown={if @last_release is none { press() } else { event.prevent_default() }}
      // After Tab, the keys are the slider's, and shouldn't also answer or point.
      on.keydown={
        if borrow_focus.running { event.prevent_default() } else { event.stop_propagation() }
      }
    />
  </div>
}

// Which presses count. A step changes the screen, so the second half of a double click or tap lands
// on something that the listener hasn't seen yet. There it could answer a hum unheard, skip "Find a
// gentle volume" or turn the sound right up. Each of the three rules below stops one of those.

// The two halves of a double press are at most this far apart.
const double_press_gap = 500ms

// 1. The page settles after each step. While this runs, the game takes no answer, goes on to no
// next kite, and starts no check or set.
pub action settle() {
  restart if running

  await sleep(double_press_gap)
}

// 2. A click comes at the end of its press, so a slow second tap can outlast the settling. "That's
// comfortable" therefore goes by when the press began.
pub helper button_presses() {
  var began_too_soon = false

  pub fn note_press() { @began_too_soon = settle.running }

  // A click from the keyboard has a count of 0. It has no press, so `began_too_soon` is stale.
  pub fn counts(click: PointerEvent) -> Bool { click.click_count == 0 or not @began_too_soon }
}

// 3. The slider may appear where a button was, but it has to work at once for someone who wants the
// sound down. So it ignores only a press that's both soon after another and near it. Soon has a
// margin, so that a gap of just the full length is caught, and near allows for a button's width.
const soon = double_press_gap + 50ms
const near_pixels = 250.0

// A press on the slider that counted is never a first half, so quick presses there all count. One
// that it ignored is `other`, like any press elsewhere.
type LastPress = none_yet | slider_held | slider_released | other(x: F64, y: F64, released_ms: F64)

var last_press = LastPress.none_yet

// The whole page reports its releases, since a first half can be anywhere.
pub fn note_release(event: PointerEvent) {
  @last_press = if @last_press is :slider_held {
    :slider_released
  } else {
    :other(event.client_x, event.client_y, event.time_stamp)
  }
}

// A slow sound brings the slider long after the click, so it's also soon while the page settles.
fn is_second_half(press: PointerEvent) -> Bool {
  :other(x, y, released_ms) = @last_press else return false
  (press.time_stamp - released_ms <= F64(soon.ms()) or settle.running)
    and (press.client_x - x).hypot(press.client_y - y) <= near_pixels
}

pub helper slider_presses() {
  // A touch can't always be canceled, so it's what it does to the slider that has to be ignored.
  pub live is_ignoring = ignore_until_release.running

  action ignore_until_release() {
    restart if running

    await wait_for_release()
  }

  // Returns whether the press counts.
  pub fn note_press(press: PointerEvent) -> Bool {
    counts = not is_second_half(press)
    if counts { @last_press = :slider_held } else { ignore_until_release() }
    counts
  }

  // A tap ends with a mouse's events, even if it was ignored or began before the slider appeared.
  pub fn counts_mouse_down() -> Bool { @last_press is not :other(..) }
}

pub fn wait_for_release() {
  await Window.wait_for(["pointerup", "pointercancel", "mouseup", "keyup"])
}

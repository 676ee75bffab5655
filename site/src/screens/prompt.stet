// The parts of the ground's panel that both sets use.
import ../game

// Only one of the hint and the button shows, by whether the device has a touch screen.
pub view HowToAnswer() {
  <p class="without-touch">
    "Click where you hear it, or use " <kbd>"←"</kbd> " " <kbd>"→"</kbd> " and " <kbd>"Enter"</kbd>
  </p>
  <p class="with-touch">"Slide the beam across the sky to where you hear it."</p>
  <button class="primary with-touch" on.click={game.point()}>"It's there"</button>
}

pub view NextButton(label: Str) {
  <button class="primary" autofocus on.click={game.next_round()}>{label}</button>
}

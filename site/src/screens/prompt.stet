// The parts of the ground's panel that both sets use.
import ../game

// The style sheet shows only the parts that suit the device.
pub view HowToAnswer() {
  <p class="for-mouse">
    "Click where you hear it, or use " <kbd>"←"</kbd> " " <kbd>"→"</kbd> " and " <kbd>"Enter"</kbd>
    ". " <kbd>"Shift"</kbd> " takes smaller steps."
  </p>
  <p class="for-finger">"Slide the beam to where you hear it."</p>
  <button class="primary touch-answer" on.click={game.point()}>"It's there"</button>
}

pub view NextButton(label: Str) {
  <button class="primary" autofocus on.click={game.next_round()}>{label}</button>
}

// The player, who stands on the dike in a palm-leaf hat and headphones, and points.
import ../bearing { Bearing }

pub view ListenerFigure(aim: Bearing?) {
  <svg class="listener" viewBox="-40 -92 80 92" aria-hidden="true">
    if aim is some(bearing) {
      <g class="arm" style.rotate="{bearing * 5 / 6}deg">
        <path d="M0 -44V-84"/>
        <circle cy="-88" r="2.5"/>
      </g>
    }
    <path class="body" d="M-8 -47Q0 -51 8 -47L13 -18H8L7 0H2L0 -16L-2 0H-7L-8 -18H-13Z"/>
    <circle class="body" cy="-55" r="6.5"/>
    <path class="earpieces" d="M-8 -57V-52M8 -57V-52"/>
    <path class="hat" d="M-20 -59L0 -73L20 -59Q0 -56 -20 -59Z"/>
  </svg>
}

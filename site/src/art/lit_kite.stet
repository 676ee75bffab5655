// A flute kite with its lantern lit: a leaf-shaped wing, a stack of pipes and a split tail.
import ../flute { Flute }

// It takes its color from the text's. A low flute needs long pipes, and so a larger kite.
pub view LitKite(flute: Flute) {
  <svg class="kite {flute.name}" viewBox="-60 -40 120 100" aria-hidden="true">
    <path class="paper tail" d="M0 14Q-22 18 -17 36Q-2 32 0 14Q22 18 17 36Q2 32 0 14Z"/>
    <path class="paper" d="M-58 -16Q0 -2 58 -16Q42 17 0 17Q-42 17 -58 -16Z"/>
    <path class="bamboo" d="M-58 -16Q0 20 58 -16M0 -9V17M-22 -10L-19 15M22 -10L19 15"/>
    <path class="cord" d="M0 -31V-9M0 17V42"/>
    <path class="pipe" stroke-width="5.5" d="M-17 -15H17"/>
    <path class="pipe" stroke-width="4.5" d="M-12 -22.5H12"/>
    <path class="pipe" stroke-width="3.5" d="M-7 -29H7"/>
    <ellipse class="lantern" cy="49" rx="6" ry="7.5"/>
    <path class="cord" stroke-width="2" d="M-3 41.5H3M-3 56.5H3"/>
  </svg>
}

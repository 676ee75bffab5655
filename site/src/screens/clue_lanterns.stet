// Shows where each clue puts a kite, when they don't agree.
import ../art/sky_map { across }
import ../clues { Clues }
import ./horizon { Aloft }

pub view ClueLanterns(clues: Clues, height: F64) {
  <Aloft bearing={clues.timing} height={height} class="clue timing">
    <i></i><span style.--across="{across(clues.timing)}cqw">"Timing"</span>
  </Aloft>
  <Aloft bearing={clues.loudness} height={height} class="clue loudness">
    <i></i><span style.--across="{across(clues.loudness)}cqw">"Loudness"</span>
  </Aloft>
}

// Shows where each clue puts a kite, when they don't agree.
import ../clues { Clues }
import ./horizon { Aloft }

pub view ClueLanterns(clues: Clues, height: F64) {
  <Aloft bearing={clues.timing} height={height} class="clue timing">
    <i></i><span>"Timing"</span>
  </Aloft>
  <Aloft bearing={clues.loudness} height={height} class="clue loudness">
    <i></i><span>"Loudness"</span>
  </Aloft>
}

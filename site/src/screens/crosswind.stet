// A round with conflicting clues. What it says afterward never depends on how near the answer was.
import ../art/sky_map { across }
import ../bearing { describe }
import ../crosswind { Crosswind, round_count }
import ../game
import ./clue_lanterns { ClueLanterns }
import ./horizon { Horizon }
import ./prompt { HowToAnswer, NextButton }

pub view CrosswindScreen(crosswind: Crosswind) {
  <Horizon>
    if crosswind.revealed() is some(answer) {
      <div class="pointed" style.left="{across(answer.pointed)}%">"You"</div>
      <ClueLanterns clues={answer.clues} height={58.0}/>
    }
  </Horizon>
  <section class="ground">
    if crosswind.hum() is some(hum) {
      <p class="progress">
        "Kite {crosswind.round + 1} of {round_count} · {hum.flute.label} · No score"
      </p>
    }
    <div class="prompt" role="status">
      if crosswind.revealed() is some(answer) {
        <h2>"You heard it {describe(answer.pointed)}"</h2>
        <p>
          "Timing put it {describe(answer.clues.timing)}, and loudness put it "
          "{describe(answer.clues.loudness)}. Any answer is a true one."
        </p>
      } else {
        <h2>"Where does it seem to be?"</h2>
        <p>"If it's in two places, pick the stronger."</p>
      }
    </div>
    if crosswind.revealed() is none {
      <HowToAnswer/>
    } else {
      <NextButton
        label={if crosswind.round + 1 < round_count { "Next kite" } else { "See my chart" }}
      />
    }
  </section>
}

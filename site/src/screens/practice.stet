import ../art/lit_kite { LitKite }
import ../bearing { side_of }
import ../clues { Clues }
import ../flute { Flute }
import ../game
import ../practice { Mode, Practice }
import ./clue_lanterns { ClueLanterns }
import ./horizon { Aloft, Horizon }

pub view PracticeScreen(practice: Practice) {
  live clues = practice.clues(game.aim)

  <Horizon>
    <div class="rig">
      <Aloft bearing={game.aim} height={66.0} class="steered">
        <LitKite flute={practice.flute}/>
      </Aloft>
      if practice.mode != :both { <ClueLanterns clues={@clues} height={36.0}/> }
    </div>
  </Horizon>
  <section class="ground">
    <p>"Steer the kite across the sky, and hear it move."</p>
    <div class="readings">
      <p class="timing">{timing_reading(@clues)}</p>
      <p class="loudness">{loudness_reading(@clues)}</p>
    </div>
    <div class="buttons">
      <div class="segmented" role="group" aria-label="Flute">
        for flute in Flute.all {
          <button
            aria-pressed={flute == practice.flute}
            on.click={game.practice(Practice { ..practice, flute })}
          >
            {flute.label}
          </button>
        }
      </div>
      <div class="segmented" role="group" aria-label="Clues">
        for mode in Mode.all {
          <button
            aria-pressed={mode == practice.mode}
            on.click={game.practice(Practice { ..practice, mode })}
          >
            {mode.label}
          </button>
        }
      </div>
    </div>
  </section>
}

fn timing_reading(clues: Clues) -> Text {
  side = side_of(clues.timing) else return "It reaches both ears at once"
  "It reaches your {side.name} ear {(clues.lead_microseconds().abs() / 1000.0).to_fixed(2)} ms sooner"
}

fn loudness_reading(clues: Clues) -> Text {
  side = side_of(clues.loudness) else return "It's equally loud in both"
  "It's {clues.gap_decibels().abs().to_fixed(1)} dB louder in your {side.name} ear"
}

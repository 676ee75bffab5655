import icons { Icon }
import ../art/listener { Listener }
import ../art/lit_kite { LitKite }
import ../game
import ./who { Who }

pub view Welcome() {
  <section class="sky centered">
    <div class="flying first"><LitKite flute={:low}/></div>
    <div class="flying second"><LitKite flute={:high}/></div>
    <div class="flying third"><LitKite flute={:high}/></div>
    <h1>"Find the Kite " <em>"by Ear"</em></h1>
    <p>
      "Flute kites carry pipes that hum in the wind. Tonight they fly unseen above the rice fields."
    </p>
    <Listener aim={-60}/>
  </section>
  <section class="ground">
    <p>
      "Point to each one in the dark, follow it as it drifts, and learn which clue your ears trust."
    </p>
    <Who/>
    <div class="buttons">
      <button class="primary" autofocus on.click={game.begin()}>
        <Icon name={icons.headphones}/>"My headphones are on"
      </button>
      <button id="see-logbook" on.click={game.open_logbook()}>"See my logbook"</button>
    </div>
    if game.has_no_sound {
      <p role="alert">
        "This browser won't play the flutes. Try a recent one, at an address that begins with https."
      </p>
    }
  </section>
}

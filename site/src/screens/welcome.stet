import icons { Icon }
import ../art/listener_figure { ListenerFigure }
import ../art/lit_kite { LitKite }
import ../game
import ./who { Who }

pub view Welcome() {
  <section class="sky centered">
    <div class="flying first"><LitKite flute={:low}/></div>
    <div class="flying second"><LitKite flute={:high}/></div>
    <div class="flying third"><LitKite flute={:high}/></div>
    <h1>"Find the Kite " <em>"by Ear"</em></h1>
    <p>
      "Flute kites carry pipes that hum in the wind. Tonight they fly unseen above the rice fields."
    </p>
    <ListenerFigure aim={-60}/>
  </section>
  <section class="ground">
    <p>
      "Point to each one in the dark, follow it as it drifts, and learn which clue your ears trust."
    </p>
    <Who/>
    <div class="buttons">
      <BeginButton/>
      <button id="see-logbook" on.click={game.open_logbook()}>"See my logbook"</button>
    </div>
    <NoSoundAlert/>
  </section>
}

// For someone who came straight to their logbook, and now wants a crosswind.
pub view HeadphonesScreen() {
  <section class="sky centered">
    <h2>"Put on your headphones"</h2>
    <p>"You'll set the volume and take the headphone check, and then your crosswind begins."</p>
    <ListenerFigure aim={none}/>
  </section>
  <section class="ground">
    <BeginButton/>
    <NoSoundAlert/>
  </section>
}

view BeginButton() {
  <button class="primary" autofocus on.click={game.begin()}>
    <Icon name={icons.headphones}/>"My headphones are on"
  </button>
}

view NoSoundAlert() {
  if game.no_sound is some(why) { <p role="alert">{why.reason}</p> }
}

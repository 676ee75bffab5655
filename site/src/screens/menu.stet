import ../art/listener_figure { ListenerFigure }
import ../art/lit_kite { LitKite }
import ../flight { top_score }
import ../game
import ../practice { Practice }

pub view Menu() {
  live flight_note = if game.logbook.best_points is some(best) {
    "Your best is {best} of {top_score}"
  } else {
    "Eight kites, scored"
  }

  <section class="sky centered">
    <div class="choices">
      <Choice
        title="Practice"
        note="Start here"
        class="practice"
        autofocus
        on.click={game.practice(Practice {})}
      >
        "Steer a lit kite, and learn how each direction sounds."
      </Choice>
      <Choice title="Night flight" note={@flight_note} on.click={game.start_flight()}>
        "Find each kite in the dark, and then follow it as it drifts."
      </Choice>
      <Choice
        title="Crosswind"
        note="Sixteen kites, no wrong answers"
        class="crosswind"
        on.click={game.start_crosswind()}
      >
        "Timing says one side, and loudness the other. Which do you trust?"
      </Choice>
    </div>
    <ListenerFigure aim={none}/>
  </section>
  <section class="ground">
    if game.listener_name is some(name) {
      <p class="playing">"Listening: " <bdi class="name">{name}</bdi></p>
    }
    <p role="status">"Your headphones passed: left is left, and right is right."</p>
    <div class="buttons">
      <button on.click={game.show_logbook()}>"See my logbook"</button>
      <button on.click={game.start_check()}>"Check again"</button>
      <button on.click={game.return_to_welcome("who")}>"Change listener"</button>
    </div>
  </section>
}

view Choice(title: Str, note: Str, children: view(), ...button) {
  <button class="plain choice" aria-label={title} ...>
    <LitKite flute={:low}/>
    <strong>{title}</strong>
    <span>children()</span>
    <small>{note}</small>
  </button>
}

import ../art/listener { Listener }
import ../art/lit_kite { LitKite }
import ../game
import ../practice { Practice }

pub view Menu() {
  <section class="sky centered">
    <div class="choices">
      <Choice
        title="Practice"
        note="Start here"
        class="practice"
        autofocus
        on.click={game.practice(Practice {})}
      >
        "Steer a lit kite, and learn how each direction sounds."
      </Choice>
      <Choice title="Night flight" note="Eight kites, scored" on.click={game.start_flight()}>
        "Find each kite in the dark, and then follow it as it drifts."
      </Choice>
      <Choice
        title="Crosswind"
        note="Sixteen kites, no wrong answers"
        class="crosswind"
        on.click={game.start_crosswind()}
      >
        "Timing says one side, and loudness the other. Which do you trust?"
      </Choice>
    </div>
    <Listener aim={none}/>
  </section>
  <section class="ground">
    <p role="status">"Your headphones passed: left is left, and right is right."</p>
    <button class="ghost" on.click={game.start_check()}>"Check again"</button>
  </section>
}

view Choice(title: Str, note: Str, children: view(), ...button) {
  <button class="plain choice" aria-label={title} ...>
    <LitKite flute={:low}/>
    <strong>{title}</strong>
    <span>children()</span>
    <small>{note}</small>
  </button>
}

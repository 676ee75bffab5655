import icons { Icon }
import ../art/listener_figure { ListenerFigure }
import ../game
import ../headphones { Check, Heard, hum_count }
import ../presses

pub view CheckScreen(check: Check) {
  match check.verdict() {
    :unfinished | :passed => <Question answered={check.answers.size}/>
    :reversed => <Retry title="Your headphones are on backward">
      "Left and right changed places. Turn the headphones around, and listen again."
    </Retry>
    :unclear => <Retry title="Left and right weren't clear">
      "Each hum was in one ear or in both. Make sure that both earpieces work, that the volume is "
      "up, and that mono and spatial audio are off in your device's settings."
    </Retry>
  }
}

view Question(answered: Int) {
  <section class="sky centered">
    <h2>"Which ear is humming?"</h2>
    <div class="lanterns" aria-hidden="true">
      for i in 0..hum_count {
        <span class.lit={i < answered} class.current={i == answered}></span>
      }
    </div>
    <p role="status">"Headphone check: hum {answered + 1} of {hum_count}"</p>
    <ListenerFigure aim={none}/>
  </section>
  <section class="ground">
    <div class="buttons">
      <Choice heard={:ear(:left)} class="ear"><Icon name={icons.arrow_left}/>"Left"</Choice>
      <Choice heard={:ear(:both)} class="ear"><Icon name={icons.arrow_up}/>"Both"</Choice>
      <Choice heard={:ear(:right)} class="ear">"Right"<Icon name={icons.arrow_right}/></Choice>
    </div>
    <Choice heard={:nothing} class="ghost">"I hear nothing"</Choice>
  </section>
}

view Choice(heard: Heard, children: view(), ...button) {
  <button aria-disabled={presses.settle.running} on.click={game.answer_check(heard)} ...>
    children()
  </button>
}

view Retry(title: Str, children: view()) {
  <section class="sky centered">
    <h2 role="alert">{title}</h2>
    <p>children()</p>
    <ListenerFigure aim={none}/>
  </section>
  <section class="ground">
    <button class="primary" autofocus on.click={game.start_check()}>"Check again"</button>
  </section>
}

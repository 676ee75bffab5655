import ../art/listener { Listener }
import ../game

pub view Menu() {
  <section class="sky centered">
    <Listener aim={none}/>
  </section>
  <section class="ground">
    <p role="status">"Your headphones passed: left is left, and right is right."</p>
    <button class="ghost" on.click={game.start_check()}>"Check again"</button>
  </section>
}

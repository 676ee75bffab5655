// The end of a flight: every kite lit where it began, tied to where the player looked for it.
import ../art/listener_figure { ListenerFigure }
import ../art/lit_kite { LitKite }
import ../art/sky_map { across }
import ../flight { Flight, top_score }
import ../flute { Flute }
import ../game
import ../score { Attempt }
import ./horizon { Aloft, Ruler }

pub view FlightSummary(flight: Flight) {
  // Neighbors get different heights, so that no kite hides another.
  live attempts = flight.attempts.sorted_by(attempt => attempt.kite.start)

  <section class="sky" role="img" aria-label="Each kite where it began, tied to where you pointed">
    <Ruler/>
    <ListenerFigure aim={none}/>
    for i, attempt in @attempts key i {
      <Found attempt={attempt} height={86.0 - 19.0 * F64(i % 4)} order={i}/>
    }
  </section>
  <section class="ground">
    <h2 tabindex="-1" autofocus>"{flight.points()} of {top_score} points"</h2>
    <div class="misses">
      <p>"Each string leads to where you pointed. On average:"</p>
      for flute in Flute.all {
        if flight.misses(flute) is some(misses) {
          <p>
            <b>"{flute.label}s"</b>
            " found {misses.finding}° off, and followed {misses.following}° off"
          </p>
        }
      }
    </div>
    <div class="buttons">
      <button on.click={game.start_flight()}>"Fly again"</button>
      <button class="primary" on.click={game.start_crosswind()}>"Try the crosswind"</button>
    </div>
  </section>
}

// A kite's string runs down to the spot on the horizon that was pointed at, so it hangs straight
// if the kite was found exactly.
view Found(attempt: Attempt, height: F64, order: Int) {
  <svg class="string" style.animation-delay="{120 * order}ms">
    <line
      x1="{across(attempt.kite.start)}%"
      y1="{100.0 - height}%"
      x2="{across(attempt.found)}%"
      y2="100%"
    />
    <circle cx="{across(attempt.found)}%" cy="100%" r="4"/>
  </svg>
  <Aloft
    bearing={attempt.kite.start}
    height={height}
    class="found"
    class.left={attempt.kite.start < 0}
    style.animation-delay="{120 * order}ms"
  >
    <b>"{attempt.points()}"</b>
    <LitKite flute={attempt.kite.flute}/>
  </Aloft>
}

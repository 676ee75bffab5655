import ../art/sky_map { bearing_under }
import ../bearing { describe }
import ../flight { Flight, kite_count }
import ../game
import ../score { Attempt, points_for }
import ./horizon { Horizon }
import ./prompt { HowToAnswer, NextButton }
import ./trails { Trails }

pub view FlightScreen(flight: Flight) {
  live stage = flight.stage()

  <Horizon>
    if flight.attempt() is some(attempt) { <Trails attempt={attempt}/> }
  </Horizon>
  <section
    class="ground"
    class.steering={@stage == :following}
    // The ground is as wide as the sky, so a mouse that dips under the horizon keeps its bearing.
    on.pointermove={
      if @stage == :following and not event.touch {
        game.aim_at(bearing_under(event.x, event.width))
      }
    }
  >
    if flight.hum() is some(hum) {
      <p class="progress">
        "Kite {flight.round + 1} of {kite_count} · {hum.flute.label} · Score {flight.points()}"
      </p>
    }
    <div class="prompt" role="status">
      if flight.attempt() is some(attempt) {
        if @stage == :revealed {
          <Verdict attempt={attempt}/>
        } else {
          <h2>"It's drifting. Stay with it!"</h2>
          <p>"Keep the beam on the hum until the lanterns are lit."</p>
        }
      } else {
        <h2>"Where is it humming?"</h2>
      }
    </div>
    if @stage == :finding { <HowToAnswer/> }
    if @stage == :revealed {
      <NextButton
        label={if flight.round + 1 < kite_count { "Next kite" } else { "Light them all" }}
      />
    }
  </section>
}

view Verdict(attempt: Attempt) {
  live finding = attempt.finding_miss()
  live following = attempt.following_miss()

  <h2>{attempt.points().with_noun("point", "points")}</h2>
  <p>
    "It began {describe(attempt.kite.start)}. You found it {@finding}° off (+{points_for(@finding)}), "
    "and followed it {@following}° off on average (+{points_for(@following)})."
  </p>
}

// A drift, drawn with time running up the sky: the player's trail, and at the end the kite's own.
import ../art/lit_kite { LitKite }
import ../art/sky_map { across }
import ../bearing { Bearing }
import ../kite { drift_ticks, tick_milliseconds }
import ../score { Attempt }
import ./horizon { Aloft }

const ticks_between_lanterns = 10

pub view Trails(attempt: Attempt) {
  live pointed: List<Bearing> = [attempt.found] + attempt.trace

  <svg class="lines" viewBox="0 0 100 100" preserveAspectRatio="none">
    if attempt.is_complete() {
      flown = points(attempt.kite.path())
      <polygon class="gap" points={(flown + points(@pointed).reversed()).join(" ")}/>
      <polyline class="flown" points={flown.join(" ")}/>
    }
    <polyline class="pointed" points={points(@pointed).join(" ")}/>
  </svg>
  <Aloft bearing={attempt.found} height={height_at(0)} class="firefly found"><i></i></Aloft>
  if @pointed.last() is some(latest) {
    <Aloft bearing={latest} height={height_at(attempt.trace.size)} class="firefly"><i></i></Aloft>
  }
  if attempt.is_complete() {
    <Key is_on_right={attempt.kite.end < 0}/>
    <Lanterns attempt={attempt}/>
  }
}

// The times keep to the side that the kite doesn't end on, so they mustn't show before it's lit.
view Key(is_on_right: Bool) {
  <div class="moment end" class.mirrored={is_on_right} style.bottom="{height_at(drift_ticks)}%">
    <span class="time">"End: {drift_ticks * tick_milliseconds / 1000} seconds"</span>
  </div>
  <div class="moment start" class.mirrored={is_on_right} style.top="{100.0 - height_at(0)}%">
    <span class="time">"Start: 0 seconds"</span>
    <span class="yours">"Your trail is the green line"</span>
  </div>
}

view Lanterns(attempt: Attempt) {
  for i in 0..drift_ticks / ticks_between_lanterns {
    tick = i * ticks_between_lanterns
    <Aloft
      bearing={attempt.kite.bearing_at(tick)}
      height={height_at(tick)}
      class="lantern"
      class.first={i == 0}
      style.animation-delay="{45 * i}ms"
    >
      <i></i>
    </Aloft>
  }
  <Aloft bearing={attempt.kite.end} height={height_at(drift_ticks)} class="revealed">
    <LitKite flute={attempt.kite.flute}/>
  </Aloft>
}

fn height_at(tick: Int) -> F64 { 20.0 + 0.47 * F64(tick) }

fn points(path: [Bearing]) -> List<Text> {
  List.filled_by(path.size, tick => "{across(path[tick])},{(100.0 - height_at(tick)).to_fixed(2)}")
}

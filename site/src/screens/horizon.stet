// The sky as a control: a beam that's pointed along the horizon by mouse, finger or arrow keys.
import ../art/listener_figure { ListenerFigure }
import ../art/sky_map { across, bearing_under }
import ../bearing { Bearing, describe }
import ../game

pub view Horizon(children: view()) {
  // The sky also hears the end of a press that began elsewhere, which isn't an answer.
  var is_pressed = false

  fn aim(event: PointerEvent) { game.aim_at(bearing_under(event.x, event.width)) }

  <section
    id="horizon"
    class="sky horizon"
    role="slider"
    tabindex="0"
    aria-label="Where you're pointing"
    aria-valuemin="-90"
    aria-valuemax="90"
    aria-valuenow={game.aim}
    aria-valuetext={describe(game.aim)}
    aria-readonly={not game.can_aim}
    autofocus={game.can_aim}
    on.pointerdown={
      @is_pressed = true
      aim(event)
    }
    on.pointermove={aim(event)}
    on.pointerup={
      // A finger hides what it's on, so lifting it isn't an answer. It has a button for that.
      if @is_pressed and not event.touch and event.button == 0 { game.point() }
      @is_pressed = false
    }
    on.pointercancel={@is_pressed = false}
    on.keydown.enter.prevent={
      if event.repeat { return }
      if game.can_aim { game.point() } else { game.next_round() }
    }
  >
    <Ruler/>
    if game.can_aim { <div class="beam" style.left="{across(game.aim)}%"></div> }
    <ListenerFigure aim={game.aim}/>
    children()
  </section>
}

pub view Ruler() {
  <div class="ruler" aria-hidden="true">
    for step in -6..=6 {
      <span style.left="{across(15 * step)}%">
        if step % 2 == 0 { "{15 * step.abs()}°" }
      </span>
    }
  </div>
}

// Centers its children on a bearing, at `height` percent of the way up the sky.
pub view Aloft(bearing: Bearing, height: F64, children: view(), ...div) {
  <div class="aloft" style.left="{across(bearing)}%" style.bottom="{height}%" ...>children()</div>
}

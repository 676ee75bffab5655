// Moves a drifting kite on as time passes.
part of game

// The drift goes by frames and not by a timer, so it waits while the tab is hidden.
task drift {
  run while @scene.is_drifting()
    and not @is_held_up
    and not presses.settle.running
    and not leave.running

  tick = F64(tick_milliseconds)
  var last_frame = await Window.next_frame(), owed = 0.0
  loop {
    now = await Window.next_frame()

    // A long gap between frames counts as a short one, so that the kite never leaps.
    owed += min(now - last_frame, 4.0 * tick)
    last_frame = now
    while owed >= tick {
      owed -= tick
      @session.follow()
    }
  }
}

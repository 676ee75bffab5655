// What the player is doing, and what they should hear.
import random { Rng }
import storage
import widgets/dialog
import ./bearing { Bearing, turned }
import ./crosswind { Crosswind }
import ./flight { Flight }
import ./headphones { Check, Heard, Pass }
import ./kite { tick_milliseconds }
import ./logbook { Logbook }
import ./practice { Practice }
import ./scene { Scene }
import ./speaker { Speaker }
import ./synth { Mix, Volume }

pub var scene = Scene.welcome
pub var aim: Bearing = 0
pub var volume: Volume = 50
pub var has_no_sound = false

// This is never saved, since the headphones may be on differently next time.
var pass: Pass? = none
var is_visible = true

live saved = storage.slot("logbook", Logbook())
pub live logbook = @saved.value

pub live can_aim = @scene.can_aim()

// There's no wind during the check, where one ear has to be silent.
live mix = if @is_visible {
  Mix { hum: @scene.hum(@aim), has_wind: @pass is not none, volume: @volume }
} else {
  Mix {}
}

task play_mix {
  restart on @mix

  Speaker.play(@mix)
}

// A tab that's out of sight shouldn't go on humming.
task watch_visibility {
  loop {
    @is_visible = Window.is_visible()
    await Window.wait_for(["visibilitychange"])
  }
}

// Answers are ignored for a moment after each step, so that a double click can't answer a hum that
// hasn't been heard yet.
pub action settle() {
  restart if running

  await sleep(500ms)
}

fn enter(next: Scene) {
  @scene = next
  @aim = 0
  settle()
}

fn fresh_rng() -> Rng { random.new(Random.below(Int.max_value())) }

pub action begin() {
  skip if running

  @has_no_sound = await Speaker.start() is not :started
  if not @has_no_sound { enter(:volume) }
}

pub fn set_volume(percent: Volume) { @volume = percent }

pub fn start_check() {
  if settle.running { return }
  var rng = fresh_rng()
  @pass = none
  enter(:check(Check(edit rng)))
}

pub fn answer_check(heard: Heard) {
  if settle.running { return }
  if edit @scene is :check(check) {
    check.answer(heard)
    @pass = check.pass()
    if @pass is none { settle() } else { enter(:menu) }
  }
}

pub fn aim_at(bearing: Bearing) {
  if @can_aim { @aim = bearing }
}

pub fn turn(degrees: i8) { aim_at(turned(@aim, degrees)) }

pub fn practice(chosen: Practice) { @scene = :practice(chosen) }

pub fn start_flight() {
  if settle.running { return }
  var rng = fresh_rng()
  if @pass is some(pass) { enter(:flight(Flight(pass, edit rng))) }
}

pub fn start_crosswind() {
  if settle.running { return }
  var rng = fresh_rng()
  if @pass is some(pass) { enter(:crosswind(Crosswind(pass, edit rng))) }
}

// Answers with the direction that the beam is pointing in.
pub fn point() {
  if settle.running or not @can_aim or @scene.is_drifting() { return }
  match edit @scene {
    :flight(flight) => flight.point(@aim)
    :crosswind(crosswind) => crosswind.point(@aim)
    else => return
  }

  settle()
}

pub fn next_round() {
  if settle.running or @can_aim { return }
  match edit @scene {
    :flight(flight) => flight.next()
    :crosswind(crosswind) => crosswind.next()
    else => return
  }

  @aim = 0
  settle()
  save_if_finished()
}

fn save_if_finished() {
  match copy @scene {
    :flight(flight) if flight.stage() == :finished => @saved.change(it => it.add_flight(flight))
    :crosswind(crosswind) if crosswind.is_finished() =>
      @saved.change(it => it.add_crosswind(crosswind))
    else => {}
  }
}

pub fn show_saved_chart() { enter(:saved_chart) }

// The drift goes by frames and not by a timer, so it waits while the tab is hidden.
task drift {
  run while @scene.is_drifting() and not settle.running and not leave.running

  tick = F64(tick_milliseconds)
  var last_frame = await Window.next_frame(), owed = 0.0
  loop {
    now = await Window.next_frame()

    // A long gap between frames counts as a short one, so that the kite never leaps.
    owed += min(now - last_frame, 4.0 * tick)
    last_frame = now
    while owed >= tick {
      owed -= tick
      if edit @scene is :flight(flight) { flight.follow(@aim) }
    }
  }
}

pub action leave() {
  skip if running

  if @scene.is_midway() {
    detail = "A set only counts once it's finished."
    is_sure =
      await dialog.confirm("Leave this set?", detail: detail, accept: "Leave", decline: "Stay")
    if not is_sure { return }
  }

  enter(:menu)
}

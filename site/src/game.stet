// Keeps the session, and takes the steps of play. Each part connects it to one more thing.
import random { Rng }
import router
import storage
import widgets/dialog
import ./bearing { Bearing, turned }
import ./headphones { Heard }
import ./kite { tick_milliseconds }
import ./practice { Practice }
import ./presses
import ./saving
import ./session { Session }
import ./speaker { Speaker }
import ./synth { Mix, Volume }
import ./who

part game/sound, game/logbook, game/clock, game/leaving

var session = Session()
pub live scene = @session.scene
pub live aim = @session.aim
pub live can_aim = @scene.can_aim()
pub live volume = @session.volume
pub live has_pass = @session.has_pass()
pub live is_held_up = @session.is_held_up()
pub live logbook = saving.roster.logbook_of(@session.listener)
pub live listener_name = saving.roster.name_of(@session.listener)

pub fn set_volume(percent: Volume) { @session.set_volume(percent) }

pub fn practice(chosen: Practice) { @session.practice(chosen) }

pub fn start_check() { start_shuffled(Session.start_check) }

pub fn start_flight() { start_shuffled(Session.start_flight) }

pub fn start_crosswind() { start_shuffled(Session.start_crosswind) }

fn start_shuffled(start: pure fn(edit Session, edit Rng)) {
  if presses.settle.running { return }
  var rng = fresh_rng()
  start(edit @session, edit rng)
  presses.settle()
}

fn fresh_rng() -> Rng { random.new(Random.below(Int.max_value())) }

pub fn answer_check(heard: Heard) {
  // Once the page has settled, one press is one answer, and it's the one that was given.
  claim Session.answer_check.calls.size == if old presses.settle.running { 0 } else { 1 }
  claim before Session.answer_check(_, given, _) { given == heard }

  if presses.settle.running { return }
  var rng = fresh_rng()
  if @session.answer_check(heard, edit rng) { presses.settle() }
}

pub fn aim_at(bearing: Bearing) { @session.aim_at(bearing) }

pub fn turn(degrees: i8) { aim_at(turned(@aim, degrees)) }

pub fn point() {
  claim Session.point.calls.size == if old presses.settle.running { 0 } else { 1 }

  if not presses.settle.running and @session.point() { presses.settle() }
}

pub fn next_round() {
  if not presses.settle.running and @session.next_round() { presses.settle() }
}

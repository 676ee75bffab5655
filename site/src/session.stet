// One visit to the page: the listener, the scene, the beam, the volume and the pass, and every step
// that changes them.
import random { Rng }
import ./bearing { Bearing }
import ./crosswind { Crosswind }
import ./flight { Flight }
import ./headphones { Check, Heard, Pass }
import ./listener { ListenerId, first_listener }
import ./practice { Practice }
import ./scene { Scene }
import ./synth { Mix, Volume }

// This is never saved, since the headphones may be on differently next time.
pub type Session {
  pub readonly listener: ListenerId = first_listener,
  pub readonly scene: Scene = :welcome,
  pub readonly aim: Bearing = 0,
  pub readonly volume: Volume = 50,
  pass: Pass? = none,
  wants_crosswind: Bool = false,
}
  // A logbook can be read with a pass or without. The menu and all else that's beyond it need one,
  // and there's none during a check.
  claim @scene is :logbook | :saved_chart(_)
    or (@pass is none) == (@scene is :welcome | :headphones | :volume | :check(_))
  // A crosswind that's asked for without a pass waits through the check, and any retries.
  claim if @wants_crosswind { @scene is :headphones | :volume | :check(_) }
  claim every pub method except [start_crosswind, answer_check, change_listener] {
    @wants_crosswind == old @wants_crosswind
  }
  // Only an answer in a check can give the pass, and only a new check or a change of listener takes
  // it away.
  claim every pub method except [answer_check, start_check, change_listener] { @pass == old @pass }
  // Nobody plays on another listener's check, and who's playing is only settled at the welcome.
  claim if @pass is some(pass) { pass.listener() == @listener }
  claim is_played_by(@scene, @listener)
  claim every pub method except [begin, open_logbook] { @listener == old @listener }
  claim every pub method { old @scene == :welcome or @listener == old @listener }
  // Every other step leaves a check or a set as it is, or starts on something that has no answers.
  claim every pub method except [answer_check, point, follow, next_round] {
    @scene == old @scene or is_unanswered(@scene)
  }
  // While the volume is 0, no step takes an answer, marks a drift or gives the pass.
  claim every pub method {
    if old @volume == 0 {
      (is_unanswered(@scene) or have_same_answers(@scene, old @scene))
        and (@pass is none or @pass == old @pass)
    }
  }
  claim every pub method except [set_volume] { @volume == old @volume }

spec fn is_played_by(scene: Scene, listener: ListenerId) -> Bool {
  match scene {
    :check(check) => check.listener == listener
    :flight(flight) => flight.listener() == listener
    :crosswind(crosswind) => crosswind.listener() == listener
    else => true
  }
}

spec fn is_unanswered(scene: Scene) -> Bool {
  match scene {
    :check(check) => check.answers.is_empty()
    :flight(flight) => flight.attempts.is_empty()
    :crosswind(crosswind) => crosswind.answers.is_empty()
    else => true
  }
}

spec fn have_same_answers(one: Scene, other: Scene) -> Bool {
  match one {
    :check(check) => other is :check(same) and same.answers == check.answers
    :flight(flight) => other is :flight(same) and same.attempts == flight.attempts
    :crosswind(crosswind) => other is :crosswind(same) and same.answers == crosswind.answers
    else => false
  }
}

pub fn Session.new() -> Session {
  claim result.scene == :welcome

  Session {}
}

// This is for other files, which can't see the pass.
pub fn Session.has_pass(self) -> Bool { @pass is not none }

// Nothing else changes, so turning it down and up again carries on with the same hum.
pub fn Session.set_volume(edit self, volume: Volume) {
  claim @volume == volume and @scene == old @scene and @aim == old @aim

  @volume = volume
}

// Whether the player has to turn the sound up to go on.
pub fn Session.is_held_up(self) -> Bool {
  claim result
    == (@volume == 0 and match @scene {
      :check(check) => check.answers.size < 8
      :flight(flight) => flight.stage() is :finding | :following
      :crosswind(crosswind) => crosswind.round < 16 and crosswind.answers.size == crosswind.round
      else => false
    })

  @volume == 0 and @scene.needs_hearing()
}

pub fn Session.mix(self, is_visible: Bool) -> Mix {
  claim if is_visible {
    result.hum == @scene.hum(@aim) and result.volume == @volume
  } else {
    result.volume == 0
  }

  // There's no wind during the check, where one ear has to be silent.
  claim if @scene is :check(_) { not result.has_wind }

  // Nothing sounds for someone who's only looking.
  claim if @scene is :welcome | :headphones | :logbook | :saved_chart(_) and @pass is none {
    result.hum is none and not result.has_wind
  }

  if not is_visible { return Mix {} }
  Mix { hum: @scene.hum(@aim), has_wind: @pass is not none, volume: @volume }
}

// The headphones are on. Someone who came by way of their logbook stays the listener, whoever the
// welcome screen would choose by now.
pub fn Session.begin(edit self, chosen: ListenerId) {
  claim match old @scene {
    :welcome => @scene == :volume and @listener == chosen
    :headphones => @scene == :volume and @listener == old @listener
    else => identical(self, old self)
  }

  match @scene {
    :welcome => self = Session { listener: chosen, scene: :volume, volume: @volume }
    :headphones => @scene = :volume
    else => {}
  }
}

// This is the other way to leave the welcome screen.
pub fn Session.open_logbook(edit self, listener: ListenerId) {
  claim if old @scene == :welcome {
    @scene == :logbook and @listener == listener
  } else {
    identical(self, old self)
  }

  if @scene == :welcome {
    self = Session { listener, scene: :logbook, volume: @volume }
  }
}

// The pass goes even if the same listener is chosen again.
pub fn Session.change_listener(edit self) {
  claim @scene == :welcome and @pass is none

  self = Session { listener: @listener, volume: @volume }
}

pub fn Session.start_check(edit self, edit rng: Rng) {
  claim @scene is :check(_) and @pass is none

  self = Session { ..self, scene: :check(Check(@listener, edit rng)), aim: 0, pass: none }
}

// This step, `point` and `next_round` return false if the scene wasn't waiting for them. This and
// `point` also do while the sound is off.
pub fn Session.answer_check(edit self, heard: Heard, edit rng: Rng) -> Bool {
  claim result == (@volume > 0 and old @scene is :check(check) and check.answers.size < 8)
  claim if not result { identical(self, old self) }

  // The pass is given exactly when this answer is the eighth right one. Until then it's recorded.
  claim if result and old @scene is :check(was) {
    if was.answers + [heard] == was.ears.map(ear => Heard.ear(ear)) {
      if old @wants_crosswind {
        @scene is :crosswind(crosswind) and crosswind.answers.is_empty() and @aim == 0
      } else {
        @scene == :menu
      }
    } else {
      @scene is :check(now)
        and now.ears == was.ears
        and now.answers == was.answers + [heard]
        and @wants_crosswind == old @wants_crosswind
    }
  }

  :check(check) = @scene else return false
  if check.playing() is none or @is_held_up() { return false }
  var answered = copy check
  answered.answer(heard)
  pass = answered.pass() else {
    @scene = :check(answered)
    return true
  }

  scene: Scene = if @wants_crosswind { :crosswind(Crosswind(pass, edit rng)) } else { :menu }
  self = Session { listener: @listener, scene, volume: @volume, pass }
  true
}

// Without a pass, the listener can only move about a logbook that's already open.
spec fn may_see_logbook(session: Session) -> Bool {
  session.pass is not none or session.scene.is_in_logbook()
}

pub fn Session.show_logbook(edit self) {
  claim @scene == if may_see_logbook(old self) { :logbook } else { old @scene }

  @move_in_logbook(:logbook)
}

pub fn Session.show_saved_chart(edit self, serial: Size) {
  claim @scene == if may_see_logbook(old self) { :saved_chart(serial) } else { old @scene }

  @move_in_logbook(:saved_chart(serial))
}

fn Session.move_in_logbook(edit self, take next: Scene) {
  proved require next.is_in_logbook()

  if @pass is not none or @scene.is_in_logbook() { @enter(next) }
}

// Each of the next three steps does nothing without a pass.
pub fn Session.go_to_menu(edit self) {
  claim @scene == if @pass is none { old @scene } else { :menu }

  if @pass is not none { @enter(:menu) }
}

// The beam stays where it is, so that one mode can be compared with another.
pub fn Session.practice(edit self, chosen: Practice) {
  claim @scene == if @pass is none { old @scene } else { :practice(chosen) }

  if @pass is not none { @scene = :practice(chosen) }
}

pub fn Session.start_flight(edit self, edit rng: Rng) {
  claim if @pass is none {
    identical(self, old self)
  } else {
    @scene is :flight(flight) and flight.attempts.is_empty() and @aim == 0
  }

  if @pass is some(pass) { @enter(:flight(Flight(pass, edit rng))) }
}

// From a logbook that was opened without a pass, the headphones and their check come first.
pub fn Session.start_crosswind(edit self, edit rng: Rng) {
  claim if @pass is not none {
    @scene is :crosswind(crosswind) and crosswind.answers.is_empty() and @aim == 0
  } else if old @scene.is_in_logbook() {
    @scene == :headphones and @wants_crosswind
  } else {
    identical(self, old self)
  }

  if @pass is some(pass) {
    @enter(:crosswind(Crosswind(pass, edit rng)))
  } else if @scene.is_in_logbook() {
    self = Session { ..self, scene: :headphones, wants_crosswind: true }
  }
}

fn Session.enter(edit self, take next: Scene) {
  proved require @pass is not none or (@scene.is_in_logbook() and next.is_in_logbook())
  proved require next is not (:welcome | :headphones | :volume | :check(_))
  proved require is_played_by(next, @listener)

  @scene = next
  @aim = 0
}

pub fn Session.aim_at(edit self, bearing: Bearing) {
  claim @scene == old @scene
  claim @aim == if @scene.can_aim() { bearing } else { old @aim }

  if @scene.can_aim() { @aim = bearing }
}

// Answers with the direction that the beam is pointing in.
pub fn Session.point(edit self) -> Bool {
  claim never panics
  claim @aim == old @aim
  claim result == match old @scene {
    :flight(was) => @volume > 0 and was.stage() == :finding
    :crosswind(was) => @volume > 0 and not was.is_finished() and was.revealed() is none
    else => false
  }

  claim if not result { identical(self, old self) }
  claim if result and old @scene is :flight(was) { @scene == :flight(after_pointing(was, @aim)) }
  claim if result and old @scene is :crosswind(was) {
    @scene is :crosswind(now)
      and now.round == was.round
      and now.revealed() is some(answer)
      and now.answers == was.answers + [answer]
      and answer.pointed == @aim
      and was.hum() is some(heard)
      and heard.flute == answer.flute
      and heard.place == :sky(answer.clues)
  }

  if not @scene.can_aim() or @scene.is_drifting() or @is_held_up() { return false }
  match edit @scene {
    :flight(flight) => flight.point(@aim)
    :crosswind(crosswind) => crosswind.point(@aim)
    else => return false
  }

  true
}

// A claim can't make a call that edits, so this and `after_following` make it on a copy.
fn after_pointing(flight: Flight, aim: Bearing) -> Flight {
  var after = copy flight
  after.point(aim)
  after
}

// One tick of a drift, at which the beam's direction is noted.
pub fn Session.follow(edit self) {
  claim @aim == old @aim
  claim if @volume > 0 and old @scene is :flight(was) {
    @scene == :flight(after_following(was, @aim))
  } else {
    identical(self, old self)
  }

  if @is_held_up() { return }
  if edit @scene is :flight(flight) { flight.follow(@aim) }
}

fn after_following(flight: Flight, aim: Bearing) -> Flight {
  var after = copy flight
  after.follow(aim)
  after
}

// The beam goes back to the middle, so that it favors neither side.
pub fn Session.next_round(edit self) -> Bool {
  claim never panics
  claim result == match old @scene {
    :flight(was) => was.stage() == :revealed
    :crosswind(was) => was.revealed() is not none
    else => false
  }

  claim if result { @aim == 0 } else { identical(self, old self) }
  claim if result and old @scene is :flight(was) {
    @scene is :flight(now) and now.round == was.round + 1 and now.attempts == was.attempts
  }

  claim if result and old @scene is :crosswind(was) {
    @scene is :crosswind(now) and now.round == was.round + 1 and now.answers == was.answers
  }

  match edit @scene {
    :flight(flight) if flight.stage() == :revealed => flight.next()
    :crosswind(crosswind) if crosswind.revealed() is not none => crosswind.next()
    else => return false
  }

  @aim = 0
  true
}

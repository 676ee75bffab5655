// The screens, each with what it has to remember, and what each one sounds like.
import ./bearing { Bearing }
import ./clues { Clues }
import ./crosswind { Crosswind }
import ./flight { Flight }
import ./headphones { Check }
import ./practice { Practice }
import ./synth { Hum }

pub type Scene =
  | welcome
  | headphones
  | volume
  | check(Check)
  | menu
  | practice(Practice)
  | flight(Flight)
  | crosswind(Crosswind)
  | logbook
  | saved_chart(serial: Size)

pub fn Scene.hum(self, aim: Bearing) -> Hum? {
  // A trial is played as its set asks, wherever the beam is, so aiming gives nothing away.
  claim if self is :check(check) { result == check.hum() }
  claim if self is :flight(flight) { result == flight.hum() }
  claim if self is :crosswind(crosswind) { result == crosswind.hum() }
  claim if self is :practice(practice) { result == practice.hum(aim) }
  claim if self is :welcome | :headphones | :menu | :logbook | :saved_chart(_) { result is none }

  // Clues conflict only where there's no score.
  claim if result is some(hum) and hum.place is :sky(clues) and clues.timing != clues.loudness {
    self is :crosswind(_) | :practice(_)
  }

  match self {
    :welcome | :headphones | :menu | :logbook | :saved_chart(_) => none
    :volume => Hum { flute: :low, note: :a, place: :sky(Clues.at(0)) }
    :check(check) => check.hum()
    :practice(practice) => practice.hum(aim)
    :flight(flight) => flight.hum()
    :crosswind(crosswind) => crosswind.hum()
  }
}

pub fn Scene.can_aim(self) -> Bool {
  claim result == match self {
    :practice(_) => true
    :flight(flight) => flight.stage() is not (:revealed | :finished)
    :crosswind(crosswind) => crosswind.round < 16 and crosswind.answers.size == crosswind.round
    else => false
  }

  // There's always a hum to point at, though the player may have turned the volume right down.
  claim if result { @hum(0) is not none }

  match self {
    :practice(_) => true
    :flight(flight) => flight.stage() is :finding | :following
    :crosswind(crosswind) => not crosswind.is_finished() and crosswind.revealed() is none
    else => false
  }
}

// Whether it can't go on until the player has listened to something.
pub fn Scene.needs_hearing(self) -> Bool {
  match self {
    :check(check) => check.playing() is not none
    :flight(_) | :crosswind(_) => @can_aim()
    else => false
  }
}

pub fn Scene.is_in_logbook(self) -> Bool { self is :logbook | :saved_chart(_) }

pub fn Scene.is_drifting(self) -> Bool { self is :flight(flight) and flight.stage() == :following }

// Whether it's a set that has all of its answers, and so belongs in the logbook.
pub fn Scene.is_complete(self) -> Bool {
  claim result == match self {
    :flight(flight) => flight.attempts.size == 8 and flight.attempts[7].is_complete()
    :crosswind(crosswind) => crosswind.answers.size == 16
    else => false
  }

  match self {
    :flight(flight) => flight.is_complete()
    :crosswind(crosswind) => crosswind.is_complete()
    else => false
  }
}

// Whether leaving now would throw answers away.
pub fn Scene.is_midway(self) -> Bool {
  // A set that has any answers is either ready to be saved, or worth asking about.
  claim (result or @is_complete()) == match self {
    :flight(flight) => flight.attempts.size > 0
    :crosswind(crosswind) => crosswind.answers.size > 0
    else => false
  }

  claim not (result and @is_complete())

  match self {
    :flight(flight) => not flight.attempts.is_empty() and not flight.is_complete()
    :crosswind(crosswind) => not crosswind.answers.is_empty() and not crosswind.is_complete()
    else => false
  }
}

// The check that each ear hears its own side: three hums in each ear, and two in both.
import random { Rng }
import ./bearing { Side }
import ./head { Place }
import ./listener { ListenerId }
import ./synth { Hum }

pub const hum_count = 8

pub type Ear = left | right | both
pub type Heard = ear(Ear) | nothing
pub type Verdict = unfinished | passed | reversed | unclear

pub type Check {
  pub readonly listener: ListenerId,
  pub readonly ears: List<Ear>,
  pub readonly answers: List<Heard> = [],
}
  claim @ears.size == 8 and @answers.size <= 8
  claim @ears.count(ear => ear == :left) == 3 and @ears.count(ear => ear == :right) == 3
  claim @ears.count(ear => ear == :both) == 2
  claim every method { @listener == old @listener }

pub fn Check.new(listener: ListenerId, edit rng: Rng) -> Check {
  claim result.answers.is_empty() and result.listener == listener

  var ears: List<Ear> = [:left, :left, :left, :right, :right, :right, :both, :both]
  rng.shuffle(edit ears)
  Check { listener, ears }
}

// The ear that's being asked about, or none once every hum has been answered.
pub fn Check.playing(self) -> Ear? { @ears.get(@answers.size) }

pub fn Check.hum(self) -> Hum? {
  claim (result is none) == (@answers.size == 8)

  // It's in the ear that the next answer is marked against, and is a new hum after each answer.
  claim if result is some(hum) {
    asked = @ears[@answers.size]
    (hum.place == :one_ear(:left)) == (asked == :left)
      and (hum.place == :one_ear(:right)) == (asked == :right)
      and (hum.place == :both_ears) == (asked == :both)
      and hum.round == @answers.size
  }

  Hum { round: @answers.size, flute: :low, note: :c, place: place_of(try @playing()) }
}

table place_of(ear: Ear) -> Place {
  :left  => :one_ear(:left)
  :right => :one_ear(:right)
  :both  => :both_ears
}

pub fn Check.answer(edit self, heard: Heard) {
  claim @ears == old @ears
  claim @answers == if old @answers.size < 8 { old @answers + [heard] } else { old @answers }

  if @answers.size < hum_count { @answers.push(heard) }
}

// Nothing is said before the last hum, or a listener could start over until they guessed right.
pub fn Check.verdict(self) -> Verdict {
  claim (result == :passed)
    == (@answers.size == 8 and every i in 0..8 { @answers[i] == Heard.ear(@ears[i]) })
  claim (result == :reversed)
    == (@answers.size == 8 and every i in 0..8 { is_heard_backward(@ears[i], @answers[i]) })
  claim (result == :unfinished) == (@answers.size < 8)

  if @answers.size < hum_count { return :unfinished }
  if @answers == @ears.map(ear => Heard.ear(ear)) { return :passed }
  if @answers == @ears.map(ear => Heard.ear(opposite(ear))) { return :reversed }
  :unclear
}

spec fn is_heard_backward(played: Ear, heard: Heard) -> Bool {
  (played, heard) is (:left, :ear(:right)) | (:right, :ear(:left)) | (:both, :ear(:both))
}

table opposite(ear: Ear) -> Ear {
  :left  => :right
  :right => :left
  :both  => :both
}

// Whatever keeps a score holds one of these, so nothing can be scored before a check is passed.
pub type Pass { check: Check }
  claim @check.verdict() == :passed

pub fn Check.pass(self) -> Pass? {
  claim (result is not none) == (@verdict() == :passed)
  claim if result is some(pass) { pass.listener() == @listener }

  if @verdict() == :passed { Pass { check: self } } else { none }
}

pub fn Pass.listener(self) -> ListenerId { @check.listener }

// Someone who can't tell their ears apart, and so gives one answer throughout, never passes.
pub proof fn one_answer_never_passes(check: Check, heard: Heard) {
  claim if check.answers.all(answer => answer == heard) { check.verdict() != :passed }
}

// With one earpiece dead, a hum is either heard or not. Someone who goes by that never passes,
// whatever they take each to mean.
pub proof fn one_earpiece_never_passes(check: Check, dead: Side, sound: Heard, silence: Heard) {
  require every i, answer in check.answers {
    answer == if place_of(check.ears[i]) == :one_ear(dead) { silence } else { sound }
  }

  claim check.verdict() is not (:passed | :reversed)
}

// The check that each ear hears its own side: six hums, each played in just one ear.
import random { Rng }
import ./bearing { Side }
import ./synth { Hum }

pub const hum_count = 6

pub type Heard = only(Side) | both_or_neither
pub type Verdict = unfinished | passed | reversed | unclear

pub type Check { pub readonly sides: List<Side>, pub readonly answers: List<Heard> = [] }
  claim @sides.size == 6 and @answers.size <= 6
  claim @sides.count(side => side == :left) == 3 and @sides.count(side => side == :right) == 3

pub fn Check.new(edit rng: Rng) -> Check {
  claim result.answers.is_empty()

  var sides: List<Side> = [:left, :left, :left, :right, :right, :right]
  rng.shuffle(edit sides)
  Check { sides }
}

// The ear that's being asked about, or none once every hum has been answered.
pub fn Check.playing(self) -> Side? { @sides.get(@answers.size) }

pub fn Check.hum(self) -> Hum? {
  claim (result is none) == (@answers.size == 6)

  // It's in the ear that the next answer is marked against, and is a new hum after each answer.
  claim if result is some(hum) {
    hum.place == :one_ear(@sides[@answers.size]) and hum.round == @answers.size
  }

  Hum { round: @answers.size, flute: :low, note: :c, place: :one_ear(try @playing()) }
}

pub fn Check.answer(edit self, heard: Heard) {
  claim @sides == old @sides
  claim @answers == if old @answers.size < 6 { old @answers + [heard] } else { old @answers }

  if @answers.size < hum_count { @answers.push(heard) }
}

// Nothing is said before the last hum, or a listener could start over until they guessed right.
pub fn Check.verdict(self) -> Verdict {
  claim (result == :passed)
    == (@answers.size == 6 and every i in 0..6 { @answers[i] == Heard.only(@sides[i]) })
  claim (result == :reversed)
    == (@answers.size == 6 and every i in 0..6 { @answers[i] is :only(side) and side != @sides[i] })
  claim (result == :unfinished) == (@answers.size < 6)

  if @answers.size < hum_count { return :unfinished }
  if @answers == @sides.map(side => Heard.only(side)) { return :passed }
  if @answers == @sides.map(side => Heard.only(opposite(side))) { return :reversed }
  :unclear
}

fn opposite(side: Side) -> Side {
  if side == :left { :right } else { :left }
}

// Whatever keeps a score holds one of these, so nothing can be scored before a check is passed.
pub type Pass { check: Check }
  claim @check.verdict() == :passed

pub fn Check.pass(self) -> Pass? {
  claim (result is not none) == (@verdict() == :passed)

  if @verdict() == :passed { Pass { check: self } } else { none }
}

// Someone who can't tell their ears apart, and so gives one answer throughout, never passes.
pub proof fn one_answer_never_passes(check: Check, heard: Heard) {
  claim if check.answers.all(answer => answer == heard) { check.verdict() != :passed }
}

// With one earpiece dead, a hum is either heard or not. Someone who goes by that never passes,
// whatever they take each to mean.
pub proof fn one_earpiece_never_passes(check: Check, dead: Side, sound: Heard, silence: Heard) {
  require every i, answer in check.answers {
    answer == if check.sides[i] == dead { silence } else { sound }
  }

  claim check.verdict() is not (:passed | :reversed)
}

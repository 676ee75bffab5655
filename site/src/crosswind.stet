// The unscored set: sixteen kites whose timing and loudness point to opposite sides.
import random { Rng }
import ./bearing { Bearing, Side, side_of }
import ./clues { Clues }
import ./flute { Flute, Note }
import ./headphones { Pass }
import ./kite { any_note }
import ./lean { Answer, Conflict, answers_to, is_whole_set, times_asked }
import ./listener { ListenerId }
import ./synth { Hum }

pub const round_count = 16

data Round { flute: Flute, note: Note, clues: Conflict }

// The two clues are always on opposite sides, so counting one of them counts both.
spec fn timed(rounds: [Round], flute: Flute, side: Side) -> Int {
  rounds.count(round => round.flute == flute and side_of(round.clues.timing) == side)
}

spec fn is_even_handed(rounds: [Round]) -> Bool {
  rounds.size == 16
    and timed(rounds, :low, :left) == 4
    and timed(rounds, :low, :right) == 4
    and timed(rounds, :high, :left) == 4
    and timed(rounds, :high, :right) == 4
}

spec fn times_played(rounds: [Round], flute: Flute, timing: Bearing, loudness: Bearing) -> Int {
  rounds.count(round => {
    round.flute == flute and round.clues.timing == timing and round.clues.loudness == loudness
  })
}

// Each conflict is played as often as its reverse, and as often for one flute as for the other.
spec fn is_fair(rounds: [Round]) -> Bool {
  every timing: Bearing {
    every loudness: Bearing {
      times_played(rounds, :low, timing, loudness) == times_played(rounds, :low, loudness, timing)
        and times_played(rounds, :low, timing, loudness)
          == times_played(rounds, :high, timing, loudness)
    }
  }
}

// `round` counts from 0. Its lanterns are lit from its answer until the next one begins.
pub type Crosswind {
  pass: Pass,
  rounds: List<Round>,
  pub readonly answers: List<Answer> = [],
  pub readonly round: Size = 0,
}
  claim is_even_handed(@rounds)
  claim is_fair(@rounds)
  claim @round <= @answers.size <= @round + 1 and @answers.size <= 16
  // No round is skipped or answered twice, and each answer is filed under what was played.
  claim every i, answer in @answers {
    answer.flute == @rounds[i].flute and answer.clues == @rounds[i].clues
  }
  claim every method { @rounds == old @rounds and @pass == old @pass }

pub fn Crosswind.new(pass: Pass, edit rng: Rng) -> Crosswind {
  claim result.answers.is_empty() and result.listener() == pass.listener()

  var rounds = rounds_for(edit rng, :low) + rounds_for(edit rng, :high)
  prove is_even_handed(rounds)
  prove is_fair(rounds)
  rng.shuffle(edit rounds)
  prove is_even_handed(rounds)
  Crosswind { pass, rounds }
}

// Whether the plan has a conflict with its clues in these two places, either way round.
spec fn is_planned(timing: Bearing, loudness: Bearing) -> Bool {
  (min(timing, loudness), max(timing, loudness)) is (-30, 30) | (-45, 45) | (-30, 60) | (-60, 30)
}

// Both flutes get the same conflicts, so that they can be compared.
fn rounds_for(edit rng: Rng, flute: Flute) -> List<Round> {
  claim result.size == 8 and result.all(round => round.flute == flute)
  claim timed(result, flute, :left) == 4 and timed(result, flute, :right) == 4
  claim every timing: Bearing {
    every loudness: Bearing {
      times_played(result, flute, timing, loudness) == Int(is_planned(timing, loudness))
    }
  }

  both_ways(edit rng, flute, -30, 30)
    + both_ways(edit rng, flute, -45, 45)
    + both_ways(edit rng, flute, -30, 60)
    + both_ways(edit rng, flute, -60, 30)
}

// Each clue takes each of the two places once, so that a liking for either place cancels out.
fn both_ways(edit rng: Rng, flute: Flute, left: Bearing, right: Bearing) -> List<Round> {
  require left < 0 < right
  claim result.size == 2 and result.all(round => round.flute == flute)
  claim timed(result, flute, :left) == 1 and timed(result, flute, :right) == 1
  claim every timing: Bearing {
    every loudness: Bearing {
      times_played(result, flute, timing, loudness)
        == Int(timing == left and loudness == right) + Int(timing == right and loudness == left)
    }
  }

  note = any_note(edit rng)
  [
    Round { flute, note, clues: Clues { timing: left, loudness: right } },
    Round { flute, note, clues: Clues { timing: right, loudness: left } },
  ]
}

// Whoever passed the check that it began with.
pub fn Crosswind.listener(self) -> ListenerId { @pass.listener() }

pub fn Crosswind.is_finished(self) -> Bool {
  claim result == (@round == 16)
  claim if result { @is_complete() }

  @round == round_count
}

// Whether every round has been answered, though the last one's lanterns may still be showing.
pub fn Crosswind.is_complete(self) -> Bool {
  claim result == (@answers.size == 16)
  claim if result { is_whole_set(@answers) } by {
    if result { answers_match(@answers, @rounds) }
  }

  @answers.size == round_count
}

// The answer whose lanterns are lit.
pub fn Crosswind.revealed(self) -> Answer? {
  claim result == if @answers.size > @round { @answers.last() } else { none }

  @answers.get(@round)
}

// Any direction at all is accepted, and kept just as it was given.
pub fn Crosswind.point(edit self, aim: Bearing) {
  claim never panics
  claim if old @answers.size == old @round and old @round < 16 {
    @answers.size == old @answers.size + 1 and @answers[@round].pointed == aim
  } else {
    identical(self, old self)
  }

  // It's filed under the very sound that the listener was hearing.
  claim if @answers.size > old @answers.size {
    old @hum() is some(heard)
      and heard.flute == @answers[@round].flute
      and heard.place == :sky(@answers[@round].clues)
  }

  claim every i, answer in old @answers { @answers[i] == answer }

  if @is_finished() or @answers.size > @round { return }
  round = @rounds[@round]
  @answers.push(Answer { flute: round.flute, clues: round.clues, pointed: aim })
}

// Going on never depends on what the answer was.
pub fn Crosswind.next(edit self) {
  claim @answers == old @answers and @round == @answers.size

  @round = @answers.size
}

pub fn Crosswind.hum(self) -> Hum? {
  claim (result is none) == @is_finished()
  claim if result is some(hum) {
    playing = @rounds[@round]
    hum
      == Hum { round: @round, flute: playing.flute, note: playing.note, place: :sky(playing.clues) }
  }

  round = try @rounds.get(@round)
  Hum { round: @round, flute: round.flute, note: round.note, place: :sky(round.clues) }
}

// Answers that match the rounds one for one have each conflict as often as the rounds do.
proof fn answers_match(answers: [Answer], rounds: [Round]) {
  require answers.size == rounds.size
  require every i, answer in answers {
    answer.flute == rounds[i].flute and answer.clues == rounds[i].clues
  }

  claim every flute: Flute {
    answers_to(answers, flute) == timed(rounds, flute, :left) + timed(rounds, flute, :right)
  }

  claim every flute: Flute {
    every timing: Bearing {
      every loudness: Bearing {
        times_asked(answers, flute, timing, loudness)
          == times_played(rounds, flute, timing, loudness)
      }
    }
  }

  if answers.size > 0 { answers_match(answers[1..], rounds[1..]) }
}

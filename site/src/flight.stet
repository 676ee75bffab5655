// The scored set: eight kites, each to be found, followed and then shown by its lanterns.
import random { Rng }
import ./bearing { Bearing, Side, side_of }
import ./clues { Clues }
import ./flute { Flute }
import ./headphones { Pass }
import ./kite { Kite, drift_ticks, launch }
import ./listener { ListenerId }
import ./score { Attempt, degrees_strayed }
import ./synth { Hum }

pub const kite_count = 8
pub const top_score = kite_count * 2 * score.points_per_skill

pub type Stage = finding | following | revealed | finished

spec fn starting(kites: [Kite], flute: Flute, side: Side) -> Int {
  kites.count(kite => kite.flute == flute and side_of(kite.start) == side)
}

// Each flute starts twice on the left and twice on the right, and those are all of the kites.
spec fn is_even_handed(kites: [Kite]) -> Bool {
  kites.size == 8
    and starting(kites, :low, :left) == 2
    and starting(kites, :low, :right) == 2
    and starting(kites, :high, :left) == 2
    and starting(kites, :high, :right) == 2
}

// `round` counts from 0. The kite that's flying has an attempt once it has been found.
pub type Flight {
  pass: Pass,
  kites: List<Kite>,
  pub readonly attempts: List<Attempt> = [],
  pub readonly round: Size = 0,
}
  claim is_even_handed(@kites)
  claim @round <= @attempts.size <= @round + 1 and @attempts.size <= 8
  // No kite is skipped or tried twice, so the attempts are as even-handed as the kites.
  claim every i, attempt in @attempts { attempt.kite == @kites[i] }
  claim every i in 0..@round { @attempts[i].is_complete() }
  // No step changes the kites, or the attempts on those that have gone by.
  claim every method {
    @kites == old @kites and every i in 0..old @round { @attempts[i] == (old @attempts)[i] }
  }
  claim every method { @pass == old @pass }

pub fn Flight.new(pass: Pass, edit rng: Rng) -> Flight {
  claim result.attempts.is_empty() and result.listener() == pass.listener()

  var kites = launch_four(edit rng, :low) + launch_four(edit rng, :high)
  prove is_even_handed(kites)
  rng.shuffle(edit kites)
  Flight { pass, kites }
}

fn launch_four(edit rng: Rng, flute: Flute) -> List<Kite> {
  claim result.size == 4 and result.all(kite => kite.flute == flute)
  claim starting(result, flute, :left) == 2 and starting(result, flute, :right) == 2

  [
    launch(edit rng, flute, :left, :near),
    launch(edit rng, flute, :left, :far),
    launch(edit rng, flute, :right, :near),
    launch(edit rng, flute, :right, :far),
  ]
}

// Whoever passed the check that it began with.
pub fn Flight.listener(self) -> ListenerId { @pass.listener() }

// The attempt on the kite that's flying.
pub fn Flight.attempt(self) -> Attempt? {
  claim (result is not none) == (@stage() is :following | :revealed)
  claim if result is some(attempt) { attempt == @attempts[@round] }

  @attempts.get(@round)
}

pub fn Flight.stage(self) -> Stage {
  claim (result == :finished) == (@round == 8)
  claim (result == :finding) == (@round < 8 and @attempts.size == @round)
  claim (result == :following) == (@attempts.size > @round and @attempts[@round].trace.size < 140)

  if @round == kite_count { return :finished }
  attempt = @attempts.get(@round) else return :finding
  if attempt.is_complete() { :revealed } else { :following }
}

// Whether every kite has been lit, though the last one's lanterns may still be showing.
pub fn Flight.is_complete(self) -> Bool {
  claim result == (@attempts.size == 8 and @attempts.all(attempt => attempt.is_complete()))

  @attempts.size == kite_count and @stage() != :following
}

// Whether a beam at `aim` is `miss` degrees from where the hum is heard.
spec fn is_off_by(hum: Hum?, aim: Bearing, miss: Int) -> Bool {
  hum is some(heard) and heard.place is :sky(clues) and miss == (aim - clues.timing).abs()
}

// Each of these three steps does nothing unless it's the one that the stage is waiting for.
pub fn Flight.point(edit self, aim: Bearing) {
  claim if old @stage() == :finding {
    @round == old @round and @attempts[@round] == Attempt { kite: @kites[@round], found: aim }
  } else {
    identical(self, old self)
  }

  // Here and in `follow`, the beam is marked against the very sound that the listener was hearing.
  claim if old @stage() == :finding { is_off_by(old @hum(), aim, @attempts[@round].finding_miss()) }

  if @stage() == :finding { @attempts.push(Attempt { kite: @kites[@round], found: aim }) }
}

pub fn Flight.follow(edit self, aim: Bearing) {
  claim if old @stage() == :following {
    @round == old @round
      and @attempts[@round].found == old @attempts[@round].found
      and @attempts[@round].trace == old @attempts[@round].trace + [aim]
  } else {
    identical(self, old self)
  }

  claim if old @stage() == :following {
    miss = degrees_strayed(@attempts[@round]) - degrees_strayed(old @attempts[@round])
    is_off_by(old @hum(), aim, miss)
  }

  if @stage() == :following { @attempts[@round].trace.push(aim) }
}

pub fn Flight.next(edit self) {
  claim if old @stage() == :revealed { @round == old @round + 1 } else { identical(self, old self) }
  claim @attempts == old @attempts

  if @stage() == :revealed { @round += 1 }
}

// The kite that's flying counts only once it's revealed, or the score would give its place away.
pub fn Flight.points(self) -> Int {
  spec lit = if @stage() == :revealed { @round + 1 } else { @round }
  claim result == @attempts[..lit].sum(attempt => attempt.points())
  claim 0 <= result <= 800

  @attempts.sum(attempt => if attempt.is_complete() { attempt.points() } else { 0 })
}

pub fn Flight.hum(self) -> Hum? {
  claim (result is none) == (@stage() == :finished)

  // A scored kite's two clues always agree, so no answer to a conflict is ever marked.
  claim if result is some(hum) { hum.place is :sky(clues) and clues.timing == clues.loudness }

  // It's the kite that's being marked, at the place that the beam will next be marked against.
  claim if result is some(hum) {
    flying = @kites[@round]
    bearing = match @stage() {
      :finding => flying.start
      :following => flying.bearing_at(@attempts[@round].trace.size + 1)
      else => flying.bearing_at(140)
    }

    hum == Hum {
      round: @round,
      flute: flying.flute,
      note: flying.note,
      place: :sky(Clues.at(bearing)),
    }
  }

  kite = try @kites.get(@round)
  tick = if @attempt() is some(attempt) { min(attempt.trace.size + 1, drift_ticks) } else { 0 }
  place = Clues.at(kite.bearing_at(tick))
  Hum { round: @round, flute: kite.flute, note: kite.note, place: :sky(place) }
}

// How many degrees off the listener was, on average.
pub data Misses { finding: Int, following: Int }

// Whether `average` is `total / count`, to the nearest whole number.
spec fn is_average(average: Int, total: Int, count: Int) -> Bool {
  2 * (count * average - total).abs() <= count
}

pub fn Flight.misses(self, flute: Flute) -> Misses? {
  spec lit = @attempts.filter(attempt => attempt.is_complete() and attempt.kite.flute == flute)
  claim match result {
    none => lit.is_empty()
    some(misses) => not lit.is_empty()
      and is_average(misses.finding, lit.sum(attempt => attempt.finding_miss()), lit.size)
      and is_average(misses.following, lit.sum(attempt => attempt.following_miss()), lit.size)
  }

  done = @attempts.filter(attempt => attempt.is_complete() and attempt.kite.flute == flute)
  if done.is_empty() { return none }
  Misses {
    finding: (done.sum(attempt => attempt.finding_miss()) + done.size / 2) / done.size,
    following: (done.sum(attempt => attempt.following_miss()) + done.size / 2) / done.size,
  }
}

// Values that several files' tests start from.
import json
import random
import ./clues { Clues }
import ./flute { Flute }
import ./headphones { Check, Pass }
import ./lean { Answer }
import ./listener { ListenerId, first_listener }

pub fn a_pass(listener: ListenerId = first_listener) -> Pass {
  var rng = random.new(1)
  var check = Check(listener, edit rng)
  while check.playing() is some(ear) { check.answer(:ear(ear)) }
  check.pass() else panic("every ear was named")
}

// A whole crosswind's answers, by a listener who points where the closure says.
pub fn answered(listener: fn(Flute, Clues) -> Int) -> List<Answer> {
  var answers = List<Answer>()
  for (left, right) in [(-30, 30), (-45, 45), (-30, 60), (-60, 30)] {
    for (timing, loudness) in [(left, right), (right, left)] {
      clues = Clues { timing, loudness }
      for flute in Flute.all {
        answers.push(Answer { flute, clues, pointed: listener(flute, clues) })
      }
    }
  }

  answers
}

// In each of these, high flutes are answered at loudness. Low ones are answered at timing in T, at
// loudness in L, and straight ahead in Z. A is T, apart from the pair whose clues are both 30° out,
// which is answered at loudness.
pub type Sample = t | l | z | a

pub fn Sample.pointed(self, flute: Flute, clues: Clues) -> Int {
  if flute == :high { return clues.loudness }
  match self {
    :a if clues.timing.abs() == 30 and clues.loudness.abs() == 30 => clues.loudness
    :t | :a => clues.timing
    :l => clues.loudness
    :z => 0
  }
}

pub fn Sample.answers(self) -> List<Answer> { answered((flute, clues) => @pointed(flute, clues)) }

pub fn saved_answer(flute: Str, timing: Int, loudness: Int, pointed: Int) -> Text {
  json.fill(
    `{"flute":?,"clues":{"timing":?,"loudness":?},"pointed":?}`,
    flute,
    timing,
    loudness,
    pointed,
  )
}

fn saved_answers(answers: [Answer]) -> List<Text> {
  answers.map(it => saved_answer(it.flute.name, it.clues.timing, it.clues.loudness, it.pointed))
}

// Set T, as the first release saved it.
pub fn a_saved_chart() -> List<Text> { saved_answers(Sample.t.answers()) }

pub fn saved_logbook(best_points: Int, chart: [Text]) -> Text {
  "\{\"best_points\":{best_points},\"chart\":[{chart.join(",")}]}"
}

// Set A, which begins with a low flute whose timing is 30° left and whose loudness is 30° right.
pub fn earlier_logbook() -> Text { saved_logbook(612, saved_answers(Sample.a.answers())) }

pub fn saved_set(answers: [Answer], finished: Str) -> Text {
  "\{\"answers\":[{saved_answers(answers).join(",")}],\"finished\":\"{finished}\"}"
}

// Listeners with these names, each of whom has these sets.
pub fn saved_roster(names: [Text], samples: [Sample]) -> Text {
  sets = samples.map(sample => saved_set(sample.answers(), "2026-12-30T22:33:20Z"))
  saved_listeners(names.map(name => (name, sets)))
}

// Ana has three saved sets, and Bo has one.
pub fn saved_ana_and_bo() -> Text {
  set = saved_set(Sample.t.answers(), "2027-01-04T20:15:07Z")
  saved_listeners([("Ana", [set, set, set]), ("Bo", [set])])
}

// Each listener's name and saved sets. The first has the first listener's id.
pub fn saved_listeners(records: [(Text, List<Text>)]) -> Text {
  listeners = List.filled_by(records.size, i => {
    (name, sets) = records[i]
    id = if i == 0 { Text(first_listener) } else { "listener-{i}" }
    logbook = "\{\"stet_version\":2,\"sets\":[{sets.join(",")}]}"
    "{json.quote(id)}:\{\"name\":{json.quote(name)},\"logbook\":{logbook}}"
  })

  "\{\"listeners\":\{{listeners.join(",")}}}"
}

// Values that several files' tests start from.
import json
import random
import ./headphones { Check, Pass }

pub fn a_pass() -> Pass {
  var rng = random.new(1)
  var check = Check(edit rng)
  while check.playing() is some(ear) { check.answer(:ear(ear)) }
  check.pass() else panic("every ear was named")
}

// A whole crosswind as the first release saved it, by a listener who pointed at timing for low
// flutes and at loudness for high ones.
pub fn a_saved_chart() -> List<Text> {
  var answers = List<Text>()
  for (left, right) in [(-30, 30), (-45, 45), (-30, 60), (-60, 30)] {
    for (timing, loudness) in [(left, right), (right, left)] {
      answers.push(saved_answer("low", timing, loudness, timing))
      answers.push(saved_answer("high", timing, loudness, loudness))
    }
  }

  answers
}

pub fn saved_answer(flute: Str, timing: Int, loudness: Int, pointed: Int) -> Text {
  json.fill(
    `{"flute":?,"clues":{"timing":?,"loudness":?},"pointed":?}`,
    flute,
    timing,
    loudness,
    pointed,
  )
}

pub fn saved_logbook(best_points: Int, chart: [Text]) -> Text {
  "\{\"best_points\":{best_points},\"chart\":[{chart.join(",")}]}"
}

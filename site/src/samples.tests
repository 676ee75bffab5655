// Values that several files' tests start from.
import random
import ./headphones { Check, Pass }

pub fn a_pass() -> Pass {
  var rng = random.new(1)
  var check = Check(edit rng)
  while check.playing() is some(side) { check.answer(:only(side)) }
  check.pass() else panic("every ear was named")
}

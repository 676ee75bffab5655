fn answered(seed: Int, reply: fn(Int, Side) -> Heard) -> Check {
  var rng = random.new(seed)
  var check = Check(edit rng)
  while check.playing() is some(side) {
    expect check.verdict() == :unfinished and check.pass() is none
    check.answer(reply(check.answers.size, side))
  }

  check
}

table other_ear(side: Side) -> Side {
  :left  => :right
  :right => :left
}

test "naming every ear passes" (seed: Int) {
  expect answered(seed, (_, side) => :only(side)).pass() is not none
}

test "naming the other ear each time means that the headphones are on backward" (seed: Int) {
  check = answered(seed, (_, side) => :only(other_ear(side)))
  expect check.verdict() == :reversed and check.pass() is none
}

test "one slip fails, whichever hum it's on" {
  slip = each(0..6)
  is_unsure = each(true, false)
  check = answered(1, (i, side) => {
    if i != slip {
      :only(side)
    } else if is_unsure {
      :both_or_neither
    } else {
      :only(other_ear(side))
    }
  })

  expect check.verdict() == :unclear and check.pass() is none
}

test "an answer after the last hum changes nothing" {
  var check = answered(1, (_, side) => :only(side))
  check.answer(:both_or_neither)
  expect check.verdict() == :passed
}

test "all twenty orders of three and three come up" {
  var orders = Set<List<Side>>()
  for seed in 0..300 { orders.add(answered(seed, (_, side) => :only(side)).sides) }
  expect orders.size == 20
}

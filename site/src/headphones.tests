fn answered(seed: Int, reply: fn(Int, Ear) -> Heard) -> Check {
  var rng = random.new(seed)
  var check = Check(listener.first_listener, edit rng)
  while check.playing() is some(ear) {
    expect check.verdict() == :unfinished and check.pass() is none
    check.answer(reply(check.answers.size, ear))
  }

  check
}

table other_ear(ear: Ear) -> Ear {
  :left  => :right
  :right => :left
  :both  => :both
}

test "naming every ear passes" (seed: Int) {
  expect answered(seed, (_, ear) => :ear(ear)).pass() is not none
}

test "naming the other ear each time means that the headphones are on backward" (seed: Int) {
  check = answered(seed, (_, ear) => :ear(other_ear(ear)))
  expect check.verdict() == :reversed and check.pass() is none
}

test "one slip is unclear, whichever hum it's on and whichever way the headphones are" {
  slip = each(0..8)
  wrong = each(Heard.nothing, :ear(:left), :ear(:right), :ear(:both))
  is_backward = each(false, true)
  var has_slipped = false
  check = answered(1, (i, ear) => {
    heard = Heard.ear(if is_backward { other_ear(ear) } else { ear })
    if i != slip { return heard }
    has_slipped = wrong != heard
    wrong
  })

  expect (check.verdict() == :unclear) == has_slipped
  expect (check.pass() is none) == (has_slipped or is_backward)
}

test "an answer after the last hum changes nothing" {
  var check = answered(1, (_, ear) => :ear(ear))
  check.answer(:nothing)
  expect check.verdict() == :passed
}

test "all 560 orders of three, three and two come up" {
  var orders = Set<List<Ear>>()
  for seed in 0..8000 { orders.add(answered(seed, (_, ear) => :ear(ear)).ears) }
  expect orders.size == 560
}

import test_tabs { css, role }
import ../player {
  Ears, at_check, choose, go_to_check, heard, humming_ear, let_page_settle, pass_check, press_key,
  reload,
}
import ../speaker { Speaker }

with test_tabs, Speaker = Ears {}

const passed = "Your headphones passed: left is left, and right is right."

table key_for(ear: Str) -> Str {
  "Left"  => "left"
  "Right" => "right"
  else    => "up"
}

table worn_backward(ear: Str) -> Str {
  "Left"  => "Right"
  "Right" => "Left"
  else    => "Both"
}

test "the check plays three hums in each ear and two in both with no wind, and naming them passes" {
  tab = at_check()
  var ears = List<Text>()
  for i in 0..8 {
    expect tab.texts(role(:status)) == ["Headphone check: hum {i + 1} of 8"]
    expect tab.count(css(".lit")) == i and not heard().has_wind
    ears.push(humming_ear())
    press_key(tab, key_for(humming_ear()))
  }

  expect ears.sorted().join(" ") == "Both Both Left Left Left Right Right Right"
  expect tab.is_visible(passed)
  expect heard().hum is none and heard().has_wind
}

test "headphones that are on backward are named as such, and pass once they're turned" {
  tab = at_check()
  for _ in 0..8 { choose(tab, worn_backward(humming_ear())) }

  expect tab.texts(role(:alert)) == ["Your headphones are on backward"]
  expect not tab.is_visible(passed) and heard().hum is none
  choose(tab, "Check again")
  pass_check(tab)
  expect tab.is_visible(passed)
}

test "one answer throughout doesn't pass" {
  tab = at_check()
  label = each("Left", "Right", "Both", "I hear nothing")
  for _ in 0..8 { choose(tab, label) }
  expect tab.texts(role(:alert)) == ["Left and right weren't clear"]
}

test "a double click or a held key answers just one hum" {
  tab = at_check()
  let_page_settle()
  tab.double_click("Left")
  let_page_settle()
  tab.key_down("right")
  let_page_settle()
  tab.key_repeat("right")
  expect tab.texts(role(:status)) == ["Headphone check: hum 3 of 8"]
}

test "the arrow keys don't answer while they're setting the volume" {
  tab = at_check()
  let_page_settle()
  tab.press_in("Volume", "left")
  expect tab.texts(role(:status)) == ["Headphone check: hum 1 of 8"]
}

test "a pass doesn't outlast a reload" {
  tab = at_check()
  pass_check(tab)
  reload(tab)
  go_to_check(tab)
  expect tab.is_visible("Which ear is humming?")
}

test "checking again stops the wind, and a check that then fails closes the way to the sets" {
  tab = at_check()
  pass_check(tab)
  expect tab.is_visible("Night flight")
  choose(tab, "Check again")
  expect not heard().has_wind
  for _ in 0..8 { choose(tab, "Left") }
  expect tab.texts(css("button")) == ["Check again"]
}

// An order that came round again could be passed from memory, with no headphones.
test "checking again gives the hums in other orders" {
  tab = at_check()
  var orders = Set<Text>()
  for _ in 0..5 {
    var order = ""
    for _ in 0..8 {
      order.add(humming_ear())
      choose(tab, "Left")
    }

    orders.add(order)
    choose(tab, "Check again")
  }

  expect orders.size >= 3
}

test "with a dead right earpiece, taking silence for the right ear doesn't pass" {
  tab = at_check()
  while heard().hum is some(hum) {
    choose(tab, if hum.place == :one_ear(:right) { "Right" } else { "Left" })
  }

  expect not tab.is_visible(passed)
  expect tab.texts(role(:alert)) == ["Left and right weren't clear"]
}

test "hearing nothing never passes, and the page waits for the last hum to say so" {
  tab = at_check()
  unheard = each("Left", "Right", "Both")
  for _ in 0..8 {
    expect tab.count(role(:alert)) == 0
    choose(tab, if humming_ear() == unheard { "I hear nothing" } else { humming_ear() })
  }

  expect tab.texts(role(:alert)) == ["Left and right weren't clear"]
}

test "no button or key answers a hum while the volume is 0" {
  tab = at_check()
  for _ in 0..7 { choose(tab, humming_ear()) }
  hum = heard().hum
  tab.type("Volume", "0")
  for label in ["Left", "Right", "Both", "I hear nothing"] { choose(tab, label) }
  for key in ["left", "right", "up"] { tab.press(key) }
  expect tab.texts(role(:status)) == ["Headphone check: hum 8 of 8"]
  expect tab.texts(role(:alert)) == ["The sound is off. Turn it up to go on."]
  tab.type("Volume", "1")
  expect heard().hum == hum and tab.count(role(:alert)) == 0
  tab.click(humming_ear())
  expect tab.is_visible(passed) and heard().volume == 1
}

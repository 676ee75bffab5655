import test_tabs { BrowserTab, css }
import ../clues { Clues }
import ../player { Ears, at_menu, choose, drawn_at, heard, heard_clues, horizon, steer }
import ../speaker { Speaker }

with test_tabs, Speaker = Ears {}

fn at_practice() -> BrowserTab {
  tab = at_menu()
  choose(tab, "Practice")
  tab
}

test "the kite, its sound and its readings all go where it's steered" {
  tab = at_practice()
  expect tab.texts(css(".readings p"))
    == ["It reaches both ears at once", "It's equally loud in both"]
  steer(tab, -30)
  expect heard_clues() == Clues.at(-30) and drawn_at(tab, ".steered") == -30
  expect tab.attribute(horizon, "aria-valuetext") == "30° left"
  expect tab.texts(css(".readings p"))
    == ["It reaches your left ear 0.26 ms sooner", "It's 6.0 dB louder in your left ear"]
}

test "each mode moves just the clues that it names" {
  tab = at_practice()
  steer(tab, 30)
  for (label, timing, loudness) in [
    ("Timing only", 30, 0), ("Loudness only", 0, 30), ("Opposed", 30, -30),
  ] {
    tab.click(label)
    expect heard_clues() == Clues { timing, loudness }
    expect drawn_at(tab, ".clue.timing") == timing and drawn_at(tab, ".clue.loudness") == loudness
  }

  tab.click("High flute")
  expect heard().hum?.flute == some(:high)
  expect tab.texts(css(".readings p"))
    == ["It reaches your right ear 0.26 ms sooner", "It's 6.0 dB louder in your left ear"]
}

test "a mouse or a finger points the beam, which stops at the horizon's end" {
  tab = at_practice()
  tab.point_at(horizon, 960.0, 200.0)
  expect heard_clues() == Clues.at(49) and drawn_at(tab, ".beam") == 49
  tab.finger_down(horizon, 320.0, 200.0)
  expect heard_clues() == Clues.at(-49)
  tab.finger_move(horizon, 2.0, 260.0)
  tab.cancel_touch()
  expect heard_clues() == Clues.at(-90)
}

test "going back to the menu stops the flute" {
  tab = at_practice()
  tab.click("Menu")
  expect heard().hum is none and tab.is_visible("Practice")
}

test "the keyboard can point at 45°, where a crosswind puts its clues" {
  tab = at_practice()
  steer(tab, 44)
  tab.press("shift+right")
  expect heard_clues() == Clues.at(45)
}

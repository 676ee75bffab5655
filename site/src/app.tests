import test_tabs { css, open_tab, role, wait }
import ./clues { Clues }
import ./player { Ears, heard }

with test_tabs, Speaker = Ears {}

test "the page is silent until the player says that their headphones are on" {
  tab = open_tab("/")
  expect tab.texts(css("h1")) == ["Find the Kite by Ear"]
  expect heard().hum is none and not heard().has_wind
  tab.click("My headphones are on")
  expect heard().hum?.place == some(:sky(Clues.at(0))) and heard().volume == 50
  expect tab.is_visible("Volume")
}

test "the slider sets the volume, and a hidden tab is silent" {
  tab = open_tab("/")
  tab.click("My headphones are on")
  tab.type("Volume", "80")
  expect heard().volume == 80
  tab.hide()
  expect heard().volume == 0
  tab.show()
  expect heard().volume == 80 and heard().hum is not none
}

test "a browser that can't make sound says so, and can be tried again" {
  tab = open_tab("/")
  Speaker.start.answer_next(each(:unavailable, :timed_out))
  tab.click("My headphones are on")
  wait(10s)
  expect tab.has_text(role(:alert), "won't play the flutes") and not tab.is_visible("Volume")
  tab.click("My headphones are on")
  expect tab.is_visible("Volume")
}

import random
import test_tabs { BrowserTab, css, open_tab, role, wait }
import ./clues { Clues }
import ./player {
  Ears, at_check, at_menu, choose, go_to_check, go_to_menu, heard, heard_clues, horizon,
  let_page_settle, open_page, pass_check, press_key,
}

with test_tabs, Speaker = Ears {}

test "the page is silent until the player says that their headphones are on" {
  tab = open_tab("/")
  expect tab.texts(css("h1")) == ["Find the Kite by Ear"]
  expect heard().hum is none and not heard().has_wind
  tab.click("My headphones are on")
  expect heard().hum?.place == some(:sky(Clues.at(0))) and heard().volume == 50
  expect tab.is_visible("Volume")
}

test "the slider sets the volume, and a hidden tab is silent" {
  tab = open_tab("/")
  tab.click("My headphones are on")
  tab.type("Volume", "80")
  expect heard().volume == 80
  tab.hide()
  expect heard().volume == 0
  tab.show()
  expect heard().volume == 80 and heard().hum is not none
}

test "a sound that doesn't start says why, and can be tried again" {
  tab = open_tab("/")
  answer: Speaker.start = each(:unavailable, :not_loaded, :timed_out)
  why = if answer == :unavailable { "won't play the flutes" } else { "couldn't be loaded" }
  Speaker.start.answer_next(answer)
  tab.click("My headphones are on")
  wait(10s)
  expect tab.has_text(role(:alert), why) and not tab.is_visible("Volume")
  tab.click("My headphones are on")
  expect tab.is_visible("Volume")
}

test "at volume 0, the menu, Practice and going on from lanterns work, with no word of the sound" {
  sound_is_off = "The sound is off. Turn it up to go on."
  tab = at_menu()
  tab.set_frame_rate(5)
  choose(tab, each("Night flight", "Crosswind"))
  press_key(tab, "enter")
  wait(8s)
  tab.type("Volume", "0")
  expect not tab.is_visible(sound_is_off)
  tab.click("Next kite")
  let_page_settle()
  tab.press_in(horizon, "enter")
  expect tab.has_text(css(".progress"), "Kite 2 of") and tab.count(css(".pointed")) == 0
  expect tab.is_visible(sound_is_off)

  tab.click("Menu")
  tab.click("Leave")
  expect not tab.is_visible(sound_is_off)
  choose(tab, "Practice")
  tab.press("right")
  expect heard_clues() == Clues.at(2) and not tab.is_visible(sound_is_off)
}

test "changing the listener silences the page and takes the pass away, but keeps the volume" {
  tab = at_menu()
  tab.type("Volume", "30")
  choose(tab, "Change listener")
  expect heard().hum is none and not heard().has_wind
  go_to_check(tab)
  expect tab.is_visible("Headphone check: hum 1 of 8") and heard().volume == 30
  pass_check(tab)
  expect tab.is_visible("Crosswind")
}

test "an arrow key neither answers nor steers while Ctrl, Alt or Meta is held" {
  tab = at_check()
  key = "{each("ctrl", "alt", "meta")}+right"
  press_key(tab, key)
  expect tab.is_visible("Headphone check: hum 1 of 8")
  pass_check(tab)
  choose(tab, "Practice")
  tab.press(key)
  expect tab.attribute(horizon, "aria-valuenow") == "0"
  tab.press("shift+right")
  expect tab.attribute(horizon, "aria-valuetext") == "1° right"
}

// A set that came round again could be answered from memory.
test "starting a set again gives other kites" {
  tab = at_menu()
  set = each("Night flight", "Crosswind")
  var firsts = Set<Clues>()
  for _ in 0..8 {
    choose(tab, set)
    firsts.add(heard_clues())
    tab.click("Menu")
  }

  expect firsts.size >= 3
}

// The sky mustn't move under a finger, so it has to keep its place from a question to its answer.
test "on a phone, either way up, a round fits the screen and the horizon stays put" {
  (width, height) = each((360, 640), (740, 360))
  tab = open_page(size: (width, height), has_touch: true)
  tab.set_frame_rate(10)
  go_to_menu(tab)
  expect not tab.overflows_horizontally(css("html"))
  choose(tab, each("Night flight", "Crosswind"))
  sky = tab.bounding_box(horizon)
  choose(tab, "It's there")
  expect tab.bounding_box(horizon) == sky
  wait(8s)
  next = tab.bounding_box("Next kite")
  expect tab.bounding_box(horizon) == sky and next.y + next.height <= F64(height)
}

// These are the things that a player can do on any screen, in any order and at any pace.
type Move = left | right | enter | pause | long_pause | menu | practice | flight | crosswind

test "no order of keys and buttons breaks a set, or shows a score in a crosswind" {
  set_time_limit(120s)
  tab = at_menu()
  tab.set_frame_rate(5)
  var rng = random.new(each(0..10))
  for _ in 0..120 {
    move = Move.all[rng.below(Move.all.size)]
    match move {
      :left | :right | :enter => tab.press(move.name)
      :pause => let_page_settle()
      :long_pause => wait(8s)
      :menu => click_if_there(tab, if tab.is_visible("Leave") { "Leave" } else { "Menu" })
      :practice => click_if_there(tab, "Practice")
      :flight => click_if_there(tab, "Night flight")
      :crosswind => click_if_there(tab, "Crosswind")
    }

    if heard().hum?.place is some(:sky(clues)) and clues.timing != clues.loudness {
      expect not tab.screen().contains("point ") and not tab.screen().contains("points")
    }

    // These tags would play outside the synth and its ceiling, and package.stet can't rule them
    // out.
    expect tab.count(css("audio, video")) == 0
    expect tab.is_visible(horizon) == (heard().hum is not none and tab.count(css(".lanterns")) == 0)
  }
}

fn click_if_there(tab: BrowserTab, label: Str) {
  if tab.count(role(:button, label)) == 1 { tab.click(label) }
}

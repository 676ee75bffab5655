import test_tabs { BrowserTab, css, role, wait }
import ../bearing { Bearing, describe }
import ../player {
  Ears, at_menu, choose, drawn_at, go_to_menu, heard, heard_clues, horizon, let_page_settle,
  open_page, press_key, steer,
}
import ../speaker { Speaker }

with test_tabs, Speaker = Ears {}

fn at_crosswind() -> BrowserTab {
  tab = at_menu()
  choose(tab, "Crosswind")
  let_page_settle()
  tab
}

// Answers one round, and reads back every word that the page then shows about it.
fn answer_round(tab: BrowserTab, round: Int, aim: Bearing) {
  clues = heard_clues()
  flute = (heard().hum else panic("a kite is humming")).flute
  expect tab.count(css(".clue")) == 0
  steer(tab, aim)
  tab.press("enter")
  expect tab.texts(css(".ground p, .ground h2, .ground button")) == [
    "Kite {round} of 16 · {flute.label} · No score",
    "You heard it {describe(aim)}",
    "Timing put it {describe(clues.timing)}, and loudness put it {describe(clues.loudness)}. "
      + "Any answer is a true one.",
    if round < 16 { "Next kite" } else { "See my chart" },
  ]
  expect drawn_at(tab, ".clue.timing") == clues.timing and drawn_at(tab, ".pointed") == aim
  expect drawn_at(tab, ".clue.loudness") == clues.loudness and heard_clues() == clues
}

test "wherever the player points, the page shows both clues and passes no judgment" {
  answer_round(at_crosswind(), 1, each(-90, -30, 0, 30, 60))
}

test "no later round passes judgment either, whichever clue the player follows" {
  set_time_limit(120s)
  tab = at_crosswind()
  for round in 1..=16 {
    clues = heard_clues()
    clue = if round % 2 == 0 { clues.timing } else { clues.loudness }
    answer_round(tab, round, clue)
    press_key(tab, "enter")
    let_page_settle()
  }
}

test "a double press neither skips the lanterns nor changes the answer" {
  tab = at_crosswind()
  steer(tab, 10)
  tab.press("enter")
  tab.press("enter")
  tab.press("left")
  expect tab.texts(css("h2")) == ["You heard it 10° right"]
  press_key(tab, "enter")
  tab.press("enter")
  expect tab.texts(css("h2")) == ["Where does it seem to be?"]
}

test "leaving after an answer asks first" {
  tab = at_crosswind()
  tab.press("enter")
  tab.click("Menu")
  expect tab.has_text(css("dialog"), "Leave this set?")
  tab.click("Stay")
  expect tab.texts(css("h2")) == ["You heard it straight ahead"]
}

test "after staying, the keys go back to the kite" {
  tab = at_crosswind()
  tab.press("enter")
  is_lit = each(true, false)
  if not is_lit { choose(tab, "Next kite") }
  tab.press_in("Menu", "enter")
  wait(1s)
  match each("click", "enter", "escape") {
    "click" => tab.click("Stay")
    key => tab.press_in("Stay", key)
  }

  let_page_settle()
  expect tab.is_focused(horizon)
  tab.press("enter")
  expect tab.texts(css("h2"))
    == [if is_lit { "Where does it seem to be?" } else { "You heard it straight ahead" }]
}

test "sliding off the Menu button into the sky doesn't answer" {
  tab = at_crosswind()
  tab.hover("Menu")
  tab.pointer_down()
  tab.point_at(horizon, 100.0, 30.0)
  tab.pointer_up()
  expect tab.texts(css("h2")) == ["Where does it seem to be?"]
}

test "a double click on Stay doesn't answer the kite behind it" {
  tab = at_crosswind()
  tab.press("enter")
  choose(tab, "Next kite")
  choose(tab, "Menu")
  wait(1s)

  // Only a browser with a layout can tell that the second click lands on the sky.
  expect tab.bounding_box("Stay").overlaps(tab.bounding_box(horizon))
  tab.double_click("Stay")
  expect tab.texts(css("h2")) == ["Where does it seem to be?"]
}

test "a kite waits while the volume is 0, and the set still ends with sixteen answers" {
  set_time_limit(120s)
  tab = open_page(has_touch: true)
  go_to_menu(tab)
  choose(tab, "Crosswind")
  for round in 1..=16 {
    let_page_settle()
    if round == 5 {
      hum = heard().hum
      tab.type("Volume", "0")
      tab.click(horizon)
      tab.press_in(horizon, "enter")
      tab.tap("It's there")
      expect tab.texts(css("h2")) == ["Where does it seem to be?"]
      expect tab.texts(role(:alert)) == ["The sound is off. Turn it up to go on."]
      tab.type("Volume", "30")
      expect heard().hum == hum and heard().volume == 30 and tab.count(role(:alert)) == 0
    }

    expect tab.texts(css(".progress"))[0].starts_with("Kite {round} of 16")
    tab.press_in(horizon, "enter")
    choose(tab, if round < 16 { "Next kite" } else { "See my chart" })
  }

  expect tab.count(css(".track i")) == 16
}

import test_tabs { BrowserTab, css, role, wait }
import ../player {
  Ears, at_menu, choose, drawn_at, drawn_through, go_to_menu, heard, heard_clues, horizon,
  let_page_settle, open_page, press_key, steer,
}
import ../speaker { Speaker }

with test_tabs, Speaker = Ears {}

fn at_flight() -> BrowserTab {
  tab = at_menu()
  tab.set_frame_rate(10)
  choose(tab, "Night flight")
  let_page_settle()
  tab
}

fn headline(tab: BrowserTab) -> Text { tab.texts(css("h2")).join("") }

const finding = "Where is it humming?"
const drifting = "It's drifting. Stay with it!"

test "a kite stays dark until it's been followed, and then its lanterns show what was heard" {
  tab = at_flight()
  start = heard_clues().timing
  expect headline(tab) == finding and tab.count(css(".kite, .lantern, .flown")) == 0
  steer(tab, 20)
  tab.press("enter")
  steer(tab, -10)
  wait(7s)
  expect headline(tab) == drifting and tab.count(css(".kite, .lantern, .flown")) == 0
  wait(1s)

  flown = drawn_through(tab, ".flown")
  expect flown.size == 141 and flown[0] == start and flown[140] == heard_clues().timing
  expect drawn_at(tab, ".lantern.first") == start and drawn_at(tab, ".revealed") == flown[140]
  expect drawn_at(tab, ":nth-child(8 of .lantern)") == flown[70]
  expect drawn_through(tab, ".pointed") == [20] + List.filled(140, -10)
    and drawn_at(tab, ".found") == 20

  found = (20 - start).abs()
  followed =
    (F64(flown[1..].sum(bearing => (bearing + 10).abs())) / 140.0).round().to_int_clamped(0, 180)
  (first, second) = (max(50 - found, 0), max(50 - followed, 0))
  side = if start < 0 { "left" } else { "right" }
  expect headline(tab) == "{first + second} points"
  expect tab.texts(css(".prompt p")) == [
    "It began {start.abs()}° {side}. You found it {found}° off (+{first}), "
      + "and followed it {followed}° off on average (+{second}).",
  ]
  expect tab.texts(css(".progress"))[0].ends_with("Score {first + second}")
}

test "following by ear scores almost everything" {
  tab = at_flight()
  steer(tab, heard_clues().timing)
  tab.press("enter")
  while headline(tab) == drifting {
    wait(100ms)
    steer(tab, heard_clues().timing)
  }

  expect (headline(tab).strip_suffix(" points")?.to_int() else 0) >= 96
}

test "the drift waits while the tab is hidden, or the question about leaving is open" {
  tab = at_flight()
  tab.press("enter")
  wait(2s)
  ticks = drawn_through(tab, ".pointed").size
  tab.hide()
  wait(20s)
  tab.show()
  tab.click("Menu")
  wait(20s)
  tab.click("Stay")
  expect headline(tab) == drifting and drawn_through(tab, ".pointed").size <= ticks + 4
  wait(7s)
  expect tab.is_visible("Next kite")
}

test "leaving midway asks first, and the next flight starts afresh" {
  tab = at_flight()
  tab.click("Menu")
  choose(tab, "Night flight")
  press_key(tab, "enter")
  tab.click("Menu")
  tab.click("Leave")
  expect heard().hum is none and tab.is_visible("Eight kites, scored")
  choose(tab, "Night flight")
  expect headline(tab) == finding and tab.count(css(".pointed")) == 0
}

test "pressing Enter twice doesn't answer the next kite unheard" {
  tab = at_flight()
  steer(tab, 20)
  tab.press("enter")
  wait(9s)
  tab.press("enter")
  tab.press("enter")
  expect headline(tab) == finding and tab.texts(css(".progress"))[0].starts_with("Kite 2 of 8")
  expect tab.attribute(horizon, "aria-valuenow") == "0" and tab.is_focused(horizon)
}

test "a mouse answers by clicking the sky" {
  tab = at_flight()
  tab.point_at(horizon, 960.0, 200.0)
  tab.right_click(horizon)
  expect headline(tab) == finding
  tab.point_at(horizon, 960.0, 200.0)
  tab.pointer_down()
  tab.pointer_up()
  expect headline(tab) == drifting and drawn_at(tab, ".found") == 49
}

test "a finger slides the beam, and answers by the button" {
  tab = open_page(has_touch: true)
  go_to_menu(tab)
  choose(tab, "Night flight")
  let_page_settle()
  tab.finger_down(horizon, 900.0, 200.0)
  tab.finger_move(horizon, 320.0, 200.0)
  tab.finger_up()
  expect headline(tab) == finding
  tab.tap("It's there")
  expect headline(tab) == drifting and drawn_at(tab, ".found") == -49

  // A thumb that rests on the ground doesn't pull the beam away.
  tab.finger_down(css(".ground"), 900.0, 100.0)
  tab.finger_move(css(".ground"), 940.0, 100.0)
  expect drawn_at(tab, ".beam") == -49
}

data Tally { kites: Int = 0, finding: Int = 0, following: Int = 0 }

test "a whole flight is even on both sides, and its summary adds up what was played" {
  set_time_limit(120s)
  tab = at_flight()
  var tallies = Map<Text, Tally>(), kites = List<(Int, Int)>()
  for round in 1..=8 {
    start = heard_clues().timing
    flute = (heard().hum else panic("a kite is humming")).flute
    so_far = kites.sum(kite => kite.1)
    expect tab.texts(css(".progress")) == ["Kite {round} of 8 · {flute.label} · Score {so_far}"]
    steer(tab, 10)
    tab.press("enter")
    wait(8s)

    found = (start - 10).abs()
    followed = (drawn_through(tab, ".flown")[1..].sum(bearing => (bearing - 10).abs()) + 70) / 140
    kites.push((start, max(50 - found, 0) + max(50 - followed, 0)))
    edit tally = tallies.get_or_insert(flute.name, Tally {})
    tally.kites += 1
    tally.finding += found
    tally.following += followed
    tab.click(if round < 8 { "Next kite" } else { "Light them all" })
    let_page_settle()
  }

  expect kites.count(kite => kite.0 < 0) == 4 and kites.count(kite => kite.0 > 0) == 4
  expect headline(tab) == "{kites.sum(kite => kite.1)} of 800 points" and heard().hum is none
  kites.sort_by(kite => kite.0)
  expect tab.texts(css(".found b")) == kites.map(kite => "{kite.1}")
  expect drawn_at(tab, ".found:last-child") == kites[7].0

  // Every string ends at 10° right, which is 55.1% of the way across.
  expect tab.count(css(".string line[x2='55.1%'] + circle[cx='55.1%']")) == 8
  for (name, label) in [("low", "Low"), ("high", "High")] {
    tally = tallies.get(name) else panic("no {name} flute flew")
    expect tally.kites == 4
    expect tab.is_visible(
      "{label} flutes found {(tally.finding + 2) / 4}° off, and followed {(tally.following + 2) / 4}° off"
    )
  }

  tab.click("Fly again")
  expect headline(tab) == finding
  tab.click("Menu")
  expect tab.is_visible("Your best is {kites.sum(kite => kite.1)} of 800")
}

test "a drift waits while the volume is 0, and staying on the sound still earns every point" {
  set_time_limit(120s)
  tab = at_flight()
  tab.set_frame_rate(50)
  steer(tab, heard_clues().timing)
  tab.press("enter")

  // The kite sets off once the page has settled.
  wait(500ms)
  stay_on_the_sound(tab, 3000)
  (hum, trail) = (heard().hum, drawn_through(tab, ".pointed"))
  tab.type("Volume", "0")
  wait(10s)
  expect drawn_through(tab, ".pointed").size == trail.size
  expect tab.texts(role(:alert)) == ["The sound is off. Turn it up to go on."]
  tab.type("Volume", "50")
  expect heard().hum == hum
  tab.focus(horizon)
  stay_on_the_sound(tab, 3900)
  expect headline(tab) == drifting
  stay_on_the_sound(tab, 200)
  expect headline(tab) == "100 points"
    and drawn_through(tab, ".pointed") == drawn_through(tab, ".flown")
}

fn stay_on_the_sound(tab: BrowserTab, milliseconds: Int) {
  for _ in 0..milliseconds by 20 {
    steer(tab, heard_clues().timing)
    wait(20ms)
  }
}

// The window is 1280 wide, so 40° is 261 pixels from its middle.
test "the mouse steers a drift from just under the horizon, where a click answers nothing" {
  tab = at_flight()
  tab.press("enter")
  wait(1s)
  tab.point_at(horizon, 379.0, 200.0)
  expect drawn_at(tab, ".beam") == -40
  tab.point_at(css(".ground"), 901.0, 4.0)
  expect drawn_at(tab, ".beam") == 40
  wait(7s)
  expect drawn_through(tab, ".pointed")[140] == 40

  tab.click("Next kite")
  let_page_settle()
  tab.point_at(css(".ground"), 901.0, 4.0)
  tab.pointer_down()
  tab.pointer_up()
  expect headline(tab) == finding and drawn_at(tab, ".beam") == 0
}

test "a click on one of the ruler's numbers is on the ground, and answers nothing" {
  tab = at_flight()
  number = tab.bounding_box(css(".ruler span", text: "0°"))
  tab.point_at(css("main"), number.x + number.width / 2.0, number.y + number.height / 2.0)
  tab.pointer_down()
  tab.pointer_up()
  expect headline(tab) == finding
}

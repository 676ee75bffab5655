// The volume changes only when the listener means to change it.
import random { Rng }
import test_tabs { BoundingBox, BrowserTab, css, open_tab, role, wait }
import ../player {
  Ears, at_check, at_menu, choose, drawn_at, heard, horizon, open_page, pass_check, reload,
}
import ../samples { saved_roster }
import ../speaker { Speaker }

with test_tabs, Speaker = Ears {}

// How far along the slider a volume is. Its thumb is 16 pixels wide.
fn place_of(tab: BrowserTab, volume: Int) -> F64 {
  8.0 + (tab.bounding_box("Volume").width - 16.0) * F64(volume) / 100.0
}

fn click_volume(tab: BrowserTab, volume: Int) {
  wait(1s)
  tab.point_at("Volume", place_of(tab, volume), tab.bounding_box("Volume").height / 2.0)
  tab.pointer_down()
  tab.pointer_up()
  expect heard().volume == volume
}

fn beam(tab: BrowserTab) -> Text? { tab.attribute(horizon, "aria-valuenow") }

test "after the mouse sets the volume, the keys steer and answer" {
  set_time_limit(120s)
  tab = at_menu()
  tab.set_frame_rate(5)
  choose(tab, "Crosswind")
  click_volume(tab, 39)
  for _ in 0..10 { tab.press("right") }
  expect beam(tab) == "20" and heard().volume == 39
  tab.press("enter")
  expect tab.texts(css("h2")) == ["You heard it 20° right"]
}

test "after the mouse sets the volume, they find a kite and follow it" {
  set_time_limit(120s)
  tab = at_menu()
  tab.set_frame_rate(5)
  choose(tab, "Night flight")
  click_volume(tab, 39)
  for _ in 0..10 { tab.press("right") }
  expect beam(tab) == "20" and heard().volume == 39
  tab.press("enter")
  expect tab.is_visible("It's drifting. Stay with it!") and drawn_at(tab, ".firefly.found") == 20
  click_volume(tab, 60)
  for _ in 0..10 { tab.press("right") }
  expect beam(tab) == "40" and heard().volume == 60
}

test "in the check, → answers after the mouse sets the volume, and sets it after Tab" {
  tab = at_check()
  click_volume(tab, 39)
  tab.press("right")
  expect tab.texts(role(:status)) == ["Headphone check: hum 2 of 8"] and heard().volume == 39
  wait(1s)
  tab_to_volume(tab)
  tab.press("right")
  expect tab.texts(role(:status)) == ["Headphone check: hum 2 of 8"] and heard().volume == 40
}

fn tab_to_volume(tab: BrowserTab) {
  for _ in 0..12 {
    tab.press("tab")
    if tab.is_focused("Volume") { return }
  }

  panic("Tab doesn't reach the volume")
}

test "on \"Find a gentle volume\", the keys go on setting it after the mouse has" {
  tab = open_tab("/")
  tab.click("My headphones are on")
  click_volume(tab, 39)
  tab.press("right")
  expect heard().volume == 40
}

// Calls `visit` on each screen whose bar has the slider. The tab starts at the welcome screen.
fn tour(tab: BrowserTab, visit: fn()) {
  tab.set_frame_rate(5)
  for label in [
    "See my logbook",
    css("td button"),
    "Measure again",
    "My headphones are on",
    "That's comfortable",
  ] {
    choose(tab, label)
    if tab.count(css(".bar")) == 1 { visit() }
  }

  for _ in 0..8 { choose(tab, "Left") }
  visit()
  choose(tab, "Check again")
  pass_check(tab)
  for label in [horizon, "Menu", "Leave", "Practice", "Opposed", "Menu", "Night flight", horizon] {
    if label != "Leave" { visit() }
    choose(tab, label)
  }

  visit()
  wait(8s)
  visit()
}

type Gesture = click | drag_away | hold | tap | slide

fn set_by(tab: BrowserTab, gesture: Gesture, volume: Int) {
  wait(1s)
  (x, y) = (place_of(tab, volume), tab.bounding_box("Volume").height / 2.0)
  if gesture is :tap | :slide {
    tab.finger_down("Volume", if gesture == :tap { x } else { place_of(tab, 5) }, y)
    if gesture == :slide { tab.finger_move("Volume", x, y) }
    tab.finger_up()
  } else {
    tab.point_at("Volume", x, y)
    tab.pointer_down()
    if gesture == :drag_away { tab.point_at("Volume", x, 200.0) }
    if gesture == :hold { tab.press("end") }
    tab.pointer_up()
  }
}

fn focused(tab: BrowserTab) -> Text? {
  target = css(":focus:not(main)")
  if tab.count(target) == 0 { return none }
  if tab.is_focused("Volume") { "Volume" } else { tab.texts(target).join("") }
}

test "on every screen, a mouse or a finger sets the volume and leaves the keys where they were" {
  set_time_limit(10m)
  gesture = each(Gesture.all)
  tab = open_page(listeners: saved_roster(["Ana"], [:t]))
  tour(tab, () => {
    before = focused(tab)
    for (volume, is_after_tab) in [(39, false), (60, true)] {
      if is_after_tab { tab_to_volume(tab) }
      set_by(tab, gesture, volume)
      if not is_after_tab { expect focused(tab) == before }
      for key in ["down", "pageup", "end"] { tab.press(key) }
      expect heard().volume == volume
      tab.press("home")
    }
  })
}

// Presses a point of the window, whatever is there by now.
fn press_at(tab: BrowserTab, point: (F64, F64), is_finger: Bool = true, held: Duration = 0s) {
  night = tab.bounding_box(css(".night"))
  (x, y) = (point.0 - night.x, point.1 - night.y)
  if is_finger {
    tab.finger_down(css(".night"), x, y)
  } else {
    tab.point_at(css(".night"), x, y)
    tab.pointer_down()
  }

  wait(held)
  if is_finger { tab.finger_up() } else { tab.pointer_up() }
}

// A button's middle, and a point near each of its round corners.
fn points_of(box: BoundingBox) -> List<(F64, F64)> {
  var points = [middle(box)].list()
  for x in [box.x + 14.0, box.x + box.width - 14.0] {
    for y in [box.y + 7.0, box.y + box.height - 7.0] { points.push((x, y)) }
  }

  points
}

const begin = "My headphones are on"

fn ask_for_headphones(tab: BrowserTab, is_from_logbook: Bool) {
  reload(tab)
  if is_from_logbook {
    for label in ["See my logbook", "Play a crosswind"] { choose(tab, label) }
  }

  wait(1s)
}

test "a double tap on \"My headphones are on\" leaves the volume at 50" {
  set_time_limit(10m)
  size = each((760, 390), (844, 390), (667, 375))
  is_from_logbook = each(false, true)
  tab = open_page(size: size, has_touch: true)
  tab.set_frame_rate(5)
  ask_for_headphones(tab, is_from_logbook)
  for point in points_of(tab.bounding_box(begin)) {
    for gap in [100ms, 250ms, 450ms] {
      ask_for_headphones(tab, is_from_logbook)
      press_at(tab, point)
      wait(gap)
      press_at(tab, point, held: 100ms)
      expect tab.is_visible("Find a gentle volume") and tab.value("Volume") == "50"
      expect heard().volume == 50
    }
  }

  set_by(tab, :tap, 20)
  expect heard().volume == 20
}

fn middle(box: BoundingBox) -> (F64, F64) { (box.x + box.width / 2.0, box.y + box.height / 2.0) }

// Presses a button, and then the part of where it was that's nearest to the slider, if the slider
// is close enough to be hit. It returns whether it was.
fn double_press(tab: BrowserTab, label: Str, edit rng: Rng) -> Bool {
  wait(1s)
  tab.focus(label)
  (button, is_finger) = (tab.bounding_box(label), rng.below(2) == 0)
  press_at(tab, middle(button), is_finger: is_finger, held: 50ms * rng.below(4))
  if not tab.is_visible("Volume") or tab.count(css("dialog")) > 0 { return false }
  slider = tab.bounding_box("Volume")
  if not slider.overlaps(button) { return false }
  (left, top) = (max(slider.x, button.x), max(slider.y, button.y))
  right = min(slider.x + slider.width, button.x + button.width)
  bottom = min(slider.y + slider.height, button.y + button.height)
  wait(100ms * rng.below(6))
  point = (left + 0.8 * (right - left), (top + bottom) / 2.0)
  press_at(tab, point, is_finger: is_finger, held: 100ms * rng.below(8))
  true
}

test "at any size, a double click or tap on a button never changes the volume" {
  set_time_limit(10m)
  (seed, tallest) = each((0, 270), (1, 270), (2, 270), (3, 700))
  var rng = random.new(seed), hits = 0
  tab = open_page(listeners: saved_roster(["Ana"], [:t]))
  tab.set_frame_rate(5)
  for _ in 0..6 {
    tab.resize(320 + rng.below(900), 240 + rng.below(tallest))
    for label in [
      "See my logbook", "Back", begin, "That's comfortable", "Practice", "Menu", "See my logbook",
      "Menu", "Change listener", "See my logbook", css("td button"), "Measure again", begin,
    ] {
      if label == "Practice" { pass_check(tab) }
      hits += Int(double_press(tab, label, edit rng))
      expect heard().volume == 50
      if tab.is_visible("Volume") { expect tab.value("Volume") == "50" }
    }

    reload(tab)
  }

  expect hits > 0
}

test "quick presses on the slider all count, and so does one that's far from the last click" {
  tab = at_menu()
  choose(tab, "Practice")
  (slider, is_finger) = (tab.bounding_box("Volume"), each(false, true))
  for volume in [20, 80, 40] {
    press_at(tab, (slider.x + place_of(tab, volume), middle(slider).1), is_finger: is_finger)
    expect heard().volume == volume
  }
}

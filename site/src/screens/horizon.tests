import random
import test_tabs { BrowserTab, css, wait }
import ../player { Ears, a_moment, at_menu, choose, horizon, let_page_settle, steer }
import ../speaker { Speaker }

with test_tabs, Speaker = Ears {}

// The kite that's flying, if it has been answered.
fn answered_kite(tab: BrowserTab) -> Text? {
  if tab.count(css(".pointed")) == 0 { return none }
  tab.texts(css(".progress"))[0].cut_text(" of ").0
}

type Gesture = click_sky | double_click_button | slide_off_button | slide_off_words

test "the mouse answers a kite when it's pressed in the sky, and at no other time" {
  set_time_limit(120s)
  set = each("Night flight", "Crosswind")
  var rng = random.new(each(0..3))
  tab = at_menu()
  tab.set_frame_rate(5)
  for _ in 0..40 {
    if tab.count(css(".choices")) == 1 { choose(tab, set) }

    wait(if tab.has_text(css("main"), "drifting") { 4s } else { a_moment })
    is_asking = tab.count(css("dialog[open]")) == 1
    labels = tab.texts(css(if is_asking { "dialog button" } else { "button" }))
    button = css("button", text: labels[rng.below(labels.size)])
    before = answered_kite(tab)
    gesture = if is_asking {
      :double_click_button
    } else {
      Gesture.all[rng.below(Gesture.all.size)]
    }

    match gesture {
      :click_sky => tab.click(horizon)
      :double_click_button => tab.double_click(button)
      :slide_off_button => slide_into_sky(tab, button)
      :slide_off_words => slide_into_sky(tab, css(".progress"))
    }

    after = answered_kite(tab)
    expect if gesture == :click_sky { after is not none } else { after is none or after == before }
  }
}

fn slide_into_sky(tab: BrowserTab, from: Str) {
  tab.hover(from)
  tab.pointer_down()
  tab.point_at(horizon, 300.0, 100.0)
  tab.pointer_up()
}

test "the keyboard can point at every bearing" {
  tab = at_menu()
  choose(tab, each("Practice", "Night flight", "Crosswind"))
  side = each(-1, 1)
  for degrees in 0..=90 {
    steer(tab, side * degrees)
    expect tab.attribute(horizon, "aria-valuenow") == "{side * degrees}"
  }
}

// Moves the mouse to each tick of the ruler, at depths from the ruler's to the window's foot.
fn sweep_ground(tab: BrowserTab, at_each: fn(Int)) {
  ground = tab.bounding_box(css(".ground"))
  for depth in [3.0, 16.0, ground.height / 2.0, ground.height - 2.0] {
    for bearing in -90..=90 by 15 {
      tab.point_at(css("main"), ground.width * (0.5 + F64(bearing) / 196.0), ground.y + depth)
      at_each(bearing)
    }
  }
}

test "all over the ground, the mouse does nothing until a drift, and then steers" {
  set_time_limit(120s)
  (width, height) = each((390, 760), (760, 390), (1280, 760))
  tab = at_menu()
  tab.resize(width, height)
  choose(tab, "Night flight")
  let_page_settle()
  sweep_ground(tab, _ => {
    tab.pointer_down()
    tab.pointer_up()
    expect answered_kite(tab) is none and tab.attribute(horizon, "aria-valuenow") == "0"
  })

  tab.click(horizon)
  wait(1s)
  sweep_ground(tab, bearing => {
    expect tab.attribute(horizon, "aria-valuenow") == "{bearing}"
  })
}

import random
import test_tabs { BrowserTab, css, wait }
import ../player { Ears, at_menu, choose, horizon, steer }
import ../speaker { Speaker }

with test_tabs, Speaker = Ears {}

// The kite that's flying, if it has been answered.
fn answered_kite(tab: BrowserTab) -> Text? {
  if tab.count(css(".pointed")) == 0 { return none }
  tab.texts(css(".progress"))[0].cut_text(" of ").0
}

type Gesture = click_sky | double_click_button | slide_off_button | slide_off_words

test "the mouse answers a kite when it's pressed in the sky, and at no other time" {
  set_time_limit(120s)
  set = each("Night flight", "Crosswind")
  var rng = random.new(each(0..3))
  tab = at_menu()
  tab.set_frame_rate(5)
  for _ in 0..40 {
    if tab.count(css(".choices")) == 1 { choose(tab, set) }

    wait(if tab.has_text(css("main"), "drifting") { 4s } else { 600ms })
    is_asking = tab.count(css("dialog[open]")) == 1
    labels = tab.texts(css(if is_asking { "dialog button" } else { "button" }))
    button = css("button", text: labels[rng.below(labels.size)])
    before = answered_kite(tab)
    gesture = if is_asking {
      :double_click_button
    } else {
      Gesture.all[rng.below(Gesture.all.size)]
    }

    match gesture {
      :click_sky => tab.click(horizon)
      :double_click_button => tab.double_click(button)
      :slide_off_button => slide_into_sky(tab, button)
      :slide_off_words => slide_into_sky(tab, css(".progress"))
    }

    after = answered_kite(tab)
    expect if gesture == :click_sky { after is not none } else { after is none or after == before }
  }
}

fn slide_into_sky(tab: BrowserTab, from: Str) {
  tab.hover(from)
  tab.pointer_down()
  tab.point_at(horizon, 300.0, 100.0)
  tab.pointer_up()
}

test "the keyboard can point at every bearing" {
  tab = at_menu()
  choose(tab, each("Practice", "Night flight", "Crosswind"))
  side = each(-1, 1)
  for degrees in 0..=90 {
    steer(tab, side * degrees)
    expect tab.attribute(horizon, "aria-valuenow") == "{side * degrees}"
  }
}

// Words in the sky have to be whole, and clear of what's drawn there.
import test_tabs { BrowserTab, css, wait }
import ../player { Ears, at_menu, choose, steer }
import ../speaker { Speaker }

with test_tabs, Speaker = Ears {}

fn fly_to_summary(tab: BrowserTab) {
  tab.set_frame_rate(5)
  choose(tab, "Night flight")
  for _ in 0..8 {
    wait(600ms)
    tab.press("enter")
    wait(8s)
    tab.press("enter")
  }
}

test "on an upright phone, Practice's labels are whole at 90°" {
  tab = at_menu()
  tab.resize(390, 760)
  choose(tab, "Practice")
  tab.click("Opposed")
  steer(tab, 90)
  for label in tab.bounding_boxes(css(".clue span")) {
    expect label.x >= 0.0 and label.x + label.width <= 390.0
  }
}

test "on a phone on its side, the summary's scores are clear of its kites" {
  set_time_limit(120s)
  tab = at_menu()
  tab.resize(760, 390)
  fly_to_summary(tab)
  kites = tab.bounding_boxes(css(".kite"))
  for score in tab.bounding_boxes(css(".found b")) {
    expect not kites.any(kite => kite.overlaps(score))
  }
}

import json
import test_tabs { BrowserTab, wait }
import ./listener { first_listener }
import ./logbook { Logbook }
import ./player { Ears, a_moment, at_menu, choose, press_key }
import ./roster { Roster }

with test_tabs, Speaker = Ears {}

type Exit = menu | reload

// Takes the way out, and says whether the player was asked first.
fn is_asked_on_leaving(tab: BrowserTab, exit: Exit) -> Bool {
  if exit == :menu {
    tab.click("Menu")
    return tab.is_visible("Leave this set?")
  }

  tab.hide()
  tab.reload()
  not tab.browser_messages().is_empty()
}

// Enter answers a kite and then goes on from it, so each kite takes two presses.
test "wherever a set is left, its answers have been saved or the player is asked first" {
  set_time_limit(120s)
  (set, kites, pause) = each(("Night flight", 8, 8s), ("Crosswind", 16, a_moment))
  presses = each(0, 1, 2, 2 * kites - 2, 2 * kites - 1, 2 * kites)
  tab = at_menu()
  tab.set_frame_rate(5)
  choose(tab, set)
  for press in 0..presses {
    press_key(tab, "enter")
    if press % 2 == 0 { wait(pause) }
  }

  answers = presses.ceil_div(2)
  expect is_asked_on_leaving(tab, each(Exit.all)) == (0 < answers < kites)
  kept = match tab.stored(:local, "listeners") {
    some(text) => json.decode<Roster>(text).logbook_of(first_listener)
    none => Logbook()
  }

  expect (kept.best_points is not none) == (set == "Night flight" and answers == kites)
  expect kept.sets.size == Int(set == "Crosswind" and answers == kites)
}

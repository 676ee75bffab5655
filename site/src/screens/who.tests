import test_tabs { BrowserTab, css, open_blank_tab, open_tab, role, wait }
import ../player { Ears, add_listener, choose, go_to_menu, kept_sets, pick, play, reload }
import ../samples { a_saved_chart, saved_logbook, saved_roster }
import ../speaker { Speaker }

with test_tabs, Speaker = Ears {}

fn chosen(tab: BrowserTab) -> Text { tab.texts(css("#who")).join("") }

fn listed(tab: BrowserTab) -> List<Text> {
  choose(tab, css("#who"))
  names = tab.texts(role(:option))
  tab.press("escape")
  names
}

fn rename(tab: BrowserTab, name: Str) {
  choose(tab, "Rename")
  tab.type("Name", name)
  tab.click("Save")
}

fn expect_refusal(tab: BrowserTab, why: Str) {
  expect tab.texts(role(:alert)) == [why]
  tab.click("Cancel")
}

fn opened_with(key: Str, saved: Str) -> BrowserTab {
  tab = open_blank_tab()
  tab.store(:local, key, saved)
  tab.visit("/")
  tab
}

test "at first there's just Me, who can't be removed" {
  tab = open_tab("/")
  expect tab.is_visible("Who's listening?") and chosen(tab) == "Me" and listed(tab) == ["Me"]
  choose(tab, "Remove")
  expect tab.texts(role(:alert)) == ["The only listener can't be removed."]
  expect tab.count(css("dialog")) == 0
  go_to_menu(tab)
  expect tab.texts(css(".playing")) == ["Listening: Me"]
}

test "a new listener has to pass the check and starts empty, and a renamed one keeps their record" {
  set_time_limit(120s)
  tab = opened_with("logbook", saved_logbook(612, a_saved_chart()))
  rename(tab, "Ana")
  go_to_menu(tab)
  for _ in 0..2 { play(tab, :t) }
  choose(tab, "Change listener")
  add_listener(tab, " Bo ")
  expect chosen(tab) == "Bo" and listed(tab) == ["Ana", "Bo"]
  go_to_menu(tab)
  expect tab.texts(css(".playing")) == ["Listening: Bo"]
  expect tab.is_visible("Eight kites, scored") and kept_sets(tab) == 0

  choose(tab, "Change listener")
  for (typed, why) in [
    (Text("ANA"), "Another listener has that name."),
    ("   ", "A name needs at least one character."),
    ("b".repeat(25), "A name can have at most 24 characters."),
  ] {
    add_listener(tab, typed)
    expect_refusal(tab, why)
  }

  rename(tab, "ana")
  expect_refusal(tab, "Another listener has that name.")
  pick(tab, "Ana")
  rename(tab, "ANA")
  expect listed(tab) == ["ANA", "Bo"]
  go_to_menu(tab)
  expect tab.texts(css(".playing")) == ["Listening: ANA"]
  expect tab.is_visible("Your best is 612 of 800") and kept_sets(tab) == 3
}

test "the last listener is already chosen, after a change of listener and after a reload" {
  tab = opened_with("listeners", saved_roster(["Ana", "Bo", "Cy"], []))
  pick(tab, "Bo")
  go_to_menu(tab)
  choose(tab, "Change listener")
  expect chosen(tab) == "Bo"
  reload(tab)
  expect chosen(tab) == "Bo"
}

test "removing asks first, and leaves nothing of that listener's record" {
  tab = opened_with("logbook", saved_logbook(612, a_saved_chart()))
  rename(tab, "Ana")
  add_listener(tab, "Bo")
  pick(tab, "Ana")
  choose(tab, "Remove")
  expect tab.has_text(css("dialog"), "Remove Ana?")
  choose(tab, "Keep")
  expect listed(tab) == ["Ana", "Bo"]
  choose(tab, "Remove")
  choose(tab, "Remove listener")
  expect chosen(tab) == "Bo" and listed(tab) == ["Bo"]
  for key in tab.stored_keys(:local) {
    text = tab.stored(:local, key) else ""
    expect not ["Ana", "best_points", "pointed"].any(word => text.contains(word))
  }
}

test "a 31st listener is refused" {
  tab = opened_with("listeners", saved_roster(List.filled_by(29, i => "Pupil {i}"), []))
  add_listener(tab, "Bo")
  choose(tab, "Add")
  expect tab.texts(role(:alert)) == ["There can be at most 30 listeners. Remove one first."]
  expect listed(tab).size == 30
}

fn press_all(tab: BrowserTab, keys: [Str]) {
  for key in keys {
    wait(600ms)
    tab.press(key)
  }
}

test "listeners can be added, renamed, chosen and removed by keyboard" {
  tab = open_tab("/")
  press_all(tab, ["shift+tab", "shift+tab", "shift+tab", "enter", "b", "enter"])
  expect chosen(tab) == "b" and tab.is_focused("Add")
  press_all(tab, ["tab", "enter", "end", "o", "enter"])
  expect chosen(tab) == "bo" and tab.is_focused("Rename")
  press_all(tab, ["shift+tab", "shift+tab", "enter", "home", "enter"])
  expect chosen(tab) == "Me"
  press_all(tab, ["tab", "tab", "tab", "enter", "tab", "enter"])
  expect chosen(tab) == "bo" and tab.is_focused("Remove")
  go_to_menu(tab)
  tab.press_in("Change listener", "enter")
  expect tab.is_focused(css("#who"))
}

import json
import test_tabs { BrowserTab, css, open_tab, role }
import ../player {
  Ears, add_listener, choose, chosen, fly_to_summary, go_to_menu, heard_clues, kept_sets,
  let_page_settle, listed, open_page, open_set, pick, play, press_key, reload, remove, removed,
  rename, steer, tick, total_as_best,
}
import ../roster { Roster }
import ../samples { Sample, a_saved_chart, saved_ana_and_bo, saved_logbook, saved_roster }
import ../speaker { Speaker }

with test_tabs, Speaker = Ears {}

fn expect_refusal(tab: BrowserTab, why: Str) {
  expect tab.texts(role(:alert)) == [why]
  tab.click("Cancel")
}

test "at first there's just Me, who can't be removed" {
  tab = open_tab("/")
  expect tab.is_visible("Who's listening?") and chosen(tab) == "Me" and listed(tab) == ["Me"]
  choose(tab, "Remove")
  expect tab.texts(role(:alert)) == ["The only listener can't be removed."]
  expect tab.count(css("dialog")) == 0
  go_to_menu(tab)
  expect tab.texts(css(".playing")) == ["Listening: Me"]
}

test "a new listener has to pass the check and starts empty, and a renamed one keeps their record" {
  set_time_limit(120s)
  tab = open_page(logbook: saved_logbook(612, a_saved_chart()))
  rename(tab, "Ana")
  go_to_menu(tab)
  for _ in 0..2 { play(tab, :t) }
  choose(tab, "Change listener")
  add_listener(tab, " Bo ")
  expect chosen(tab) == "Bo" and listed(tab) == ["Ana", "Bo"]
  go_to_menu(tab)
  expect tab.texts(css(".playing")) == ["Listening: Bo"]
  expect tab.is_visible("Eight kites, scored") and kept_sets(tab) == 0

  choose(tab, "Change listener")
  for (typed, why) in [
    (Text("ANA"), "Another listener has that name."),
    ("   ", "A name needs at least one character."),
    ("b".repeat(25), "A name can have at most 24 characters."),
  ] {
    add_listener(tab, typed)
    expect_refusal(tab, why)
  }

  rename(tab, "ana")
  expect_refusal(tab, "Another listener has that name.")
  pick(tab, "Ana")
  rename(tab, "ANA")
  expect listed(tab) == ["ANA", "Bo"]
  go_to_menu(tab)
  expect tab.texts(css(".playing")) == ["Listening: ANA"]
  expect tab.is_visible("Your best is 612 of 800") and kept_sets(tab) == 3
}

test "the last listener is already chosen, after a change of listener and after a reload" {
  tab = open_page(listeners: saved_roster(["Ana", "Bo", "Cy"], []))
  pick(tab, "Bo")
  go_to_menu(tab)
  choose(tab, "Change listener")
  expect chosen(tab) == "Bo"
  reload(tab)
  expect chosen(tab) == "Bo"
}

test "removing asks first, and leaves nothing of that listener's record" {
  tab = open_page(logbook: saved_logbook(612, a_saved_chart()))
  rename(tab, "Ana")
  add_listener(tab, "Bo")
  pick(tab, "Ana")
  choose(tab, "Remove")
  expect tab.has_text(css("dialog"), "Remove Ana?")
  choose(tab, "Keep")
  expect listed(tab) == ["Ana", "Bo"]
  choose(tab, "Remove")
  choose(tab, "Remove listener")
  expect chosen(tab) == "Bo" and listed(tab) == ["Bo"]
  for key in tab.stored_keys(:local) {
    text = tab.stored(:local, key) else ""
    expect not ["Ana", "best_points", "pointed"].any(word => text.contains(word))
  }
}

test "a 31st listener is refused" {
  tab = open_page(listeners: saved_roster(List.filled_by(29, i => "Pupil {i}"), []))
  add_listener(tab, "Bo")
  choose(tab, "Add")
  expect tab.texts(role(:alert)) == ["There can be at most 30 listeners. Remove one first."]
  expect listed(tab).size == 30
}

fn press_all(tab: BrowserTab, keys: [Str]) {
  for key in keys { press_key(tab, key) }
}

test "listeners can be added, renamed, chosen and removed by keyboard" {
  tab = open_tab("/")
  press_all(tab, ["shift+tab", "shift+tab", "shift+tab", "enter", "b", "enter"])
  expect chosen(tab) == "b" and tab.is_focused("Add")
  press_all(tab, ["tab", "enter", "end", "o", "enter"])
  expect chosen(tab) == "bo" and tab.is_focused("Rename")
  press_all(tab, ["shift+tab", "shift+tab", "enter", "home", "enter"])
  expect chosen(tab) == "Me"
  press_all(tab, ["tab", "tab", "tab", "enter", "tab", "enter"])
  expect chosen(tab) == "bo" and tab.is_focused("Remove")
  go_to_menu(tab)
  tab.press_in("Change listener", "enter")
  expect tab.is_focused(css("#who"))
}

// Answers this many of a crosswind's kites, each at its timing clue.
fn answer_kites(tab: BrowserTab, count: Int) {
  // The tabs share one speaker, so this has it play this tab's hum again.
  tab.hide()
  tab.show()
  for _ in 0..count {
    let_page_settle()
    steer(tab, heard_clues().timing)
    press_all(tab, ["enter", "enter"])
  }
}

// Each set's percentages, low and then high, from the menu and back.
fn percentages(tab: BrowserTab) -> List<Text> {
  choose(tab, "See my logbook")
  shown = tab.texts(css("td:is(:nth-child(2), :nth-child(3))"))
  choose(tab, "Menu")
  shown
}

fn change_to(tab: BrowserTab, name: Str) {
  choose(tab, "Change listener")
  pick(tab, name)
  go_to_menu(tab)
}

// Each saved listener's name, and how many sets they have.
fn saved_counts(tab: BrowserTab) -> List<(Text, Int)> {
  saved = json.decode<Roster>(tab.stored(:local, "listeners") else "")
  saved.listeners.values().map(it => (Text(it.name), Int(it.logbook.sets.size)))
}

test "renaming someone who has just been removed in another tab is refused" {
  tab = open_page(listeners: saved_ana_and_bo())
  pick(tab, "Bo")
  choose(tab, "Rename")
  remove(open_tab("/"), "Bo")
  tab.type("Name", "Rob")
  tab.click("Save")
  expect_refusal(tab, "That listener was removed in another tab.")
  expect chosen(tab) == "Ana" and saved_counts(tab) == [("Ana", 3)]
}

test "removing someone is refused if another tab has just left them the only listener" {
  tab = open_page(listeners: saved_ana_and_bo())
  pick(tab, "Bo")
  choose(tab, "Remove")
  remove(open_tab("/"), "Ana")
  choose(tab, "Remove listener")
  expect tab.texts(role(:alert)) == ["The only listener can't be removed."]
  expect chosen(tab) == "Bo" and saved_counts(tab) == [("Bo", 1)]
}

test "two listeners in two tabs each get just their own set" {
  set_time_limit(120s)
  first = open_page(listeners: saved_roster(["Ana", "Bo"], []))
  go_to_menu(first)
  choose(first, "Crosswind")
  answer_kites(first, 8)

  second = open_tab("/")
  pick(second, "Bo")
  go_to_menu(second)
  play(second, :z)
  answer_kites(first, 8)
  choose(first, "Menu")
  expect first.texts(css(".playing")) == ["Listening: Ana"]

  reload(first)
  expect chosen(first) == "Bo"
  go_to_menu(first)
  expect percentages(first) == ["50% timing", "0% timing"]
  change_to(first, "Ana")
  expect percentages(first) == ["100% timing", "100% timing"]

  choose(first, "Change listener")
  remove(first, "Bo")
  add_listener(first, "Bo")
  go_to_menu(first)
  expect kept_sets(first) == 0
  change_to(first, "Ana")
  expect percentages(first) == ["100% timing", "100% timing"]
}

test "a listener who's removed in another tab is told so, and nobody gets their set" {
  set_time_limit(120s)
  first = open_page(listeners: saved_roster(["Ana", "Bo"], []))
  name = each("Ana", "Bo")
  pick(first, name)
  go_to_menu(first)
  choose(first, "Crosswind")
  answer_kites(first, 8)
  expect first.count(role(:alert)) == 0

  second = open_tab("/")
  remove(second, name)
  add_listener(second, name)
  saved = second.stored(:local, "listeners")
  expect first.texts(role(:alert)) == [removed]
  answer_kites(first, 8)
  expect first.texts(role(:alert)) == [removed] and first.count(css(".track i")) == 16
  expect first.stored(:local, "listeners") == saved

  choose(first, "Menu")
  expect first.count(css(".playing")) == 0 and kept_sets(first) == 0
  change_to(first, name)
  expect first.count(role(:alert)) == 0 and kept_sets(first) == 0
}

test "a tab that slept through its listener's removal doesn't bring them back" {
  set_time_limit(120s)
  tab = open_page(listeners: saved_roster(["Ana", "Bo"], []))
  pick(tab, "Bo")
  go_to_menu(tab)
  choose(tab, "Crosswind")
  answer_kites(tab, 15)
  tab.store(:local, "listeners", saved_roster(["Ana"], []), is_heard: false)
  answer_kites(tab, 1)
  expect tab.texts(role(:alert)) == [removed]
  choose(tab, "Menu")
  choose(tab, "Change listener")
  expect listed(tab) == ["Ana"]
  go_to_menu(tab)
  expect kept_sets(tab) == 0
}

test "a best flight and a tick change only the record of the listener who's playing" {
  set_time_limit(120s)
  first = open_page(listeners: saved_roster(["Ana", "Bo"], [:t]))
  pick(first, "Bo")
  go_to_menu(first)
  second = open_tab("/")
  pick(second, "Ana")
  go_to_menu(second)

  fly_to_summary(first)
  best = total_as_best(first)
  choose(first, "Menu")
  expect first.is_visible(best) and second.is_visible("Eight kites, scored")
  for tab in [first, second] { choose(tab, "See my logbook") }
  first.click(tick(1))
  expect first.texts(css("h2")) == ["Logbook for Bo"] and not first.is_checked(tick(1))
  expect second.texts(css("h2")) == ["Logbook for Ana"] and second.is_checked(tick(1))
}

test "an open chart stays that set's while another tab adds sets and drops the oldest" {
  set_time_limit(120s)
  samples = [Sample.l, Sample.a] + List.filled(18, Sample.t)
  (first, second) = (open_page(listeners: saved_roster(["Ana"], samples)), open_tab("/"))
  for tab in [first, second] { go_to_menu(tab) }
  choose(first, "See my logbook")
  open_set(first, 19)
  play(second, :z)
  expect first.texts(css(".flute.low p"))[0] == "Low flutes 25% loudness, 75% timing"
  play(second, :z)
  expect first.texts(css("h2")) == ["There aren't enough answers for a chart."]
}

test "while the storage is full, the page says so, and a new listener lasts for the visit" {
  set_time_limit(120s)
  tab = open_page(listeners: saved_roster(["Ana"], [:t]))
  tab.set_storage_full(true)
  add_listener(tab, "Bo")
  expect tab.is_visible("Your changes couldn't be saved on this device.")
  go_to_menu(tab)
  play(tab, :z)
  expect tab.texts(css(".playing")) == ["Listening: Bo"] and kept_sets(tab) == 1
}

// Opening a logbook straight from the welcome screen.
import test_tabs { BrowserTab, css, open_tab, role }
import ../player {
  Ears, add_listener, choose, chosen, expect_chart, go_to_check, go_to_menu, kept_sets, open_page,
  open_set, pass_check, pick, play_crosswind, reload, remove, removed, tick,
}
import ../samples { Sample, earlier_logbook, saved_listeners, saved_set }
import ../speaker { Speaker }
import ../synth { Mix }

with test_tabs, Speaker = Ears {}

fn set_on(day: Int, sample: Sample) -> Text {
  saved_set(sample.answers(), "2027-01-0{day}T20:15:07Z")
}

// Ana has A, T and T, and was the last listener. Bo has L.
fn ana_and_bo() -> BrowserTab {
  ana: List<Text> = [set_on(4, :a), set_on(5, :t), set_on(6, :t)]
  listeners = saved_listeners([("Ana", ana), ("Bo", [set_on(7, :l)])])
  open_page(listeners: listeners, last_listener: `"me"`)
}

fn all_that_is_saved(tab: BrowserTab) -> List<(Text, Text?)> {
  tab.stored_keys(:local).sorted().map(key => (key, tab.stored(:local, key)))
}

// Each mix so far that had a hum or the wind in it.
fn sounds() -> List<Mix> {
  Speaker.play.calls.map(call => call.args.mix).filter(mix => mix.hum is not none or mix.has_wind)
}

fn has_sounded() -> Bool { Speaker.start.calls.size > 0 or not sounds().is_empty() }

fn top_left(tab: BrowserTab) -> Text { tab.texts(css(".bar button")).join("") }

fn download(tab: BrowserTab) -> Text {
  choose(tab, "Download my answers")
  tab.downloads().last()?.text() else panic("nothing was downloaded")
}

test "the chosen listener's logbook opens at once, with no sound, and reading it saves nothing" {
  tab = ana_and_bo()
  saved = all_that_is_saved(tab)
  tab.click("See my logbook")
  expect tab.texts(css("h2")) == ["Logbook for Ana"] and top_left(tab) == "Back"
  expect_chart(tab, "3 sets", 92, :timing)
  _ = download(tab)
  open_set(tab, 3)
  choose(tab, "Back")
  expect chosen(tab) == "Ana" and tab.is_focused("See my logbook")
  expect not has_sounded() and all_that_is_saved(tab) == saved
  choose(tab, "My headphones are on")
  expect has_sounded() and tab.is_visible("Find a gentle volume")
}

test "a volume that's set in a logbook makes no sound, and the first hum starts at it" {
  tab = ana_and_bo()
  choose(tab, "See my logbook")
  tab.type("Volume", "20")
  choose(tab, "Back")
  expect not has_sounded()
  choose(tab, "My headphones are on")
  expect tab.value("Volume") == "20" and sounds().map(mix => Int(mix.volume)) == [20]
}

test "a set's chart and its tick work as they do from the menu" {
  tab = ana_and_bo()
  for way_out in ["Back", "Menu"] {
    choose(tab, "See my logbook")
    open_set(tab, 3)
    expect top_left(tab) == way_out and tab.texts(css(".source")) == ["Ana · Jan 4, 2027, 8:15 PM"]
    expect tab.texts(css(".flute.low p"))
      == ["Low flutes 25% loudness, 75% timing", "Unsettled: no clear lean"]
    choose(tab, "See my logbook")
    expect tab.texts(css("h2")) == ["Logbook for Ana"] and top_left(tab) == way_out
    if way_out == "Back" { choose(tab, tick(3)) }
    expect_chart(tab, "2 sets", 100, :timing)
    choose(tab, way_out)
    if way_out == "Back" { go_to_menu(tab) }
  }
}

test "Back keeps the listener chosen, but looking doesn't make them the last listener" {
  tab = ana_and_bo()
  pick(tab, "Bo")
  choose(tab, "See my logbook")
  expect_chart(tab, "1 set", 0, :loudness)
  expect download(tab).lines().size == 1 + 16
  choose(tab, "Back")
  expect chosen(tab) == "Bo"
  tab.press("enter")
  expect tab.texts(css("h2")) == ["Logbook for Bo"]
  reload(tab)
  expect chosen(tab) == "Ana"
}

test "one listener's download after another's is the same as the one from their menu" {
  tab = ana_and_bo()
  choose(tab, "See my logbook")
  ana = download(tab)
  choose(tab, "Back")
  pick(tab, "Bo")
  choose(tab, "See my logbook")
  bo = download(tab)
  expect ana.lines().size == 1 + 48 and bo.lines().size == 1 + 16
  choose(tab, "Back")
  for (name, file) in [("Ana", ana), ("Bo", bo)] {
    pick(tab, name)
    go_to_menu(tab)
    choose(tab, "See my logbook")
    expect download(tab) == file
    choose(tab, "Menu")
    choose(tab, "Change listener")
  }
}

test "a tick changes only the logbook that's named, whoever played here before or plays elsewhere" {
  (first, second) = (ana_and_bo(), open_tab("/"))
  go_to_menu(first)
  choose(first, "Change listener")
  pick(first, "Bo")
  choose(first, "See my logbook")
  go_to_menu(second)
  choose(second, "See my logbook")
  choose(first, tick(1))
  choose(second, tick(1))
  expect first.texts(css("h2")) == ["Logbook for Bo"] and top_left(first) == "Back"
  expect first.count(role(:checkbox)) == 1 and not first.is_checked(tick(1))
  expect_chart(second, "2 sets", 88, none)
  expect second.is_checked(tick(3))
}

test "a listener who's removed in another tab is told so, and sees nobody else's sets" {
  first = ana_and_bo()
  (name, other) = each(("Bo", "Ana"), ("Ana", "Bo"))
  pick(first, name)
  choose(first, "See my logbook")
  if each(false, true) { open_set(first, 1) }
  expect first.count(css(".flute")) == 2 and first.count(role(:alert)) == 0
  remove(open_tab("/"), name)
  expect first.texts(role(:alert)) == [removed]
  expect first.count(css(".flute, tr, h3")) == 0 and not first.is_visible("Download my answers")
  expect not first.screen().contains("You trust") and first.count(css(".name")) == 0
  choose(first, "Back")
  expect chosen(first) == other and first.count(role(:alert)) == 0
}

test "a new listener's logbook has no sets, and no download" {
  tab = ana_and_bo()
  add_listener(tab, "Cy")
  choose(tab, "See my logbook")
  expect tab.texts(css("h2")) == ["Logbook for Cy"] and not tab.is_visible("Download my answers")
  expect tab.texts(css(".combined"))
    == ["There are no sets yet. Play a crosswind to begin your combined chart."]
}

test "a logbook from before there were listeners opens as Me's, and isn't rewritten" {
  tab = open_page(logbook: earlier_logbook())
  choose(tab, "See my logbook")
  expect tab.texts(css("h2")) == ["Logbook for Me"] and tab.texts(css("td button")) == ["Earlier"]
  open_set(tab, 1)
  expect tab.texts(css(".source")) == ["Me · Earlier"]
  expect tab.texts(css(".flute.low p"))
    == ["Low flutes 25% loudness, 75% timing", "Unsettled: no clear lean"]
  expect all_that_is_saved(tab) == [("logbook", some(earlier_logbook()))]
}

test "looking leaves damaged text as it is" {
  tab = open_page(listeners: "\{")
  choose(tab, "See my logbook")
  expect tab.texts(css("h2")) == ["Logbook for Me"] and tab.count(css("tr")) == 0
  choose(tab, "Back")
  expect all_that_is_saved(tab) == [("listeners", some("\{"))]
}

test "the logbook is opened, read and left by keyboard" {
  tab = ana_and_bo()
  for key in ["tab", "enter"] { tab.press(key) }
  expect tab.is_focused(css("h2", text: "Logbook for Ana"))

  // Two buttons and the table come before the newest set, and the volume comes after Back.
  for key in ["tab", "tab", "tab", "tab", "enter"] { tab.press(key) }
  expect tab.count(css(".flute.low i")) == 8
  for key in ["shift+tab", "shift+tab", "enter"] { tab.press(key) }
  expect chosen(tab) == "Ana" and tab.is_focused("See my logbook")
}

// Goes from the welcome screen as far as the request for headphones.
fn ask_for_a_crosswind(tab: BrowserTab, name: Str, button: Str = "Play a crosswind") {
  pick(tab, name)
  choose(tab, "See my logbook")
  if button == "Measure again" { open_set(tab, 1) }
  choose(tab, button)
  expect tab.texts(css("h2")) == ["Put on your headphones"] and not has_sounded()
}

test "a crosswind waits for the check, however often it's failed, and is filed in that logbook" {
  set_time_limit(120s)
  tab = ana_and_bo()
  ask_for_a_crosswind(tab, "Bo", button: each("Play a crosswind", "Measure again"))
  go_to_check(tab)
  for _ in 0..8 { choose(tab, "Left") }
  expect tab.is_visible("Left and right weren't clear")
  choose(tab, "Check again")
  pass_check(tab)
  expect tab.texts(css(".progress"))[0].starts_with("Kite 1 of 16") and top_left(tab) == "Menu"
  play_crosswind(tab, (flute, clues) => Sample.z.pointed(flute, clues))
  expect tab.count(css(".source")) == 0
  choose(tab, "See my logbook")
  expect tab.texts(css("h2")) == ["Logbook for Bo"] and top_left(tab) == "Menu"
  expect tab.texts(css("td:nth-child(2)")) == ["50% timing", "0% timing"]

  // The crosswind has been played, so the next check ends at the menu.
  choose(tab, "Menu")
  choose(tab, "Check again")
  pass_check(tab)
  expect tab.texts(css(".playing")) == ["Listening: Bo"]

  reload(tab)
  expect chosen(tab) == "Bo"
  pick(tab, "Ana")
  choose(tab, "See my logbook")
  expect_chart(tab, "3 sets", 92, :timing)
}

test "going back from the request for headphones saves nothing, and drops the crosswind" {
  tab = ana_and_bo()
  saved = all_that_is_saved(tab)
  ask_for_a_crosswind(tab, "Bo")
  expect tab.is_focused("My headphones are on")
  Speaker.start.answer_next(:unavailable)
  choose(tab, "My headphones are on")
  expect tab.has_text(role(:alert), "won't play the flutes")
    and not tab.is_visible("That's comfortable")
  choose(tab, "Back")
  expect chosen(tab) == "Bo" and tab.is_focused("See my logbook")
  expect all_that_is_saved(tab) == saved
  go_to_menu(tab)
  expect tab.texts(css(".playing")) == ["Listening: Bo"]
}

test "someone who's removed on the way to their crosswind plays it under nobody" {
  set_time_limit(120s)
  tab = ana_and_bo()
  ask_for_a_crosswind(tab, "Bo")
  remove(open_tab("/"), "Bo")
  saved = tab.stored(:local, "listeners")
  go_to_check(tab)
  pass_check(tab)
  play_crosswind(tab, (_, _) => 0)
  expect tab.texts(role(:alert)) == [removed] and tab.stored(:local, "listeners") == saved
  choose(tab, "Menu")
  expect kept_sets(tab) == 0
}

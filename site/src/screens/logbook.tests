import clock { FakeClock }
import test_tabs { BrowserTab, css, role, wait }
import ../player {
  Ears, a_moment, at_menu, choose, dots, expect_chart, go_to_menu, heard, heard_clues, open_page,
  open_set, play, play_crosswind, press_key, reload_to_menu, steer, tick,
}
import ../samples { Sample, a_saved_chart, earlier_logbook, saved_logbook, saved_roster }
import ../speaker { Speaker }

with test_tabs, Speaker = Ears {}

fn column(tab: BrowserTab, number: Int) -> List<Text> { tab.texts(css("td:nth-child({number})")) }

// Opens the menu in a browser that's ten hours behind UTC, and has a logbook of the first releases.
fn upgraded_in_honolulu(saved: Str) -> BrowserTab {
  tab = open_page(logbook: saved, time_zone: "Pacific/Honolulu")
  go_to_menu(tab)
  tab
}

// A test's clock starts just after 09:00 UTC on 1 March 2027.
test "sets are listed newest first, in local time, and each opens its own chart" {
  set_time_limit(120s)
  tab = upgraded_in_honolulu(saved_logbook(0, a_saved_chart()))
  play(tab, :a)
  choose(tab, "See my logbook")
  expect column(tab, 1) == ["Feb 28, 2027, 11:00 PM", "Earlier"]
  expect column(tab, 2) == ["75% timing", "100% timing"]
  expect column(tab, 3) == ["0% timing", "0% timing"]
  for (row, percentages) in [(1, "25% loudness, 75% timing"), (2, "0% loudness, 100% timing")] {
    listed = column(tab, 1)[row - 1]
    open_set(tab, row)
    expect tab.texts(css(".source")) == ["Me · {listed}"]
    expect tab.texts(css(".flute.low p"))[0] == "Low flutes {percentages}"
    expect tab.count(css(".flute.low i")) == 8
    choose(tab, "See my logbook")
  }
}

test "a crosswind's chart leads on to the logbook, where its tick starts on and is remembered" {
  set_time_limit(120s)
  tab = at_menu()
  play(tab, :t)
  choose(tab, "Crosswind")
  play_crosswind(tab, (_, _) => 0)
  choose(tab, "See my logbook")
  expect tab.is_checked(tick(1)) and tab.is_checked(tick(2))
  expect tab.name_of(tick(2)) == "Count this set"
  tab.click(tick(2))
  reload_to_menu(tab)
  choose(tab, "See my logbook")
  expect tab.is_checked(tick(1)) and not tab.is_checked(tick(2))
}

// Plays these sets, starting from any screen that has a Menu button, and opens the logbook.
fn add_sets(tab: BrowserTab, samples: [Sample]) {
  if tab.count(role(:button, "Menu")) == 1 { choose(tab, "Menu") }
  for sample in samples { play(tab, sample) }
  choose(tab, "See my logbook")
}

fn reload_to_logbook(tab: BrowserTab) {
  reload_to_menu(tab)
  choose(tab, "See my logbook")
}

test "an empty logbook asks for a set, and states nothing" {
  tab = at_menu()
  choose(tab, "See my logbook")
  expect tab.texts(css(".combined"))
    == ["There are no sets yet. Play a crosswind to begin your combined chart."]
  expect not tab.is_visible("Download my answers")
  choose(tab, "Play a crosswind")
  expect tab.texts(css(".progress"))[0].starts_with("Kite 1 of 16")
}

test "sets add up to a finding that the first didn't give, and that one keeps its own chart" {
  set_time_limit(120s)
  tab = at_menu()
  add_sets(tab, [:a])
  expect_chart(tab, "1 set", 75, none)
  add_sets(tab, [:t])
  expect_chart(tab, "2 sets", 88, none)
  add_sets(tab, [:t])
  expect_chart(tab, "3 sets", 92, :timing)
  expect dots(tab, "low") == [75, 100, 100] and dots(tab, "high") == [0, 0, 0]
  open_set(tab, 3)
  expect tab.texts(css(".flute.low p"))
    == ["Low flutes 25% loudness, 75% timing", "Unsettled: no clear lean"]
}

test "only ticked sets are counted, and with none there's no finding" {
  set_time_limit(120s)
  tab = at_menu()
  add_sets(tab, [:a, :t, :t])
  tab.click(tick(3))
  expect_chart(tab, "2 sets", 100, :timing)
  reload_to_logbook(tab)
  expect_chart(tab, "2 sets", 100, :timing)
  expect dots(tab, "low") == [100, 100]
  for row in [1, 2] { tab.click(tick(row)) }
  expect tab.texts(css(".combined"))
    == ["No sets are counted. Tick one to see your combined chart."]
  expect column(tab, 2) == ["100% timing", "100% timing", "75% timing"]
  tab.click(tick(3))
  expect_chart(tab, "1 set", 75, none)
}

test "opposite sets don't average out to both clues, until enough others bear that out" {
  set_time_limit(120s)
  tab = at_menu()
  add_sets(tab, [:t, :l])
  expect_chart(tab, "2 sets", 50, none)
  add_sets(tab, List.filled(5, Sample.z))
  expect_chart(tab, "7 sets", 50, none)
  add_sets(tab, [:z])
  expect_chart(tab, "8 sets", 50, :both)
}

test "a 21st whole set drops the oldest, and fifteen answers change nothing" {
  set_time_limit(120s)
  tab = at_menu()
  add_sets(tab, [Sample.l] + List.filled(19, Sample.t))
  expect_chart(tab, "20 sets", 95, :timing)
  expect tab.is_visible("The logbook keeps your latest 20 crosswinds. One more drops the oldest.")

  before = tab.screen()
  choose(tab, "Play a crosswind")
  for _ in 0..2 * 15 { press_key(tab, "enter") }

  choose(tab, "Menu")
  tab.click("Leave")
  choose(tab, "See my logbook")
  expect tab.screen() == before

  add_sets(tab, [:t])
  expect_chart(tab, "20 sets", 100, :timing)
  expect column(tab, 2) == List.filled(20, Text("100% timing"))
  tab.click(tick(20))
  expect not tab.is_checked(tick(20)) and tab.is_checked(tick(19))
  expect_chart(tab, "19 sets", 100, :timing)
}

test "a logbook of the first releases keeps its best, and its chart becomes one set, just once" {
  set_time_limit(120s)
  tab = upgraded_in_honolulu(earlier_logbook())
  expect tab.is_visible("Your best is 612 of 800")
  choose(tab, "See my logbook")
  expect column(tab, 1) == ["Earlier"] and column(tab, 2) == ["75% timing"]
  expect_chart(tab, "1 set", 75, none)
  add_sets(tab, [:t])
  reload_to_logbook(tab)
  expect column(tab, 2) == ["100% timing", "75% timing"]
  expect_chart(tab, "2 sets", 88, none)
  choose(tab, "Menu")
  expect tab.is_visible("Your best is 612 of 800")
}

const finish_ms = 1_799_525_707_000

test "the download has every answer of every kept set, in the order played"
    with Clock = FakeClock { ms: finish_ms - 600_000 } {
  set_time_limit(120s)
  tab = upgraded_in_honolulu(earlier_logbook())
  choose(tab, "Crosswind")
  var played = List<Text>()
  for kite in 1..=16 {
    wait(if kite < 16 { a_moment } else { Moment.from_ms(finish_ms + 700) - Clock.now() })
    (flute, clues) = ((heard().hum else panic("a kite is humming")).flute, heard_clues())
    (pointed, lean) = if flute == :low { (clues.timing, 100) } else { (clues.loudness, 0) }
    played.push(
      "2,2027-01-09T20:15:07Z,yes,{kite},{flute.name},{clues.timing},{clues.loudness},{pointed},{lean}"
    )
    steer(tab, pointed)
    tab.press("enter")
    choose(tab, if kite < 16 { "Next kite" } else { "See my chart" })
  }

  choose(tab, "See my logbook")
  tab.click(tick(2))
  tab.click("Download my answers")
  expect tab.downloads().map(file => file.name) == ["kite-answers.csv"]
  lines = tab.downloads()[0].text().lines().map(line => Text(line))
  expect lines.size == 1 + 32 and lines[17..] == played
  expect lines[..3] == [
    "set,finished,counted,kite,flute,timing_deg,loudness_deg,pointed_deg,lean_percent",
    "1,,no,1,low,-30,30,30,0",
    "1,,no,2,high,-30,30,30,0",
  ]
  expect lines[15] == "1,,no,15,low,30,-60,30,100"
}

test "a tab that still has an earlier release open can't undo what's been saved since" {
  set_time_limit(120s)
  tab = upgraded_in_honolulu(earlier_logbook())
  play(tab, :t)
  tab.store(:local, "logbook", saved_logbook(0, []))
  reload_to_logbook(tab)
  expect column(tab, 2) == ["100% timing", "75% timing"]
}

test "the logbook works by keyboard, and coming back from a set keeps its place" {
  tab = at_menu()
  tab.store(:local, "listeners", saved_roster(["Me"], [:a, :t, :t]))
  tab.press_in("See my logbook", "enter")
  for key in ["tab", "tab", "enter"] { tab.press(key) }
  expect tab.downloads().size == 1

  // The table takes the focus, and then each row's button and its tick do.
  for _ in 0..1 + 3 * 2 { tab.press("tab") }
  tab.press("space")
  expect_chart(tab, "2 sets", 100, :timing)
  for key in ["shift+tab", "enter"] { tab.press(key) }
  expect tab.texts(css(".flute.low p"))[0] == "Low flutes 25% loudness, 75% timing"
  for key in ["tab", "tab", "enter"] { tab.press(key) }
  expect tab.is_focused(css("tbody tr:nth-child(3) button"))
}

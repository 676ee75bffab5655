import test_tabs { BrowserTab, css, open_blank_tab }
import ../player {
  Ears, at_menu, choose, open_set, pass_check, play, play_crosswind, reload_to_check, tick,
}
import ../samples { a_saved_chart, saved_logbook }
import ../speaker { Speaker }

with test_tabs, Speaker = Ears {}

fn column(tab: BrowserTab, number: Int) -> List<Text> { tab.texts(css("td:nth-child({number})")) }

// A test's clock starts just after 09:00 UTC on 1 March 2027.
test "sets are listed newest first, in local time, and each opens its own chart" {
  set_time_limit(120s)
  tab = open_blank_tab()
  tab.set_time_zone("Pacific/Honolulu")
  tab.store(:local, "logbook", saved_logbook(0, a_saved_chart()))
  tab.visit("/")
  tab.click("My headphones are on")
  choose(tab, "That's comfortable")
  pass_check(tab)
  play(tab, :a)
  choose(tab, "See my logbook")
  expect column(tab, 1) == ["Feb 28, 2027, 11:00 PM", "Earlier"]
  expect column(tab, 2) == ["75% timing", "100% timing"]
  expect column(tab, 3) == ["0% timing", "0% timing"]
  for (row, percentages) in [(1, "25% loudness, 75% timing"), (2, "0% loudness, 100% timing")] {
    open_set(tab, row)
    expect tab.texts(css(".flute.low p"))[0] == "Low flutes {percentages}"
    expect tab.count(css(".flute.low i")) == 8
    choose(tab, "See my logbook")
  }
}

test "a crosswind's chart leads on to the logbook, where its tick starts on and is remembered" {
  set_time_limit(120s)
  tab = at_menu()
  play(tab, :t)
  choose(tab, "Crosswind")
  play_crosswind(tab, (_, _) => 0)
  choose(tab, "See my logbook")
  expect tab.is_checked(tick(1)) and tab.is_checked(tick(2))
  expect tab.name_of(tick(2)) == "Count this set"
  tab.click(tick(2))
  reload_to_check(tab)
  pass_check(tab)
  choose(tab, "See my logbook")
  expect tab.is_checked(tick(1)) and not tab.is_checked(tick(2))
}

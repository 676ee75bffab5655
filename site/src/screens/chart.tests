import test_tabs { BrowserTab, css, wait }
import ../clues { Clues }
import ../player {
  Ears, at_menu, choose, dots, go_to_check, heard, kept_sets, left_of, let_page_settle,
  open_newest_set, play_crosswind, press_key, reload, reload_to_menu, total_as_best,
}
import ../samples { a_saved_chart, saved_answer, saved_logbook, saved_roster }
import ../speaker { Speaker }

with test_tabs, Speaker = Ears {}

// This listener points 20° toward timing for low flutes, and 30° toward loudness for high ones.
// With timing at 30, 45, 60 and 30, and loudness at -30, -45, -30 and -60, that's 50/60, 65/90,
// 50/90 and 80/90 of the way to timing for the low, and 0, 15/90, 0 and 30/90 for the high.
test "the chart shows each answer and each average, as worked out by hand" {
  set_time_limit(120s)
  tab = at_menu()
  choose(tab, "Crosswind")
  var played = List<Clues>()
  play_crosswind(tab, (flute, clues) => {
    played.push(clues)
    toward_timing = if clues.timing > 0 { 1 } else { -1 }
    toward_timing * (if flute == :low { 20 } else { -30 })
  })

  expect played.count(clues => clues.timing < 0 < clues.loudness) == 8
  expect played.count(clues => clues.loudness < 0 < clues.timing) == 8
  expect tab.texts(css("h2")) == ["You trust timing for low flutes, and loudness for high ones."]
  expect tab.texts(css(".flute p"))
    == ["High flutes 87% loudness, 13% timing", "Low flutes 25% loudness, 75% timing"]
  expect tab.texts(css(".axis > *")) == ["← Loudness", "Both", "Timing →"]
  expect dots(tab, "low") == [56, 56, 72, 72, 83, 83, 89, 89]
  expect dots(tab, "high") == [0, 0, 0, 0, 17, 17, 33, 33]
  expect left_of(tab, ".flute.low .average") == 75 and left_of(tab, ".flute.high .average") == 13
  expect heard().hum is none

  choose(tab, "Measure again")
  expect tab.texts(css(".progress"))[0].starts_with("Kite 1 of 16")
}

test "README.md's first chart comes out as it's shown there" {
  set_time_limit(120s)
  tab = at_menu()
  choose(tab, "Crosswind")
  for _ in 0..2 * 16 {
    wait(1s)
    tab.press("enter")
  }

  expect tab.texts(css("h2, .flute p")) == [
    "You trust both clues about equally for low and high flutes alike.",
    "High flutes 50% loudness, 50% timing",
    "Low flutes 50% loudness, 50% timing",
  ]
}

test "the last chart outlasts a reload and an abandoned set, and leaves the best score alone" {
  set_time_limit(120s)
  tab = at_menu()
  tab.store(:local, "logbook", `{"best_points": 512}`)
  expect kept_sets(tab) == 0
  choose(tab, "Crosswind")
  play_crosswind(tab, (_, _) => 0)
  choose(tab, "Measure again")
  press_key(tab, "enter")
  reload_to_menu(tab)
  expect tab.is_visible("Your best is 512 of 800")
  open_newest_set(tab)
  expect tab.texts(css("h2"))
    == ["You trust both clues about equally for low and high flutes alike."]
  expect dots(tab, "low") == [33, 33, 50, 50, 50, 50, 67, 67]
}

test "a set ends in its own chart, even if the storage is full or another tab then saves one" {
  set_time_limit(120s)
  tab = at_menu()
  choose(tab, "Crosswind")
  tab.set_storage_full(each(false, true))
  play_crosswind(tab, (_, _) => 0)
  own: List<Text> = ["You trust both clues about equally for low and high flutes alike."]
  expect tab.texts(css("h2")) == own
  tab.set_storage_full(false)
  tab.store(:local, "listeners", saved_roster(["Me"], [:t]))
  expect tab.texts(css("h2")) == own
}

test "two tabs that play at the same time keep each other's results" {
  set_time_limit(120s)
  (flying, measuring) = (at_menu(), at_menu())
  for tab in [flying, measuring] { tab.set_frame_rate(5) }
  choose(flying, "Night flight")
  choose(measuring, "Crosswind")
  for round in 1..=8 {
    let_page_settle()
    flying.press("enter")
    for _ in 0..4 {
      wait(2s)
      measuring.press("enter")
    }

    flying.click(if round < 8 { "Next kite" } else { "Light them all" })
  }

  best = total_as_best(flying)
  for tab in [flying, measuring] {
    choose(tab, "Menu")
    expect tab.is_visible(best) and kept_sets(tab) == 1
  }
}

test "a saved chart is shown until another tab clears it" {
  tab = at_menu()
  tab.store(:local, "logbook", saved_logbook(800, a_saved_chart()))
  expect tab.is_visible("Your best is 800 of 800")
  open_newest_set(tab)
  expect tab.texts(css("h2")) == ["You trust timing for low flutes, and loudness for high ones."]
  tab.store(:local, "logbook", "\{}")
  expect tab.texts(css("h2")) == ["There aren't enough answers for a chart."]
}

test "a saved logbook that breaks a rule is set aside, and not shown" {
  text = each(
    saved_logbook(99999, []),
    saved_logbook(0, [saved_answer("low", 30, -30, 0)]),
    saved_logbook(0, [saved_answer("low", 30, -30, 30), saved_answer("high", 30, -30, 30)]),
    saved_logbook(0, [saved_answer("low", 30, 30, 0)]),
    saved_logbook(0, a_saved_chart().map(answer => answer.replace("-45", "45"))),
  )
  tab = at_menu()
  tab.store(:local, "logbook", text)
  expect tab.is_visible("Eight kites, scored") and kept_sets(tab) == 0
  reload_to_menu(tab)
  expect tab.is_visible("Eight kites, scored") and kept_sets(tab) == 0
}

test "a finished set is saved over a logbook that was set aside, whose text is kept" {
  set_time_limit(120s)
  (key, text, kept_under) = each(
    ("logbook", saved_logbook(99999, []), "logbook"),
    ("listeners", `{"listeners":{}}`, "listeners.unread"),
  )
  tab = at_menu()
  tab.store(:local, key, text)
  choose(tab, "Crosswind")
  play_crosswind(tab, (_, _) => 0)
  choose(tab, "Menu")
  expect tab.is_visible("Eight kites, scored") and kept_sets(tab) == 1
  expect tab.stored(:local, kept_under) == text
}

test "a crosswind outlasts a reload at its last lanterns" {
  set_time_limit(120s)
  tab = at_menu()
  choose(tab, "Crosswind")
  while not tab.is_visible("See my chart") { press_key(tab, "enter") }

  reload_to_menu(tab)
  expect kept_sets(tab) == 1
}

test "the browser asks before a reload throws an answer away" {
  tab = at_menu()
  choose(tab, "Crosswind")
  press_key(tab, "enter")
  reload(tab)
  go_to_check(tab)
  expect tab.browser_messages() == ["Leave site?"]
}

// Answers every high flute at its loudness clue. `in_pair` answers the two low flutes whose clues
// are both 30° out, and `otherwise` the other six.
fn chart_after(in_pair: fn(Clues) -> Int, otherwise: fn(Clues) -> Int) -> BrowserTab {
  tab = at_menu()
  choose(tab, "Crosswind")
  play_crosswind(tab, (flute, clues) => {
    if flute == :high { return clues.loudness }
    is_in_pair = clues.timing.abs() == 30 and clues.loudness.abs() == 30
    if is_in_pair { in_pair(clues) } else { otherwise(clues) }
  })

  tab
}

const low_is_unsettled =
  "There's no clear lean for low flutes, and you trust loudness for high ones."

test "one pair that goes the other way leaves its flute with no clear lean, also once it's saved" {
  set_time_limit(120s)
  tab = chart_after(clues => clues.loudness, clues => clues.timing)
  expect tab.texts(css("h2")) == [low_is_unsettled]
  expect tab.texts(css(".flute p")) == [
    "High flutes 100% loudness, 0% timing",
    "Low flutes 25% loudness, 75% timing",
    "Unsettled: no clear lean",
  ]
  expect dots(tab, "low") == [0, 0, 100, 100, 100, 100, 100, 100]
  expect left_of(tab, ".flute.low.unsettled .average") == 75

  shown = tab.texts(css("figure"))
  reload_to_menu(tab)
  open_newest_set(tab)
  expect tab.texts(css("figure")) == ["Me · Mar 1, 2027, 9:00 AM {shown[0]}"]
}

// A bearing this many degrees from the middle, on timing's side.
fn toward_timing(clues: Clues, degrees: Int) -> Int {
  if clues.timing > 0 { degrees } else { -degrees }
}

test "a pair at 55 doesn't bear timing out, and one at 57 does" {
  set_time_limit(120s)
  (degrees, headline) =
    each((3, low_is_unsettled), (4, "You trust timing for low flutes, and loudness for high ones."))
  tab = chart_after(clues => toward_timing(clues, degrees), clues => clues.timing)
  expect tab.texts(css("h2")) == [headline] and tab.count(css(".unsettled")) == Int(degrees == 3)
  expect tab.texts(css(".flute.low p"))[0] == "Low flutes 11% loudness, 89% timing"
}

const low_trusts_both =
  "You trust both clues about equally for low flutes, and loudness for high ones."

test "a pair at 70 bears both clues out, and one at 72 doesn't" {
  set_time_limit(120s)
  (degrees, headline, row) = each(
    (12, low_trusts_both, "Low flutes 45% loudness, 55% timing"),
    (13, low_is_unsettled, "Low flutes 44% loudness, 56% timing"),
  )
  tab = chart_after(clues => toward_timing(clues, degrees), _ => 0)
  expect tab.texts(css("h2")) == [headline] and tab.count(css(".unsettled")) == Int(degrees == 13)
  expect tab.texts(css(".flute.low p"))[0] == row
}

test "pointing 20° right for every low flute is trusting both clues" {
  set_time_limit(120s)
  tab = chart_after(_ => 20, _ => 20)
  expect tab.texts(css("h2")) == [low_trusts_both]
  expect tab.texts(css(".flute.low p")) == ["Low flutes 50% loudness, 50% timing"]
}

test "just the flutes with no clear lean are marked, and only then is it called common" {
  (is_low_clear, is_high_clear, headline) = each(
    (true, true, "You trust timing for low flutes, and loudness for high ones."),
    (false, true, low_is_unsettled),
    (true, false, "You trust timing for low flutes, and there's no clear lean for high ones."),
    (false, false, "There's no clear lean for either low or high flutes."),
  )
  var chart = a_saved_chart()
  if not is_low_clear { chart[0] = saved_answer("low", -30, 30, 30) }
  if not is_high_clear { chart[1] = saved_answer("high", -30, 30, -30) }
  tab = at_menu()
  tab.store(:local, "logbook", saved_logbook(0, chart))
  open_newest_set(tab)
  expect tab.texts(css("h2")) == [headline]
  expect tab.has_text(css(".flute.low"), "Unsettled: no clear lean") != is_low_clear
  expect tab.has_text(css(".flute.high"), "Unsettled: no clear lean") != is_high_clear
  expect tab.is_visible(
    "It's common to find no clear lean, since eight kites for each flute are few to go on. "
      + "Another set may help."
  ) != (is_low_clear and is_high_clear)
}

// Words in the sky have to be whole, and clear of what's drawn there. So do names and the logbook.
import test_tabs { BoundingBox, BrowserTab, css, role, wait }
import ../flute { Flute }
import ../player {
  Ears, at_menu, choose, fly_to_summary, go_to_menu, heard_clues, horizon, let_page_settle,
  open_page, open_set, press_key, steer, tick,
}
import ../samples { Sample, answered, saved_listeners, saved_roster, saved_set }
import ../speaker { Speaker }

with test_tabs, Speaker = Ears {}

test "on an upright phone, Practice's labels are whole at 90°" {
  tab = at_menu()
  tab.resize(390, 760)
  choose(tab, "Practice")
  tab.click("Opposed")
  steer(tab, 90)
  for label in tab.bounding_boxes(css(".clue span")) {
    expect label.x >= 0.0 and label.x + label.width <= 390.0
  }
}

test "on a phone on its side, the summary's scores are clear of its kites" {
  set_time_limit(120s)
  tab = at_menu()
  tab.resize(760, 390)
  fly_to_summary(tab)
  kites = tab.bounding_boxes(css(".kite"))
  for score in tab.bounding_boxes(css(".found b")) {
    expect not kites.any(kite => kite.overlaps(score))
  }
}

const sizes = [(390, 760), (760, 390), (1280, 760)]

fn is_within(box: BoundingBox, frame: BoundingBox) -> Bool {
  frame.x <= box.x <= frame.x + frame.width - box.width
    and frame.y <= box.y <= frame.y + frame.height - box.height
}

// Each of the words is inside the sky, and touches no figure, lantern or other word.
fn expect_legible(tab: BrowserTab, selector: Str) {
  sky = tab.bounding_box(css(".sky"))
  words = tab.bounding_boxes(css(selector))
  drawings = tab.bounding_boxes(css(".sky :is(.kite, i, .listener > *)"))
  for word in words {
    expect is_within(word, sky)
    expect drawings.filter(drawing => drawing.overlaps(word)) == []
    expect words.count(other => other.overlaps(word)) == 1
  }
}

test "Practice's labels can be read right across the sky, in each mode and at each size" {
  set_time_limit(120s)
  (width, height) = each(sizes)
  tab = at_menu()
  tab.resize(width, height)
  choose(tab, "Practice")
  for mode in ["Timing only", "Loudness only", "Opposed"] {
    tab.click(mode)
    for bearing in -90..=90 by 10 {
      tab.point_at(horizon, F64(width) * (0.5 + F64(bearing) / 196.0), 20.0)
      expect_legible(tab, ".clue span")
    }
  }
}

test "a crosswind's labels can be read at each size, with the answer at either clue" {
  tab = at_menu()
  choose(tab, "Crosswind")
  let_page_settle()
  clues = heard_clues()
  steer(tab, if each(true, false) { clues.timing } else { clues.loudness })
  tab.press("enter")
  for (width, height) in sizes {
    tab.resize(width, height)
    expect_legible(tab, ".clue span")
    you = BoundingBox { ..tab.bounding_box(css(".pointed")), height: 22.0 }
    expect not tab.bounding_boxes(css(".clue > *")).any(part => part.overlaps(you))
  }
}

test "the summary's scores can be read at each size, however near its kites begin" {
  set_time_limit(120s)
  tab = at_menu()
  fly_to_summary(tab)
  for (width, height) in sizes {
    tab.resize(width, height)
    expect_legible(tab, ".found b")

    // A side has four kites, so any that are fewer than four apart could be one above the other.
    (scores, kites) = (tab.bounding_boxes(css(".found b")), tab.bounding_boxes(css(".kite")))
    for i, score in scores {
      for near in max(i - 3, 0)..min(i + 4, 8) {
        if near == i { continue }
        for other in [scores[near], kites[near]] {
          expect not score.overlaps(BoundingBox { ..other, x: score.x })
        }
      }
    }
  }
}

test "a kite's lanterns mark the start and the end as time, and say which trail is the player's" {
  set_time_limit(120s)
  (side, aim) = each((-1, 90), (1, -90), (1, 0))
  tab = at_menu()
  tab.set_frame_rate(5)
  choose(tab, "Night flight")
  loop {
    let_page_settle()
    steer(tab, aim)
    tab.press("enter")
    wait(1s)
    expect tab.count(css(".moment")) == 0
    wait(7s)
    if side * heard_clues().timing > 0 { break }
    tab.click("Next kite")
  }

  expect tab.texts(css(".time")) == ["End: 7 seconds", "Start: 0 seconds"]
  expect tab.texts(css(".yours")) == ["Your trail is the green line"]
  for (width, height) in sizes {
    tab.resize(width, height)
    expect_legible(tab, ".moment span")
    expect (tab.bounding_box(css(".end .time")).x > F64(width / 2)) == (side < 0)

    // Each line runs through that end of the player's trail.
    (start, end) = (tab.bounding_box(css(".start")), tab.bounding_box(css(".end")))
    ends = tab.bounding_boxes(css(".firefly")).map(dot => dot.y + dot.height / 2.0)
    expect ends[0].is_near(start.y, 1.0) and ends[1].is_near(end.y + end.height, 1.0)
  }
}

// Opens the page for listeners whose names are as wide as Latin letters get.
fn crowded(width: Int, height: Int, listeners: Int, sets: [Sample]) -> BrowserTab {
  names = List.filled_by(listeners, i => "W".repeat(22) + i.zero_pad(2))
  open_page(listeners: saved_roster(names, sets), size: (width, height))
}

// Each match is inside the frame, holds all of its words and touches no other.
fn expect_whole(tab: BrowserTab, selector: Str, frame: BoundingBox) {
  boxes = tab.bounding_boxes(css(selector))
  expect not tab.overflows_horizontally(css("html, {selector}"))
  expect boxes.filter(box => not is_within(box, frame)) == []
  expect boxes.all(box => boxes.count(other => other.overlaps(box)) == 1)
}

test "thirty long names fit the welcome screen, its questions and the menu, at each size" {
  set_time_limit(120s)
  (width, height) = each(sizes)
  window = BoundingBox { x: 0.0, y: 0.0, width: F64(width), height: F64(height) }
  tab = crowded(width, height, 30, [])
  choose(tab, "Add")
  expect_whole(tab, "h1, p, button, #who-asks", window)

  choose(tab, css("#who"))
  expect not tab.overflows_horizontally(css("[role=listbox], [role=option]"))
  tab.press("end")
  wait(1s)
  expect_whole(tab, "[role=option]:focus", window)
  tab.press("enter")
  expect tab.texts(css("#who")) == ["W".repeat(22) + "29"]

  for question in ["Rename", "Remove"] {
    choose(tab, question)
    wait(1s)
    expect_whole(tab, "dialog", window)
    expect_whole(tab, "dialog :is(h2, button)", tab.bounding_box(css("dialog")))
    tab.press("escape")
  }

  go_to_menu(tab)
  expect_whole(tab, "p, button", window)
}

test "a logbook of twenty sets is whole at each size, and a tick doesn't move its rows" {
  set_time_limit(120s)
  (width, height) = each(sizes)
  tab = crowded(width, height, 1, [Sample.t, Sample.l] + List.filled(18, Sample.z))
  go_to_menu(tab)
  choose(tab, "See my logbook")
  wait(2s)
  expect_whole(tab, "h2, figure, .buttons button, .sets", tab.bounding_box(css("main")))
  expect_whole(tab, "h2, .moon", tab.bounding_box(css("main")))
  expect_whole(tab, "figure :is(h3, p, .axis, figcaption)", tab.bounding_box(css("figure")))
  expect_whole(tab, ".sets :is(button, label)", tab.bounding_box(css(".sets")))
  expect not tab.overflows_horizontally(css(".sets div, td"))
  expect tab.count(css(".flute.low i")) == 20 and tab.count(role(:checkbox)) == 20

  // The finding goes from both clues to no clear lean, then to timing, and then away.
  sky = tab.bounding_box(css(".sky")).height
  for row in 1..=20 {
    tab.click(tick(row))
    expect tab.bounding_box(css(".sky")).height == sky
  }
}

test "the notice of a removal leaves a round whole, and the horizon where it was" {
  (width, height) = each(sizes)
  tab = crowded(width, height, 1, [])
  go_to_menu(tab)
  choose(tab, "Crosswind")
  press_key(tab, "enter")
  ground = tab.bounding_box(css(".ground"))
  tab.store(:local, "listeners", saved_roster(["Bo"], []).replace(`"me"`, `"bo"`))
  expect tab.bounding_box(css(".ground")) == ground
  expect_whole(tab, ".bar, .removed, .sky", tab.bounding_box(css("main")))
  expect_legible(tab, ".clue span")
}

test "a set's chart opens with its name, its time and the way back in sight, from any row" {
  set_time_limit(120s)
  (width, height) = each(sizes)
  window = BoundingBox { x: 0.0, y: 0.0, width: F64(width), height: F64(height) }
  tab = crowded(width, height, 1, List.filled(20, Sample.a))
  choose(tab, "See my logbook")
  for row in [1, 20] {
    open_set(tab, row)
    wait(1s)
    expect_whole(tab, ".bar button, .source, h2", window)
    expect_whole(tab, ".source", tab.bounding_box(css("figure")))
    choose(tab, "See my logbook")
    wait(1s)
    expect_whole(tab, "tbody tr:nth-child({row}) button:focus", window)
  }
}

// A set for each pair of findings that the two flutes can be given.
fn sets_of_every_finding() -> List<Text> {
  Sample.all.flat_map(low => Sample.all.map(high => {
    answers = answered((flute, clues) => {
      sample = if flute == :low { low } else { high }
      sample.pointed(Flute.low, clues)
    })

    saved_set(answers, "2026-12-30T22:33:20Z")
  }))
}

test "the newest set is in sight without scrolling, and stays put, whatever the chart finds" {
  set_time_limit(120s)
  (width, height) = each((390, 760), (1280, 760))
  window = BoundingBox { x: 0.0, y: 0.0, width: F64(width), height: F64(height) }
  tab = open_page(listeners: saved_roster(["Ana"], [:a, :t, :t]), size: (width, height))
  choose(tab, "See my logbook")
  wait(2s)
  newest = tab.bounding_box(css("tbody tr:first-child"))
  expect is_within(newest, window)

  var findings = Set<Text>()
  for set in sets_of_every_finding() {
    tab.store(:local, "listeners", saved_listeners([("Ana", [set])]))
    findings.add(tab.texts(css("h3"))[0])
    expect_whole(tab, ".bar, h2, figure, .buttons button, tr", window)
    expect tab.bounding_box(css("tbody tr")).y == newest.y
  }

  expect findings.size == 16
}

// The list lies where the welcome screen's button was.
test "a double click on See my logbook opens the logbook, and presses nothing in it" {
  saved = saved_roster(["Ana"], [:a, :t, :t])
  tab = open_page(listeners: saved, size: each(sizes))
  button = tab.bounding_box("See my logbook")
  tab.point_at("See my logbook", button.width - 8.0, button.height / 2.0)
  for _ in 0..2 {
    tab.pointer_down()
    tab.pointer_up()
  }

  expect tab.texts(css("h2")) == ["Logbook for Ana"] and tab.stored(:local, "listeners") == saved
}

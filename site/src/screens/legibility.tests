// Words in the sky have to be whole, and clear of what's drawn there.
import test_tabs { BoundingBox, BrowserTab, css, wait }
import ../player { Ears, at_menu, choose, heard_clues, horizon, steer }
import ../speaker { Speaker }

with test_tabs, Speaker = Ears {}

fn fly_to_summary(tab: BrowserTab) {
  tab.set_frame_rate(5)
  choose(tab, "Night flight")
  for _ in 0..8 {
    wait(600ms)
    tab.press("enter")
    wait(8s)
    tab.press("enter")
  }
}

test "on an upright phone, Practice's labels are whole at 90°" {
  tab = at_menu()
  tab.resize(390, 760)
  choose(tab, "Practice")
  tab.click("Opposed")
  steer(tab, 90)
  for label in tab.bounding_boxes(css(".clue span")) {
    expect label.x >= 0.0 and label.x + label.width <= 390.0
  }
}

test "on a phone on its side, the summary's scores are clear of its kites" {
  set_time_limit(120s)
  tab = at_menu()
  tab.resize(760, 390)
  fly_to_summary(tab)
  kites = tab.bounding_boxes(css(".kite"))
  for score in tab.bounding_boxes(css(".found b")) {
    expect not kites.any(kite => kite.overlaps(score))
  }
}

const sizes = [(390, 760), (760, 390), (1280, 760)]

fn is_within(box: BoundingBox, frame: BoundingBox) -> Bool {
  frame.x <= box.x <= frame.x + frame.width - box.width
    and frame.y <= box.y <= frame.y + frame.height - box.height
}

// Each of the words is inside the sky, and touches no figure, lantern or other word.
fn expect_legible(tab: BrowserTab, selector: Str) {
  sky = tab.bounding_box(css(".sky"))
  words = tab.bounding_boxes(css(selector))
  drawings = tab.bounding_boxes(css(".sky :is(.kite, i, .listener > *)"))
  for word in words {
    expect is_within(word, sky)
    expect drawings.filter(drawing => drawing.overlaps(word)) == []
    expect words.count(other => other.overlaps(word)) == 1
  }
}

test "Practice's labels can be read right across the sky, in each mode and at each size" {
  set_time_limit(120s)
  (width, height) = each(sizes)
  tab = at_menu()
  tab.resize(width, height)
  choose(tab, "Practice")
  for mode in ["Timing only", "Loudness only", "Opposed"] {
    tab.click(mode)
    for bearing in -90..=90 by 10 {
      tab.point_at(horizon, F64(width) * (0.5 + F64(bearing) / 196.0), 20.0)
      expect_legible(tab, ".clue span")
    }
  }
}

test "a crosswind's labels can be read at each size, with the answer at either clue" {
  tab = at_menu()
  choose(tab, "Crosswind")
  wait(600ms)
  clues = heard_clues()
  steer(tab, if each(true, false) { clues.timing } else { clues.loudness })
  tab.press("enter")
  for (width, height) in sizes {
    tab.resize(width, height)
    expect_legible(tab, ".clue span")
    you = BoundingBox { ..tab.bounding_box(css(".pointed")), height: 22.0 }
    expect not tab.bounding_boxes(css(".clue > *")).any(part => part.overlaps(you))
  }
}

test "the summary's scores can be read at each size, however near its kites begin" {
  set_time_limit(120s)
  tab = at_menu()
  fly_to_summary(tab)
  for (width, height) in sizes {
    tab.resize(width, height)
    expect_legible(tab, ".found b")

    // A side has four kites, so any that are fewer than four apart could be one above the other.
    (scores, kites) = (tab.bounding_boxes(css(".found b")), tab.bounding_boxes(css(".kite")))
    for i, score in scores {
      for near in max(i - 3, 0)..min(i + 4, 8) {
        if near == i { continue }
        for other in [scores[near], kites[near]] {
          expect not score.overlaps(BoundingBox { ..other, x: score.x })
        }
      }
    }
  }
}

test "a kite's lanterns mark the start and the end as time, and say which trail is the player's" {
  set_time_limit(120s)
  (side, aim) = each((-1, 90), (1, -90), (1, 0))
  tab = at_menu()
  tab.set_frame_rate(5)
  choose(tab, "Night flight")
  loop {
    wait(600ms)
    steer(tab, aim)
    tab.press("enter")
    wait(1s)
    expect tab.count(css(".moment")) == 0
    wait(7s)
    if side * heard_clues().timing > 0 { break }
    tab.click("Next kite")
  }

  expect tab.texts(css(".time")) == ["End: 7 seconds", "Start: 0 seconds"]
  expect tab.texts(css(".yours")) == ["Your trail is the green line"]
  for (width, height) in sizes {
    tab.resize(width, height)
    expect_legible(tab, ".moment span")
    expect (tab.bounding_box(css(".end .time")).x > F64(width / 2)) == (side < 0)

    // Each line runs through that end of the player's trail.
    (start, end) = (tab.bounding_box(css(".start")), tab.bounding_box(css(".end")))
    ends = tab.bounding_boxes(css(".firefly")).map(dot => dot.y + dot.height / 2.0)
    expect ends[0].is_near(start.y, 1.0) and ends[1].is_near(end.y + end.height, 1.0)
  }
}

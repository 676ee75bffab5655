// A player for page tests, who knows only what the page shows and what it plays.
import test_tabs { BrowserTab, css, open_blank_tab, open_tab, role, wait }
import ./clues { Clues }
import ./flute { Flute }
import ./lean { Trust }
import ./samples { Sample }
import ./speaker { Speaker }
import ./synth { Mix }

pub data Ears {}

pub Ears is Speaker {
  fn start(self) -> Speaker.start { :started }
  fn play(self, _mix: Mix) {}
}

pub fn heard() -> Mix { Speaker.play.calls.last()?.args.mix else Mix {} }

// The label of the button that names the check's hum.
pub fn humming_ear() -> Str {
  match heard().hum?.place {
    some(:one_ear(:left)) => "Left"
    some(:one_ear(:right)) => "Right"
    some(:both_ears) => "Both"
    else => panic("the check isn't humming")
  }
}

// This is a little longer than the page takes to settle after a step, as presses.stet explains.
pub const a_moment = 600ms

pub fn let_page_settle() { wait(a_moment) }

// These two press a key or click after listening for a moment, as a person would.
pub fn press_key(tab: BrowserTab, key: Str) {
  let_page_settle()
  tab.press(key)
}

pub fn choose(tab: BrowserTab, label: Str) {
  let_page_settle()
  tab.click(label)
}

// Opens the page on a device like this. The first three are text that it has saved already.
pub fn open_page(
  listeners: Str? = none,
  logbook: Str? = none,
  last_listener: Str? = none,
  size: (Int, Int)? = none,
  has_touch: Bool = false,
  time_zone: Str? = none,
) -> BrowserTab {
  tab = open_blank_tab()
  if listeners is some(text) { tab.store(:local, "listeners", text) }
  if logbook is some(text) { tab.store(:local, "logbook", text) }
  if last_listener is some(text) { tab.store(:local, "last-listener", text) }
  if has_touch { tab.add_touch_screen() }
  if size is some((width, height)) { tab.resize(width, height) }
  if time_zone is some(zone) { tab.set_time_zone(zone) }
  tab.visit("/")
  tab
}

// The page mutes itself as it goes out of sight, and a test's speaker can't be reached from a page
// that's unloading. So this hides the tab first.
pub fn reload(tab: BrowserTab) {
  tab.hide()
  tab.reload()
  tab.show()
}

// This and `go_to_menu` start wherever the page asks for headphones.
pub fn go_to_check(tab: BrowserTab) {
  choose(tab, "My headphones are on")
  choose(tab, "That's comfortable")
}

pub fn pass_check(tab: BrowserTab) {
  for _ in 0..8 { choose(tab, humming_ear()) }
}

pub fn go_to_menu(tab: BrowserTab) {
  go_to_check(tab)
  pass_check(tab)
}

pub fn at_check() -> BrowserTab {
  tab = open_tab("/")
  go_to_check(tab)
  tab
}

pub fn at_menu() -> BrowserTab {
  tab = open_tab("/")
  go_to_menu(tab)
  tab
}

pub fn reload_to_menu(tab: BrowserTab) {
  reload(tab)
  go_to_menu(tab)
}

pub fn heard_clues() -> Clues {
  some(:sky(clues)) = heard().hum?.place else panic("no kite is humming")
  clues
}

pub const horizon = "Where you're pointing"

// Turns the beam with the arrow keys, each of which goes 2°, or 1° with Shift.
pub fn steer(tab: BrowserTab, bearing: Int) {
  from = tab.attribute(horizon, "aria-valuenow")?.to_int() else panic("the beam has no bearing")
  (key, degrees) = (if bearing < from { "left" } else { "right" }, (bearing - from).abs())
  for _ in 0..degrees / 2 { tab.press(key) }
  if degrees % 2 == 1 { tab.press("shift+{key}") }
}

// Flies a night flight from the menu, without moving the beam.
pub fn fly_to_summary(tab: BrowserTab) {
  tab.set_frame_rate(5)
  choose(tab, "Night flight")
  for _ in 0..8 {
    press_key(tab, "enter")
    wait(8s)
    tab.press("enter")
  }
}

// What the menu should say once the flight whose summary is open has become the best.
pub fn total_as_best(tab: BrowserTab) -> Text {
  "Your best is {tab.texts(css("h2"))[0].replace(" points", "")}"
}

// Answers all sixteen kites of a crosswind.
pub fn play_crosswind(tab: BrowserTab, listener: fn(Flute, Clues) -> Int) {
  for round in 1..=16 {
    let_page_settle()
    hum = heard().hum else panic("no kite is humming")
    steer(tab, listener(hum.flute, heard_clues()))
    tab.press("enter")
    choose(tab, if round < 16 { "Next kite" } else { "See my chart" })
  }
}

// These two start at the menu. This one ends there too.
pub fn kept_sets(tab: BrowserTab) -> Int {
  choose(tab, "See my logbook")
  count = tab.count(role(:checkbox))
  choose(tab, "Menu")
  count
}

pub fn open_newest_set(tab: BrowserTab) {
  choose(tab, "See my logbook")
  open_set(tab, 1)
}

// The logbook's rows count from 1, at the top.
pub fn open_set(tab: BrowserTab, row: Int) { choose(tab, css("tbody tr:nth-child({row}) button")) }

pub fn tick(row: Int) -> Text { css("tbody tr:nth-child({row}) input") }

// Plays a crosswind from the menu, and comes back there.
pub fn play(tab: BrowserTab, sample: Sample) {
  choose(tab, "Crosswind")
  play_crosswind(tab, (flute, clues) => sample.pointed(flute, clues))
  choose(tab, "Menu")
}

fn percent_in(text: Str) -> F64 {
  text.trim().to_float() else panic("{text} isn't a percentage")
}

// How far across something is drawn, from a style such as "left: 25%".
pub fn left_of(tab: BrowserTab, selector: Str) -> F64 {
  style = tab.attribute(css(selector), "style") else panic("{selector} has no style")
  (_, some(rest)) = style.cut_text("left:") else panic("{selector} has no left")
  percent_in(rest.cut('%').0)
}

// The sky is 196° across.
fn bearing_at(percent: F64) -> Int { ((percent - 50.0) * 1.96).round().to_int_clamped(-999, 999) }

pub fn drawn_at(tab: BrowserTab, selector: Str) -> Int { bearing_at(left_of(tab, selector)) }

// Each bearing on a line in the sky, from the bottom up.
pub fn drawn_through(tab: BrowserTab, selector: Str) -> List<Int> {
  points = tab.attribute(css(selector), "points") else panic("{selector} has no points")
  points.split(' ').list().map(point => bearing_at(percent_in(point.cut(',').0)))
}

pub fn dots(tab: BrowserTab, flute: Str) -> List<F64> {
  count = tab.count(css(".flute.{flute} i"))
  List.filled_by(count, i => left_of(tab, ".flute.{flute} i:nth-of-type({i + 1})")).sorted()
}

table combined_headline(low: Trust?) -> Str {
  none            => "There's no clear lean for low flutes, and you trust loudness for high ones."
  some(:timing)   => "You trust timing for low flutes, and loudness for high ones."
  some(:both)     => "You trust both clues about equally for low flutes, and loudness for high ones."
  some(:loudness) => "You trust loudness for low and high flutes alike."
}

// Reads the combined chart back, in which high flutes are always at loudness.
pub fn expect_chart(tab: BrowserTab, from: Str, timing: Int, low: Trust?) {
  var lines: List<Text> = [
    "Combined chart, from {from}",
    combined_headline(low),
    "High flutes 100% loudness, 0% timing",
    "Low flutes {100 - timing}% loudness, {timing}% timing",
  ]
  if low is none { lines.push("Unsettled: no clear lean") }
  expect tab.texts(css("figure :is(h3, p)")) == lines
  expect left_of(tab, ".flute.low .average") == F64(timing)
  expect tab.has_text(css("figcaption"), "another set may help") == (low is none)
}

pub const removed =
  "This listener was removed in another tab, so any set played here is filed under nobody."

// The rest start at the welcome screen.
pub fn chosen(tab: BrowserTab) -> Text { tab.texts(css("#who")).join("") }

pub fn listed(tab: BrowserTab) -> List<Text> {
  choose(tab, css("#who"))
  names = tab.texts(role(:option))
  tab.press("escape")
  names
}

pub fn rename(tab: BrowserTab, name: Str) {
  choose(tab, "Rename")
  tab.type("Name", name)
  tab.click("Save")
}

pub fn add_listener(tab: BrowserTab, name: Str) {
  choose(tab, "Add")
  tab.type("Name", name)
  tab.press("enter")
}

pub fn pick(tab: BrowserTab, name: Str) {
  choose(tab, css("#who"))
  choose(tab, role(:option, name))
}

pub fn remove(tab: BrowserTab, name: Str) {
  pick(tab, name)
  choose(tab, "Remove")
  choose(tab, "Remove listener")
}

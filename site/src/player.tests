// A player for page tests, who knows only what the page shows and what it plays.
import test_tabs { BrowserTab, open_tab, wait }
import ./speaker { Speaker }
import ./bearing { Side }
import ./synth { Mix }

pub data Ears {}

pub Ears is Speaker {
  fn start(self) -> Speaker.start { :started }
  fn play(self, _mix: Mix) {}
}

pub fn heard() -> Mix { Speaker.play.calls.last()?.args.mix else Mix {} }

pub fn humming_ear() -> Side {
  some(:one_ear(side)) = heard().hum?.place else panic("no hum is in just one ear")
  side
}

// Clicks after listening for a moment, as a person would.
pub fn choose(tab: BrowserTab, label: Str) {
  wait(600ms)
  tab.click(label)
}

pub fn at_check() -> BrowserTab {
  tab = open_tab("/")
  tab.click("My headphones are on")
  choose(tab, "That's comfortable")
  tab
}

pub fn pass_check(tab: BrowserTab) {
  for _ in 0..6 {
    choose(tab, if humming_ear() == :left { "Left" } else { "Right" })
  }
}

// The page mutes itself as it goes out of sight, and a test's speaker can't be reached from a page
// that's unloading. So this hides the tab first.
pub fn reload_to_check(tab: BrowserTab) {
  tab.hide()
  tab.reload()
  tab.show()
  tab.click("My headphones are on")
  choose(tab, "That's comfortable")
}

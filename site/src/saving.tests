// What becomes of changes that can't be saved.
import test_tabs { BrowserTab, css, open_blank_tab, open_tab, role }
import ./player { Ears, add_listener, choose, go_to_menu, pick, play, reload, tick }
import ./samples { Sample, saved_listeners, saved_set }
import ./screens/who { remove, removed }
import ./speaker { Speaker }

with test_tabs, Speaker = Ears {}

const warning = "Your changes couldn't be saved on this device."

// Ana has three saved sets, and Bo has one.
fn with_full_storage() -> BrowserTab {
  set = saved_set(Sample.t.answers(), "2027-01-04T20:15:07Z")
  tab = open_blank_tab()
  tab.store(:local, "listeners", saved_listeners([("Ana", [set, set, set]), ("Bo", [set])]))
  tab.visit("/")
  tab.set_storage_full(true)
  tab
}

// These three start at the welcome screen, and all but the first end there.
fn play_as(tab: BrowserTab, name: Str) {
  pick(tab, name)
  go_to_menu(tab)
  play(tab, :z)
}

fn play_and_dismiss(tab: BrowserTab, name: Str) {
  play_as(tab, name)
  dismiss(tab)
  choose(tab, "Change listener")
}

// Each listener's ticks, oldest first, as in "Bo -x" for an unticked set and a ticked one.
fn logbooks(tab: BrowserTab) -> List<Text> {
  choose(tab, css("#who"))
  names = tab.texts(role(:option))
  tab.press("escape")
  names.map(name => {
    pick(tab, name)
    choose(tab, "See my logbook")
    count = tab.count(role(:checkbox))
    ticks = List.filled_by(count, i => if tab.is_checked(tick(count - i)) { "x" } else { "-" })
    choose(tab, "Back")
    Text("{name} {ticks.join("")}".trim())
  })
}

fn dismiss(tab: BrowserTab) {
  expect tab.is_visible(warning)
  choose(tab, "Dismiss")
  expect not tab.is_visible(warning)
}

test "a second set that can't be saved brings the warning back, and a later tick saves both" {
  set_time_limit(120s)
  tab = with_full_storage()
  play_and_dismiss(tab, "Ana")
  play_as(tab, "Bo")
  expect tab.is_visible(warning)
  choose(tab, "Change listener")
  expect logbooks(tab) == ["Ana xxxx", "Bo xx"]
  tab.set_storage_full(false)
  choose(tab, "See my logbook")
  expect tab.is_visible(warning)
  choose(tab, tick(2))
  expect not tab.is_visible(warning)
  reload(tab)
  expect logbooks(tab) == ["Ana xxxx", "Bo -x"]
}

test "once there's room, a waiting set is saved beside a listener who was added in another tab" {
  set_time_limit(120s)
  first = with_full_storage()
  play_and_dismiss(first, "Ana")
  first.set_storage_full(false)
  second = open_tab("/")
  add_listener(second, "Cy")
  play_as(first, "Bo")
  expect not first.is_visible(warning)
  for tab in [second, first] {
    reload(tab)
    expect logbooks(tab) == ["Ana xxxx", "Bo xx", "Cy"]
  }
}

test "a waiting set doesn't hide its listener's removal in another tab, or bring them back" {
  set_time_limit(120s)
  tab = with_full_storage()
  play_as(tab, "Bo")
  dismiss(tab)
  choose(tab, "See my logbook")
  tab.set_storage_full(false)
  remove(open_tab("/"), "Bo")
  expect tab.texts(role(:alert)) == [removed] and tab.count(role(:checkbox)) == 0
  choose(tab, "Menu")
  choose(tab, "Change listener")
  play_as(tab, "Ana")
  reload(tab)
  expect logbooks(tab) == ["Ana xxxx"]
}

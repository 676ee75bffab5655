// What becomes of changes that can't be saved.
import random { Rng }
import test_tabs { BrowserTab, css, open_tab, role }
import ./player {
  Ears, add_listener, choose, chosen, fly_to_summary, go_to_menu, listed, open_page, open_set, pick,
  play, press_key, reload, remove, removed, rename, steer, tick, total_as_best,
}
import ./samples {
  a_saved_chart, answered, saved_ana_and_bo, saved_listeners, saved_logbook, saved_roster,
  saved_set,
}
import ./speaker { Speaker }

with test_tabs, Speaker = Ears {}

const warning = "Your changes couldn't be saved on this device."

fn with_full_storage() -> BrowserTab {
  tab = open_page(listeners: saved_ana_and_bo())
  tab.set_storage_full(true)
  tab
}

// These three start at the welcome screen, and the last two end there.
fn play_as(tab: BrowserTab, name: Str) {
  pick(tab, name)
  go_to_menu(tab)
  play(tab, :z)
}

fn play_and_dismiss(tab: BrowserTab, name: Str) {
  play_as(tab, name)
  dismiss(tab)
  choose(tab, "Change listener")
}

// Each listener's ticks, oldest first, as in "Bo -x" for an unticked set and a ticked one.
fn logbooks(tab: BrowserTab) -> List<Text> {
  listed(tab).map(name => {
    pick(tab, name)
    choose(tab, "See my logbook")
    count = tab.count(role(:checkbox))
    ticks = List.filled_by(count, i => if tab.is_checked(tick(count - i)) { "x" } else { "-" })
    choose(tab, "Back")
    Text("{name} {ticks.join("")}".trim())
  })
}

fn dismiss(tab: BrowserTab) {
  expect tab.is_visible(warning)
  choose(tab, "Dismiss")
  expect not tab.is_visible(warning)
}

test "a second set that can't be saved brings the warning back, and a later tick saves both" {
  set_time_limit(120s)
  tab = with_full_storage()
  play_and_dismiss(tab, "Ana")
  play_as(tab, "Bo")
  expect tab.is_visible(warning)
  choose(tab, "Change listener")
  expect logbooks(tab) == ["Ana xxxx", "Bo xx"]
  tab.set_storage_full(false)
  choose(tab, "See my logbook")
  expect tab.is_visible(warning)
  choose(tab, tick(2))
  expect not tab.is_visible(warning)
  reload(tab)
  expect logbooks(tab) == ["Ana xxxx", "Bo -x"]
}

test "once there's room, a waiting set is saved beside a listener who was added in another tab" {
  set_time_limit(120s)
  first = with_full_storage()
  play_and_dismiss(first, "Ana")
  first.set_storage_full(false)
  second = open_tab("/")
  add_listener(second, "Cy")
  play_as(first, "Bo")
  expect not first.is_visible(warning)
  for tab in [second, first] {
    reload(tab)
    expect logbooks(tab) == ["Ana xxxx", "Bo xx", "Cy"]
  }
}

test "a waiting set doesn't hide its listener's removal in another tab, or bring them back" {
  set_time_limit(120s)
  tab = with_full_storage()
  play_as(tab, "Bo")
  dismiss(tab)
  choose(tab, "See my logbook")
  tab.set_storage_full(false)
  remove(open_tab("/"), "Bo")
  expect tab.texts(role(:alert)) == [removed] and tab.count(role(:checkbox)) == 0
  choose(tab, "Menu")
  choose(tab, "Change listener")
  play_as(tab, "Ana")
  reload(tab)
  expect logbooks(tab) == ["Ana xxxx"]
}

test "putting the headphones on saves what's waiting, and brings no warning if it can't" {
  tab = with_full_storage()
  add_listener(tab, "Cy")
  dismiss(tab)
  has_room = each(false, true)
  tab.set_storage_full(not has_room)
  go_to_menu(tab)
  expect not tab.is_visible(warning) and in_storage(tab).size == if has_room { 3 } else { 2 }
}

test "a best flight that had to wait is saved once the headphones are on again" {
  set_time_limit(120s)
  tab = open_page(listeners: saved_ana_and_bo())
  add_listener(tab, "Cy")
  go_to_menu(tab)
  tab.set_storage_full(true)
  fly_to_summary(tab)
  best = total_as_best(tab)
  expect tab.is_visible(warning)
  tab.set_storage_full(false)
  for label in ["Menu", "Change listener", "My headphones are on"] { choose(tab, label) }
  expect not tab.is_visible(warning)
  reload(tab)
  expect chosen(tab) == "Cy"
  go_to_menu(tab)
  expect tab.is_visible(best)
  choose(tab, "Change listener")
  expect logbooks(tab) == ["Ana xxx", "Bo x", "Cy"]
}

test "a waiting set's chart stays its own when another tab saves a set for the same listener" {
  set_time_limit(120s)
  (first, second) = (with_full_storage(), open_tab("/"))
  play_as(first, "Bo")
  choose(first, "See my logbook")
  open_set(first, 1)
  first.set_storage_full(false)
  pick(second, "Bo")
  go_to_menu(second)
  play(second, :l)
  expect first.texts(css(".flute.low p")) == ["Low flutes 50% loudness, 50% timing"]
  choose(first, "See my logbook")
  expect first.texts(css("td:nth-child(2)")) == ["50% timing", "0% timing", "100% timing"]
}

test "a tick stays with its waiting set in a tab that slept through another's save" {
  set_time_limit(120s)
  tab = with_full_storage()
  play_as(tab, "Bo")
  choose(tab, "See my logbook")
  tab.set_storage_full(false)
  tab.store(:local, "listeners", saved_roster(["Ana", "Bo"], [:t, :l]), is_heard: false)
  choose(tab, tick(1))
  reload(tab)
  expect logbooks(tab) == ["Ana xx", "Bo xx-"]
}

test "the earlier logbook goes when its listener's removal is saved, and not before" {
  tab = open_page(logbook: saved_logbook(612, a_saved_chart()))
  tab.set_storage_full(true)
  add_listener(tab, "Bo")
  remove(tab, "Me")
  expect tab.stored_keys(:local) == ["logbook"]
  tab.set_storage_full(false)
  add_listener(tab, "Cy")
  expect tab.stored_keys(:local) == ["listeners"] and logbooks(tab) == ["Bo", "Cy"]
}

test "text that's damaged while a change is waiting is set aside" {
  tab = with_full_storage()
  add_listener(tab, "Cy")
  tab.set_storage_full(false)
  tab.store(:local, "listeners", "\{")
  add_listener(tab, "Di")
  reload(tab)
  expect logbooks(tab) == ["Ana xxx", "Bo x", "Cy", "Di"]
  expect tab.stored(:local, "listeners.unread") == "\{"
}

test "a new listener whose place is taken in another tab lasts, warned of, until one is free" {
  set_time_limit(120s)
  first = open_page(listeners: saved_roster(List.filled_by(29, i => "Pupil {i}"), []))
  first.set_storage_full(true)
  add_listener(first, "Cy")
  play_and_dismiss(first, "Cy")
  first.set_storage_full(false)
  second = open_tab("/")
  add_listener(second, "Di")
  rename(second, "Dee")
  pick(first, "Pupil 0")
  rename(first, "Ana")
  expect first.is_visible(warning) and logbooks(first)[28..] == ["Pupil 28", "Cy x"]
  expect in_storage(first)[0].0 == "Ana" and in_storage(first)[29].0 == "Dee"
  remove(first, "Pupil 28")
  expect not first.is_visible(warning) and logbooks(second)[28..] == ["Dee", "Cy x"]
}

// The rest of this file compares two tabs with a plain model, in which a change that can't be saved
// joins a queue. A set is known by where its first kite was pointed at.
data Record { id: Int, name: Text, sets: List<(Int, Bool)> = [] }
type Deed = add(name: Text) | rename(name: Text) | remove | play(set: Int) | count(set: Int, Bool)
data Change { id: Int, deed: Deed }

fn after(records: [Record], changes: [Change]) -> List<Record> {
  var now = records.list()
  for change in changes {
    if change.deed is :add(name) { now.push(Record { id: change.id, name }) }
    at = now.find_where(record => record.id == change.id) else continue
    match change.deed {
      :add(_) => {}
      :rename(name) => now[at].name = name
      :remove => _ = now.remove(at)
      :play(set) => now[at].sets.push((set, true))
      :count(set, is_counted) => for edit kept in now[at].sets {
        if kept.0 == set { kept.1 = is_counted }
      }
    }
  }

  now
}

fn would_undo(change: Change, saved: Change) -> Bool {
  change.id == saved.id and match change.deed {
    :remove => true
    :rename(_) => saved.deed is :rename(_)
    :count(set, _) => saved.deed is :count(same, _) and same == set
    else => false
  }
}

// Makes one change in a tab that shows these records. Ana is never removed, so someone is left.
fn change_something(tab: BrowserTab, records: [Record], step: Int, edit rng: Rng) -> Change {
  record = records[rng.below(records.size)]
  pick(tab, record.name)
  deed: Deed = match rng.below(8) {
    0 => {
      add_listener(tab, "New {step}")
      return Change { id: step, deed: :add("New {step}") }
    }
    1 => {
      rename(tab, "Name {step}")
      :rename("Name {step}")
    }
    2 if record.id != 0 => {
      remove(tab, record.name)
      :remove
    }
    3..=5 if not record.sets.is_empty() => {
      row = 1 + rng.below(min(record.sets.size, 2))
      for target in ["See my logbook", tick(row), "Back"] { choose(tab, target) }
      (set, is_counted) = record.sets[record.sets.size - row]
      :count(set, not is_counted)
    }
    else => {
      go_to_menu(tab)
      choose(tab, "Crosswind")
      steer(tab, step)
      for _ in 0..32 { press_key(tab, "enter") }

      for label in ["Menu", "Change listener"] { choose(tab, label) }
      :play(step)
    }
  }

  Change { id: record.id, deed }
}

fn as_listed(record: Record) -> Text {
  "{record.name} {record.sets.map(set => if set.1 { "x" } else { "-" }).join("")}".trim()
}

fn in_storage(tab: BrowserTab) -> List<(Text, List<(Int, Bool)>)> {
  kept = json.decode<Roster>(tab.stored(:local, "listeners") else "")
  kept.listeners.values().map(it => {
    (Text(it.name), it.logbook.sets.map(set => (Int(set.answers[0].pointed), set.is_counted)))
  })
}

type Turn = with_room | without_room | other_tab

const turns: List<Turn> = [:with_room, :without_room, :without_room, :other_tab, :other_tab]

test "each change is saved or warned of, waits for room, and undoes nothing from another tab" {
  set_time_limit(10m)
  var rng = random.new(each(0..8))
  set = saved_set(answered((_, _) => 0), "2027-01-04T20:15:07Z")
  first = open_page(listeners: saved_listeners([("Ana", [set]), ("Bo", [set])]))
  second = open_tab("/")
  var saved: List<Record> = [
    Record { id: 0, name: "Ana", sets: [(0, true)] },
    Record { id: 1, name: "Bo", sets: [(0, true)] },
  ]
  var queue = List<Change>()
  for step in 2..16 {
    turn = if step == 15 { Turn.with_room } else { turns[rng.below(turns.size)] }
    first.set_storage_full(turn == :without_room)
    if turn == :other_tab {
      change = change_something(second, saved, step, edit rng)
      saved = after(saved, [change])
      queue.retain(earlier => not would_undo(earlier, change))
    } else {
      change = change_something(first, after(saved, queue), step, edit rng)
      if change.deed == :remove { queue.retain(earlier => earlier.id != change.id) }
      queue.push(change)
      if turn == :with_room {
        saved = after(saved, queue)
        queue.clear()
      }

      if turn == :with_room or after(saved, queue) != saved {
        expect first.is_visible(warning) == (turn == :without_room)
      }

      if first.is_visible(warning) and rng.below(4) > 0 { dismiss(first) }
    }

    expect logbooks(first) == after(saved, queue).map(as_listed)
    expect in_storage(first) == saved.map(record => (record.name, record.sets))
  }
}

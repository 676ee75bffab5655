// Keeps the roster in the browser's storage, and holds on to changes that can't be saved yet.
import json
import storage
import ./listener { first_listener }
import ./logbook { Logbook }
import ./roster { Listeners, Roster }
import ./waiting { Waiting }

pub const roster_key = "listeners"

// Until the roster is first saved, it's just Me, with the logbook from before there were listeners.
// It has a key of its own, so that a tab that still has that release open can't overwrite it.
live earlier = storage.slot("logbook", Logbook())
live slot = storage.slot(roster_key, Roster(@earlier.value), shows_notice: false)

// Once a save has failed, the slot stops hearing other tabs, and its `change` can't get past what
// they save. So this stands in for it until everything is saved.
var waiting: Waiting? = none

pub live roster = @waiting?.shown else @slot.value
pub var is_warning = false

// Every change to a record comes through here, so each one is either saved or warned of.
pub fn change<E>(make_change: pure fn(edit Roster) fails E) fails E {
  if edit @waiting is some(waiting) {
    make_change(edit waiting.shown)
    retry()
  } else {
    base = @slot.change(it => {
      before = copy it.listeners
      make_change(edit it)
      before
    })

    if @slot.has_failed { @waiting = Waiting { base, shown: @slot.value } } else { tidy_up(base) }
  }

  @is_warning = @waiting is not none
}

// Saves what's waiting, if there's room.
pub fn retry() {
  catch_up()
  unsaved = copy @waiting else return
  @slot.set(if stored() is some(saved) { unsaved.added_to(saved) } else { unsaved.shown })
  if @slot.has_failed { return }
  tidy_up(unsaved.base)
  @waiting = unsaved.left_after(@slot.value)
  if @waiting is none { @is_warning = false }
}

// This saves nothing, or two tabs that were both waiting would save at the same moment.
pub fn catch_up() {
  if edit @waiting is some(waiting) and stored() is some(saved) { waiting.catch_up(saved) }
}

fn stored() -> Roster? { json.try_decode<Roster>(try Storage.get(:local, roster_key)) }

// The first listener's record began as the earlier logbook, which mustn't outlast them.
fn tidy_up(before: Listeners) {
  if before.has(first_listener) and not @slot.value.listeners.has(first_listener) {
    _ = Storage.set(:local, "logbook", none)
  }
}

pub fn dismiss_warning() { @is_warning = false }

// Keeps the roster in the browser's storage, and holds on to changes that can't be saved yet.
// This file says when those are merged and saved, and waiting.stet says how they're merged.
import json
import storage
import ./listener { first_listener }
import ./logbook { Logbook }
import ./roster { Listeners, Roster, Waiting }

pub const roster_key = "listeners"
const earlier_logbook_key = "logbook"

// Until the roster is first saved, it's just Me, with the logbook from before there were listeners.
// It has a key of its own, so that a tab that still has that release open can't overwrite it.
live earlier_logbook = storage.slot(earlier_logbook_key, Logbook())
live slot = storage.slot(roster_key, Roster(@earlier_logbook.value), shows_notice: false)

// Once a save has failed, the slot stops hearing other tabs, and its `change` can't get past what
// they save. So this stands in for it until everything is saved.
var waiting: Waiting? = none

pub live roster = @waiting?.shown else @slot.value
pub var is_warning = false

// Every change to a record comes through here, so each one is either saved or warned of.
pub fn change<E>(make_change: pure fn(edit Roster) fails E) fails E {
  if edit @waiting is some(waiting) {
    make_change(edit waiting.shown)
    retry()
  } else {
    base = @slot.change(saved => {
      base = copy saved.listeners
      make_change(edit saved)
      base
    })

    if @slot.has_failed {
      @waiting = Waiting { base, shown: @slot.value }
    } else {
      erase_earlier_logbook_if_owner_left(base)
    }
  }

  @is_warning = @waiting is not none
}

// Saves what's waiting, if there's room.
pub fn retry() {
  show_other_tabs_changes()
  unsaved = copy @waiting else return
  @slot.set(if read_saved() is some(saved) { unsaved.added_to(saved) } else { unsaved.shown })
  if @slot.has_failed { return }
  erase_earlier_logbook_if_owner_left(unsaved.base)
  @waiting = unsaved.left_after(@slot.value)
  if @waiting is none { @is_warning = false }
}

// This saves nothing, or two tabs that were both waiting would save at the same moment.
pub fn show_other_tabs_changes() {
  if edit @waiting is some(waiting) and read_saved() is some(saved) { waiting.rebase(saved) }
}

fn read_saved() -> Roster? { json.try_decode<Roster>(try Storage.get(:local, roster_key)) }

// The first listener's record began as the earlier logbook, which mustn't outlast them.
fn erase_earlier_logbook_if_owner_left(base: Listeners) {
  if base.has(first_listener) and not @slot.value.listeners.has(first_listener) {
    _ = Storage.set(:local, earlier_logbook_key, none)
  }
}

pub fn dismiss_warning() { @is_warning = false }

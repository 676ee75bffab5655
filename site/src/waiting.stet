// Changes that a tab couldn't save, which wait for room while other tabs go on saving.
import ./roster { Listeners, Roster }

// The changes are whatever turns `base`, which is saved, into what the tab shows.
pub data Waiting { base: Listeners, shown: Roster }

pub fn Waiting.added_to(self, saved: Roster) -> Roster { saved.merged(@base, @shown.listeners) }

// Takes in what other tabs have saved. If they've taken a place that one of this tab's new
// listeners needs, one of theirs stays out of its sight, so that its own lasts for the visit.
pub fn Waiting.catch_up(edit self, saved: Roster) {
  var base = copy saved.listeners, shown = @added_to(saved)
  for id, listener in @shown.listeners {
    if @base.has(id) or shown.listeners.has(id) { continue }
    theirs = shown.listeners.keys().last_where(other => not @shown.listeners.has(other))
      else panic("this tab's own listeners all fit")
    base.retain((other, _) => other != theirs)
    shown.leave_out(theirs)
    shown.admit(id, listener)
  }

  self = Waiting { base, shown }
}

// Only a new listener who found no place is still waiting once `saved` has been written.
pub fn Waiting.left_after(self, saved: Roster) -> Waiting? {
  if @shown.listeners.all((id, _) => saved.listeners.has(id)) { return none }
  var base = copy saved.listeners
  base.retain((id, _) => @shown.listeners.has(id))
  Waiting { base, shown: @shown }
}

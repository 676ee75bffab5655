// Changes that a tab couldn't save, which wait for room while other tabs go on saving.
//
// Three rosters take part, and have the same names here, in saving.stet and in `Logbook.merge`:
// - `base` is what was saved when this tab last looked.
// - `shown` is `base` with this tab's changes, so those are whatever differs between the two.
// - `saved` is what's saved by now, which is `base` with other tabs' changes.
part of roster

pub data Waiting { base: Listeners, shown: Roster }

// What this tab will save, once there's room.
pub fn Waiting.added_to(self, saved: Roster) -> Roster { merged(saved, @base, @shown.listeners) }

// Makes `saved` the base, and keeps this tab's changes on top of it. If other tabs have taken a
// place that one of this tab's new listeners needs, one of theirs stays out of its sight, so that
// its own lasts for the visit.
pub fn Waiting.rebase(edit self, saved: Roster) {
  var base = copy saved.listeners, shown = @added_to(saved)
  for id, listener in @shown.listeners {
    if @base.has(id) or shown.listeners.has(id) { continue }
    theirs = shown.listeners.keys().last_where(other => not @shown.listeners.has(other))
      else panic("this tab's own listeners all fit")
    base.retain((other, _) => other != theirs)
    shown.remove_unless_only(theirs)
    shown.put_if_room(id, listener)
  }

  self = Waiting { base, shown }
}

// Only a new listener who found no place is still waiting once `saved` has been written.
pub fn Waiting.left_after(self, saved: Roster) -> Waiting? {
  if @shown.listeners.all((id, _) => saved.listeners.has(id)) { return none }
  var base = copy saved.listeners
  base.retain((id, _) => @shown.listeners.has(id))
  Waiting { base, shown: @shown }
}

// Both this tab's changes and the others'. Where they clash, the saved ones stand.
fn merged(saved: Roster, base: Listeners, shown: Listeners) -> Roster {
  // Nobody goes unless this tab removed them, and no other has changed them.
  claim every id, listener in saved.listeners {
    result.listeners.has(id) or (base.get(id) == listener and not shown.has(id))
  }

  // Nobody who was removed elsewhere comes back.
  claim every id, _ in base { saved.listeners.has(id) or not result.listeners.has(id) }

  var roster = copy saved

  // One of this tab's changes can be in another's way: the only listener can't go until a new one
  // is in, and a name can't be taken until its owner has left it, as in a swap. The first pass
  // clears both, since it puts a new listener in and moves each renamed one off their old name, if
  // only to a numbered one. So the second can finish. The one exception is a wanted name that
  // itself looks numbered, like "Bo (2)", which may still be held and then gets a further number.
  for _ in 0..2 {
    for id, in_base in base {
      if not shown.has(id) and saved.listeners.get(id) == in_base { roster.remove_unless_only(id) }
    }

    for id, in_shown in shown {
      if base.get(id) is some(in_base) {
        if saved.name_of(id) == in_base.name { roster.rename_or_number(id, in_shown.name) }
      } else {
        roster.put_if_room(id, in_shown)
      }
    }
  }

  for id, in_shown in shown {
    if base.get(id) is some(in_base) and edit roster.listeners.get(id) is some(it) {
      it.logbook.merge(in_base.logbook, in_shown.logbook)
    }
  }

  roster
}

// `add`, `rename` and `remove` refuse what they can't do, and the listener is told why. A merge has
// nobody to tell, so its three steps do what they can.

// Unlike `add`, this brings a logbook, numbers a name that's taken, and can be done again.
fn Roster.put_if_room(edit self, id: ListenerId, listener: Listener) {
  claim changes_only(id, old self, self)
  claim if old @listeners.has(id) or old @listeners.size < 30 {
    @listeners.get(id) is some(admitted) and admitted.logbook == listener.logbook
  } else {
    identical(self, old self)
  }

  if @is_full() and not @listeners.has(id) { return }
  @listeners[id] = Listener { ..listener, name: @free_name(id, listener.name) }
}

fn Roster.rename_or_number(edit self, id: ListenerId, wanted: Name) {
  claim changes_only(id, old self, self) and @listeners.has(id) == old @listeners.has(id)

  if @name_of(id) == wanted { return }
  name = @free_name(id, wanted)
  if edit @listeners.get(id) is some(listener) { listener.name = name }
}

// This is public so that a claim in app.stet can say who may use it.
pub fn Roster.remove_unless_only(edit self, id: ListenerId) {
  claim changes_only(id, old self, self)
  claim not @listeners.has(id) or identical(self, old self)

  if @listeners.size > 1 { @listeners.retain((other, _) => other != id) }
}

// A name that's taken gets a number, as in "Cy (2)".
fn Roster.free_name(self, id: ListenerId, wanted: Name) -> Name {
  claim may_be_named(self, id, result)

  var typed: Text = wanted, number = 1
  loop {
    return @name_for(id, typed) catch _ {
      number += 1
      ending = " ({number})"
      typed = "{unicode.first_graphemes(wanted, longest_name - ending.size)}{ending}"
      continue
    }
  }
}

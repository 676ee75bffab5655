// Everyone who shares this browser, each with a name and a logbook, and the steps that they take.
// Merging two tabs' rosters is in waiting.stet.
import json { Json }
import unicode
import ./crosswind { Crosswind }
import ./flight { Flight }
import ./listener { ListenerId, Name, first_listener, longest_name }
import ./logbook { Logbook }

part waiting

const max_listeners = 30

pub data Listener { name: Name, logbook: Logbook }
pub Listener is Json

pub type Listeners = Map<ListenerId, Listener>

// The listeners are in the order that they were added. Saved text is tested against these claims as
// it's read.
pub type Roster { pub readonly listeners: Map<ListenerId, Listener> }
  claim 1 <= @listeners.size <= 30
  // allow(slow-guard): names are only compared once it's known that there are at most 30.
  claim every id, one in @listeners {
    every other_id, other in @listeners {
      id == other_id or unicode.name_key(one.name) != unicode.name_key(other.name)
    }
  }

pub Roster is Json { is_saved = true }

pub table Refusal | reason: Str {
  empty           | "A name needs at least one character."
  too_long        | "A name can have at most 24 characters."
  taken           | "Another listener has that name."
  full            | "There can be at most 30 listeners. Remove one first."
  only_listener   | "The only listener can't be removed."
  gone            | "That listener was removed in another tab."
}

pub fn Roster.new(logbook: Logbook) -> Roster {
  claim result.listeners.size == 1
  claim result.listeners.get(first_listener) is some(me)
    and me.name == "Me"
    and me.logbook == logbook

  var listeners = Map<ListenerId, Listener>()
  listeners[first_listener] = Listener { name: "Me", logbook }
  Roster { listeners }
}

// Whether everyone but this listener is just as they were, with nobody added or removed.
spec fn changes_only(id: ListenerId, was: Roster, now: Roster) -> Bool {
  every other: ListenerId {
    other == id or now.listeners.get(other) == was.listeners.get(other)
  }
}

spec fn may_be_named(roster: Roster, id: ListenerId, name: Str) -> Bool {
  1 <= unicode.grapheme_count(name) <= 24 and every other_id, other in roster.listeners {
    other_id == id or unicode.name_key(other.name) != unicode.name_key(name)
  }
}

pub fn Roster.is_full(self) -> Bool { @listeners.size == max_listeners }

pub fn Roster.name_of(self, id: ListenerId) -> Text? { @listeners.get(id)?.name }

// The welcome screen always has someone chosen, even if the one who was wanted has been removed.
pub fn Roster.nearest_to(self, wanted: ListenerId) -> ListenerId {
  claim @listeners.has(result)
  claim if @listeners.has(wanted) { result == wanted }

  if @listeners.has(wanted) { wanted } else { @listeners.keys()[0] }
}

// A listener's own name isn't in their way, so they can change just its case.
fn Roster.name_for(self, id: ListenerId, typed: Str) -> Name {
  trimmed = unicode.trim(typed)
  name = Name.of(trimmed)
    else fail if trimmed.is_empty() { Refusal.empty } else { Refusal.too_long }
  key = unicode.name_key(name)
  if @listeners.any((other_id, other) => other_id != id and unicode.name_key(other.name) == key) {
    fail Refusal.taken
  }

  name
}

pub fn Roster.add(edit self, id: ListenerId, typed: Str) {
  require not @listeners.has(id)

  claim succeeds == (old @listeners.size < 30 and may_be_named(old self, id, unicode.trim(typed)))
  claim changes_only(id, old self, self)
  claim if fails {
    identical(self, old self)
  } else {
    @listeners.get(id) is some(added)
      and added.name == unicode.trim(typed)
      and added.logbook.best_points is none
      and added.logbook.sets.is_empty()
  }

  if @is_full() { fail Refusal.full }
  name = @name_for(id, typed)
  @listeners[id] = Listener { name, logbook: Logbook() }
}

pub fn Roster.rename(edit self, id: ListenerId, typed: Str) {
  claim succeeds == (old @listeners.has(id) and may_be_named(old self, id, unicode.trim(typed)))
  claim changes_only(id, old self, self)
  claim if fails {
    identical(self, old self)
  } else {
    @listeners.get(id) is some(now)
      and (old @listeners).get(id) is some(was)
      and now.name == unicode.trim(typed)
      and now.logbook == was.logbook
  }

  if not @listeners.has(id) { fail Refusal.gone }
  name = @name_for(id, typed)
  if edit @listeners.get(id) is some(listener) { listener.name = name }
}

// Someone who has gone already needs no removing.
pub fn Roster.remove(edit self, id: ListenerId) {
  claim fails == (old @listeners.has(id) and old @listeners.size == 1)
  claim changes_only(id, old self, self)
  claim if fails { identical(self, old self) } else { not @listeners.has(id) }

  if not @listeners.has(id) { return }
  if @listeners.size == 1 { fail Refusal.only_listener }
  @listeners.retain((other, _) => other != id)
}

// A set goes to whoever passed the check for it, or to nobody if they've been removed.
pub fn Roster.file_flight(edit self, flight: Flight) {
  claim changes_only(flight.listener(), old self, self)
  claim match (old @listeners).get(flight.listener()) {
    some(was) => @listeners.get(flight.listener()) == with_flight(was, flight)
    none => identical(self, old self)
  }

  if edit @listeners.get(flight.listener()) is some(it) { it.logbook.add_flight(flight) }
}

pub fn Roster.file_crosswind(edit self, crosswind: Crosswind, finished: Moment) {
  claim changes_only(crosswind.listener(), old self, self)
  claim match (old @listeners).get(crosswind.listener()) {
    some(was) => @listeners.get(crosswind.listener()) == with_crosswind(was, crosswind, finished)
    none => identical(self, old self)
  }

  if edit @listeners.get(crosswind.listener()) is some(it) {
    it.logbook.add_crosswind(crosswind, finished)
  }
}

// A claim can't make a call that edits, so these two make it on a copy.
fn with_flight(listener: Listener, flight: Flight) -> Listener {
  var after = copy listener
  after.logbook.add_flight(flight)
  after
}

fn with_crosswind(listener: Listener, crosswind: Crosswind, finished: Moment) -> Listener {
  var after = copy listener
  after.logbook.add_crosswind(crosswind, finished)
  after
}

pub fn Roster.count_set(edit self, id: ListenerId, serial: Size, is_counted: Bool) {
  claim changes_only(id, old self, self) and @listeners.has(id) == old @listeners.has(id)

  if edit @listeners.get(id) is some(it) { it.logbook.count_set(serial, is_counted) }
}

// Someone who has been removed has an empty one.
pub fn Roster.logbook_of(self, id: ListenerId) -> Logbook {
  claim match @listeners.get(id) {
    some(listener) => result == listener.logbook
    none => result.best_points is none and result.sets.is_empty()
  }

  @listeners.get(id)?.logbook else Logbook()
}

// Reading is strict, but it never turns away what the page saved.
pub proof fn reads_back(roster: Roster) {
  claim json.try_decode<Roster>(json.encode(roster)) == roster
}

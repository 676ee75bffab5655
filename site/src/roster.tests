import random
import ./samples { a_pass, a_saved_chart, saved_logbook }

fn names(roster: Roster) -> List<Text> { roster.listeners.values().map(it => it.name) }

// Each listener's id is their first name.
fn with_listeners(added: [Text]) -> Roster {
  var roster = Roster(Logbook())
  for name in added { roster.add(ListenerId(name), name) }
  roster
}

const newcomer = ListenerId("newcomer")

test "a name is trimmed, and has up to 24 characters, however many bytes each takes" {
  name = each("B", "b".repeat(24), "ễ".repeat(24), "e\u{302}\u{303}".repeat(24), "🇻🇳".repeat(24))
  var roster = with_listeners([])
  roster.add(newcomer, " \u{a0}{name}\t\u{3000}")
  expect names(roster) == ["Me", name]
}

test "a name that's empty, too long or someone else's is refused, for adding and for renaming" {
  (typed, refusal) = each(
    (Text(""), Refusal.empty),
    ("   ", :empty),
    ("b".repeat(25), Refusal.too_long),
    ("ANA", :taken),
    (" ana ", :taken),
    ("ÉLOI", :taken),
    ("e\u{301}loi", :taken),
  )
  var roster = with_listeners(["Ana", "Éloi", "Bo"])
  roster.add(newcomer, typed) catch why { expect why == refusal }
  roster.rename(ListenerId("Bo"), typed) catch why { expect why == refusal }
  expect names(roster) == ["Me", "Ana", "Éloi", "Bo"]
}

test "a listener can change the case of their own name, and keeps their record" {
  logbook = json.decode_saved<Logbook>(saved_logbook(612, a_saved_chart()))
  var roster = Roster(logbook)
  roster.rename(first_listener, "ME")
  expect roster.listeners.values() == [Listener { name: "ME", logbook }]
}

test "a 31st listener is refused until another is removed" {
  var roster = with_listeners(List.filled_by(29, i => "Pupil {i}"))
  expect roster.add(newcomer, "Bo") fails Refusal.full
  roster.remove(first_listener)
  roster.add(newcomer, "Bo")
  expect names(roster) == List.filled_by(29, i => "Pupil {i}") + ["Bo"]
}

test "the only listener can't be removed, and one who has gone can't be renamed" {
  var roster = with_listeners(["Ana"])
  for _ in 0..2 { roster.remove(first_listener) }
  expect roster.remove(ListenerId("Ana")) fails Refusal.only_listener
  expect roster.rename(first_listener, "Bo") fails Refusal.gone
  expect names(roster) == ["Ana"]
}

test "saved listeners that break a rule aren't read" {
  text = json.encode(with_listeners(["Ana"]))
  expect json.try_decode<Roster>(text) == with_listeners(["Ana"])
  name = each("", "ME", "b".repeat(25))
  expect json.try_decode<Roster>(text.replace(`"name":"Ana"`, "\"name\":\"{name}\"")) is none
  expect json.try_decode<Roster>(`{"listeners":{}}`) is none
}

test "a set is filed under whoever passed its check, and under nobody once they've gone" {
  var rng = random.new(1)
  var crosswind = Crosswind(a_pass(listener: ListenerId("Ana")), edit rng)
  for _ in 0..16 {
    crosswind.point(0)
    crosswind.next()
  }

  var roster = with_listeners(["Ana", "Bo"])
  roster.file_crosswind(crosswind, Moment.epoch())
  expect roster.listeners.values().map(it => it.logbook.sets.size) == [0, 1, 0]
  roster.remove(ListenerId("Ana"))
  roster.add(newcomer, "Ana")
  roster.file_crosswind(crosswind, Moment.epoch())
  expect roster.listeners.values().map(it => it.logbook.sets.size) == [0, 0, 0]
}

// Changes in two tabs that clash. saving.tests draws the ones that don't.
import json
import ./listener { ListenerId, first_listener }
import ./logbook { Logbook }
import ./samples { Sample, saved_logbook, saved_roster }

const ana = first_listener
const bo = ListenerId("listener-1")

fn ana_and_bo(sets: [Sample] = [:t]) -> Roster {
  json.decode<Roster>(saved_roster(["Ana", "Bo"], sets))
}

// What this tab saves in the end, which has to be what it shows meanwhile.
fn merge(base: Roster, here: Roster, elsewhere: Roster) -> Roster {
  var waiting = Waiting { base: base.listeners, shown: here }
  for _ in 0..2 { waiting.catch_up(elsewhere) }
  saved = waiting.added_to(elsewhere)
  expect saved == waiting.shown and waiting.left_after(saved) is none
  saved
}

fn names(roster: Roster) -> List<Text> { roster.listeners.values().map(it => it.name) }

test "a name that another tab has taken gets a number, and both listeners stay" {
  (name, numbered) = each((Text("Cy"), Text("Cy (2)")), ("ễ".repeat(24), "ễ".repeat(20) + " (2)"))
  var here = ana_and_bo(), elsewhere = ana_and_bo()
  elsewhere.add(ListenerId("theirs"), name)
  if each(false, true) {
    here.add(ListenerId("mine"), name)
    expect names(merge(ana_and_bo(), here, elsewhere)) == ["Ana", "Bo", name, numbered]
  } else {
    here.rename(ana, name)
    expect names(merge(ana_and_bo(), here, elsewhere)) == [numbered, "Bo", name]
  }
}

test "swapped names are kept, and so is another tab's name for the same listener" {
  var here = ana_and_bo(), elsewhere = ana_and_bo()
  for (id, name) in [(ana, "Cy"), (bo, "Ana"), (ana, "Bo")] { here.rename(id, name) }
  expect names(merge(ana_and_bo(), here, elsewhere)) == ["Bo", "Ana"]
  elsewhere.rename(bo, "Bob")
  expect names(merge(ana_and_bo(), here, elsewhere)) == ["Bo", "Bob"]
}

test "a removal is dropped if another tab has changed that listener, or removed the only other" {
  var here = ana_and_bo(), elsewhere = ana_and_bo()
  here.remove(bo)
  expect merge(ana_and_bo(), here, elsewhere) == here
  if each(false, true) { elsewhere.count_set(bo, 0, false) } else { elsewhere.remove(ana) }
  expect merge(ana_and_bo(), here, elsewhere) == elsewhere
}

test "the better of two tabs' best flights is kept" {
  best = each((500, 612), (612, 500))
  rosters = [400, best.0, best.1].map(points => {
    Roster(json.decode_saved<Logbook>(saved_logbook(points, [])))
  })

  expect merge(rosters[0], rosters[1], rosters[2]).logbook_of(ana).best_points == 612
}

test "a waiting set goes after another tab's, and the oldest of 20 makes room" {
  sets = [Sample.a] + List.filled(18, Sample.t)
  merged =
    merge(ana_and_bo(sets: sets), ana_and_bo(sets: sets + [:z]), ana_and_bo(sets: sets + [:l]))
  expect merged.logbook_of(bo).counted_sets() == (sets[1..] + [:l, :z]).map(it => it.answers())
}

test "a whole class of new listeners stays in sight, though one has no place to be saved in" {
  base = Roster(Logbook())
  var here = copy base, elsewhere = copy base
  for i in 0..30 {
    here.add(ListenerId("{i}"), "Pupil {i}")
    here.remove(first_listener)
  }

  elsewhere.rename(first_listener, "Teacher")
  var waiting = Waiting { base: base.listeners, shown: here }
  waiting.catch_up(elsewhere)
  saved = waiting.added_to(elsewhere)
  expect names(saved) == ["Teacher"] + names(here)[..29]
  expect waiting.shown == here and waiting.left_after(saved)?.shown == here
}

// Changes in two tabs that clash. saving.tests draws the ones that don't.
import ./samples { Sample, saved_logbook, saved_roster }

const ana = first_listener
const bo = ListenerId("listener-1")

fn ana_and_bo(sets: [Sample] = [:t]) -> Roster {
  json.decode<Roster>(saved_roster(["Ana", "Bo"], sets))
}

// What this tab saves in the end, which has to be what it shows meanwhile.
fn merge(base: Roster, shown: Roster, saved: Roster) -> Roster {
  var waiting = Waiting { base: base.listeners, shown: shown }
  for _ in 0..2 { waiting.rebase(saved) }
  written = waiting.added_to(saved)
  expect written == waiting.shown and waiting.left_after(written) is none
  written
}

test "a name that another tab has taken gets a number, and both listeners stay" {
  (name, numbered) = each((Text("Cy"), Text("Cy (2)")), ("ễ".repeat(24), "ễ".repeat(20) + " (2)"))
  var shown = ana_and_bo(), saved = ana_and_bo()
  saved.add(ListenerId("theirs"), name)
  if each(false, true) {
    shown.add(ListenerId("mine"), name)
    expect names(merge(ana_and_bo(), shown, saved)) == ["Ana", "Bo", name, numbered]
  } else {
    shown.rename(ana, name)
    expect names(merge(ana_and_bo(), shown, saved)) == [numbered, "Bo", name]
  }
}

test "swapped names are kept, and so is another tab's name for the same listener" {
  var shown = ana_and_bo(), saved = ana_and_bo()
  for (id, name) in [(ana, "Cy"), (bo, "Ana"), (ana, "Bo")] { shown.rename(id, name) }
  expect names(merge(ana_and_bo(), shown, saved)) == ["Bo", "Ana"]
  saved.rename(bo, "Bob")
  expect names(merge(ana_and_bo(), shown, saved)) == ["Bo", "Bob"]
}

test "a removal is dropped if another tab has changed that listener, or removed the only other" {
  var shown = ana_and_bo(), saved = ana_and_bo()
  shown.remove(bo)
  expect merge(ana_and_bo(), shown, saved) == shown
  if each(false, true) { saved.count_set(bo, 0, false) } else { saved.remove(ana) }
  expect merge(ana_and_bo(), shown, saved) == saved
}

test "the better of two tabs' best flights is kept" {
  best = each((500, 612), (612, 500))
  rosters = [400, best.0, best.1].map(points => {
    Roster(json.decode_saved<Logbook>(saved_logbook(points, [])))
  })

  expect merge(rosters[0], rosters[1], rosters[2]).logbook_of(ana).best_points == 612
}

test "a waiting set goes after another tab's, and the oldest of 20 makes room" {
  sets = [Sample.a] + List.filled(18, Sample.t)
  written =
    merge(ana_and_bo(sets: sets), ana_and_bo(sets: sets + [:z]), ana_and_bo(sets: sets + [:l]))
  expect written.logbook_of(bo).counted_sets() == (sets[1..] + [:l, :z]).map(it => it.answers())
}

test "a whole class of new listeners stays in sight, though one has no place to be saved in" {
  base = Roster(Logbook())
  var shown = copy base, saved = copy base
  for i in 0..30 {
    shown.add(ListenerId("{i}"), "Pupil {i}")
    shown.remove(first_listener)
  }

  saved.rename(first_listener, "Teacher")
  var waiting = Waiting { base: base.listeners, shown: shown }
  waiting.rebase(saved)
  written = waiting.added_to(saved)
  expect names(written) == ["Teacher"] + names(shown)[..29]
  expect waiting.shown == shown and waiting.left_after(written)?.shown == shown
}

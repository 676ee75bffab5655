// Files each whole set in the listener's logbook, and moves about that.
part of game

// This runs once for each set, whichever step completes it.
task save {
  run while @scene.is_complete()

  now = Clock.now()
  match copy @scene {
    :flight(flight) => saving.change(it => it.file_flight(flight))
    :crosswind(crosswind) => saving.change(it => it.file_crosswind(crosswind, now))
    else => panic("only a set can be complete")
  }
}

// This is the way in from the welcome screen, and `show_logbook` from anywhere else.
pub fn open_logbook() {
  begin.stop()
  @session.open_logbook(who.chosen)
  presses.settle()
}

pub fn show_logbook() {
  // Coming back from a set's chart keeps the listener's place in the list.
  if @scene is :saved_chart(serial) { Window.focus("set-{serial}") }
  @session.show_logbook()
  presses.settle()
}

pub fn show_saved_chart(serial: Size) {
  @session.show_saved_chart(serial)

  // The list may have been scrolled, and the chart says whose it is at its top.
  Window.scroll("html", 0, 0)
  presses.settle()
}

pub fn count_set(serial: Size, is_counted: Bool) {
  id = copy @session.listener
  saving.change(it => it.count_set(id, serial, is_counted))
}

live other_tabs = storage.watch(saving.roster_key, on.outside_change: hear_other_tab())

// A set that's waiting to be saved goes after any from another tab, and its open chart follows it.
fn hear_other_tab() {
  open = if @scene is :saved_chart(serial) { @logbook.set(serial) } else { none }
  saving.show_other_tabs_changes()
  if open is some(set) and @logbook.sets.find(set) is some(at) {
    @session.show_saved_chart(@logbook.dropped + at)
  }
}

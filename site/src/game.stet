// Connects the session to the page: the clock, the speaker and the saved logbooks.
import page
import random { Rng }
import router
import storage
import widgets/dialog
import ./bearing { Bearing, turned }
import ./headphones { Heard }
import ./kite { tick_milliseconds }
import ./listener { ListenerId, first_listener }
import ./practice { Practice }
import ./presses
import ./roster { Refusal }
import ./saving
import ./session { Session }
import ./speaker { Speaker }
import ./synth { Mix, Volume }

var session = Session()
pub live scene = @session.scene
pub live aim = @session.aim
pub live can_aim = @scene.can_aim()
pub live volume = @session.volume
pub live has_pass = @session.has_pass()
pub live is_held_up = @session.is_held_up()

pub table NoSound | reason: Str {
  unavailable     | "This browser won't play the flutes. Try a recent one, at an address that begins with https."
  not_loaded      | "The sound couldn't be loaded. Check your connection, and try again."
}

pub var no_sound: NoSound? = none
var is_visible = true

pub live roster = saving.roster
pub live logbook = @roster.logbook_of(@session.listener)
pub live listener_name = @roster.name_of(@session.listener)

// The last listener is only read as the page opens, so another tab can't change who's chosen here.
live last_listener = storage.slot("last-listener", first_listener, shows_notice: false)
var wanted = @last_listener.value
pub live chosen = @roster.nearest_to(@wanted)

live other_tabs = storage.watch(saving.roster_key, on.outside_change: hear_other_tab())

// A set that's waiting to be saved goes after any from another tab, and its open chart follows it.
fn hear_other_tab() {
  open = if @scene is :saved_chart(serial) { @logbook.set(serial) } else { none }
  saving.show_other_tabs_changes()
  if open is some(set) and @logbook.sets.find(set) is some(at) {
    @session.show_saved_chart(@logbook.dropped + at)
  }
}

fn current_mix() -> Mix { @session.mix(@is_visible) }

task play_mix {
  restart on current_mix()

  Speaker.play(current_mix())
}

// A tab that's out of sight shouldn't go on humming.
task watch_visibility {
  loop {
    @is_visible = Window.is_visible()
    await Window.wait_for(["visibilitychange"])
  }
}

fn fresh_rng() -> Rng { random.new(Random.below(Int.max_value())) }

pub action begin() {
  skip if running

  @no_sound = match await Speaker.start() {
    :started => none
    :unavailable => NoSound.unavailable
    else => NoSound.not_loaded
  }

  if @no_sound is not none { return }
  @session.begin(@chosen)
  saving.retry()
  @last_listener.set(@session.listener)
  presses.settle()
}

// This and `go_back` overrule a press of "My headphones are on" whose speaker is still starting.
pub fn open_logbook() {
  begin.stop()
  @session.open_logbook(@chosen)
  presses.settle()
}

pub fn go_back() {
  begin.stop()
  @session.change_listener()
  Window.focus("see-logbook")
}

pub fn change_listener() {
  @session.change_listener()
  Window.focus("who")
}

pub fn choose_listener(id: ListenerId) { @wanted = id }

pub fn add_listener(typed: Str) {
  id = ListenerId(page.uuid())
  saving.change(it => it.add(id, typed))
  choose_listener(id)
}

pub fn rename_listener(id: ListenerId, typed: Str) { saving.change(it => it.rename(id, typed)) }

pub fn remove_listener(id: ListenerId) {
  name = copy @roster.name_of(id) else return
  if @roster.listeners.size == 1 { fail Refusal.only_listener }
  is_sure = await dialog.confirm(
    "Remove {name}?",
    detail: "Their best flight and their sets go too, and can't be brought back.",
    accept: "Remove listener",
    decline: "Keep",
    is_destructive: true,
  )
  if not is_sure { return }
  saving.change(it => it.remove(id))
}

pub fn set_volume(percent: Volume) { @session.set_volume(percent) }

pub fn start_check() {
  if presses.settle.running { return }
  var rng = fresh_rng()
  @session.start_check(edit rng)
  presses.settle()
}

pub fn answer_check(heard: Heard) {
  // Once the page has settled, one press is one answer, and it's the one that was given.
  claim Session.answer_check.calls.size == if old presses.settle.running { 0 } else { 1 }
  claim before Session.answer_check(_, given, _) { given == heard }

  if presses.settle.running { return }
  var rng = fresh_rng()
  if @session.answer_check(heard, edit rng) { presses.settle() }
}

pub fn aim_at(bearing: Bearing) { @session.aim_at(bearing) }

pub fn turn(degrees: i8) { aim_at(turned(@aim, degrees)) }

pub fn practice(chosen: Practice) { @session.practice(chosen) }

pub fn start_flight() {
  if presses.settle.running { return }
  var rng = fresh_rng()
  @session.start_flight(edit rng)
  presses.settle()
}

pub fn start_crosswind() {
  if presses.settle.running { return }
  var rng = fresh_rng()
  @session.start_crosswind(edit rng)
  presses.settle()
}

pub fn point() {
  claim Session.point.calls.size == if old presses.settle.running { 0 } else { 1 }

  if not presses.settle.running and @session.point() { presses.settle() }
}

pub fn next_round() {
  if not presses.settle.running and @session.next_round() { presses.settle() }
}

// This runs once for each set, whichever step completes it.
task save {
  run while @scene.is_complete()

  now = Clock.now()
  match copy @scene {
    :flight(flight) => saving.change(it => it.file_flight(flight))
    :crosswind(crosswind) => saving.change(it => it.file_crosswind(crosswind, now))
    else => panic("only a set can be complete")
  }
}

pub fn show_logbook() {
  // Coming back from a set's chart keeps the listener's place in the list.
  if @scene is :saved_chart(serial) { Window.focus("set-{serial}") }
  @session.show_logbook()
  presses.settle()
}

pub fn show_saved_chart(serial: Size) {
  @session.show_saved_chart(serial)

  // The list may have been scrolled, and the chart says whose it is at its top.
  Window.scroll("html", 0, 0)
  presses.settle()
}

pub fn count_set(serial: Size, is_counted: Bool) {
  id = copy @session.listener
  saving.change(it => it.count_set(id, serial, is_counted))
}

// The drift goes by frames and not by a timer, so it waits while the tab is hidden.
task drift {
  run while @scene.is_drifting()
    and not @is_held_up
    and not presses.settle.running
    and not leave.running

  tick = F64(tick_milliseconds)
  var last_frame = await Window.next_frame(), owed = 0.0
  loop {
    now = await Window.next_frame()

    // A long gap between frames counts as a short one, so that the kite never leaps.
    owed += min(now - last_frame, 4.0 * tick)
    last_frame = now
    while owed >= tick {
      owed -= tick
      @session.follow()
    }
  }
}

const leave_question = "Leave this set?"

// `leave` asks for the page's own Menu button, and this for a reload, Back or closing the tab.
task guard_answers {
  run while @scene.is_midway()

  await router.ask_before_leaving(leave_question)
}

pub action leave() {
  skip if running

  detail = "A set only counts once it's finished."
  is_sure = not @scene.is_midway()
    or await dialog.confirm(leave_question, detail: detail, accept: "Leave", decline: "Stay")

  // The question would hand the focus back to the Menu button, where Enter would ask it again.
  if is_sure { @session.go_to_menu() } else { Window.focus("horizon") }

  // Staying settles too, since the question's buttons lie over the sky.
  presses.settle()
}

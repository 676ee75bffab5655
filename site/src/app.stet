import icons { Icon }
import widgets/dialog
import ./art/scenery { Scenery }
import ./game
import ./headphones { Ear }
import ./presses
import ./roster { Roster }
import ./saving
import ./screens/chart { ChartScreen }
import ./screens/check { CheckScreen }
import ./screens/crosswind { CrosswindScreen }
import ./screens/flight { FlightScreen }
import ./screens/flight_summary { FlightSummary }
import ./screens/logbook { LogbookScreen, SavedChart }
import ./screens/menu { Menu }
import ./screens/practice { PracticeScreen }
import ./screens/volume { VolumeScreen, VolumeSlider }
import ./screens/welcome { HeadphonesScreen, Welcome }
import ./session { Session }
import ./speaker { Speaker, WebAudio }
import ./who

with Speaker = WebAudio {}

// These cover every handler and task on the page, including any that's added later. Nothing is
// played but a mix that a session gave, and only these steps save.
claim before Speaker.play(mix) { Session.mix returned mix }

claim never uses Storage.set except [
  game.save,
  game.count_set,
  game.begin,
  who.add,
  who.rename,
  who.remove,
]

// Only "My headphones are on" starts the speaker, and only a tick changes which sets count.
claim never uses Speaker.start except [game.begin]
claim never uses Roster.count_set except [game.count_set]

// Only one task files a set, and "Remove" waits for a yes.
claim never uses Roster.file_flight except [game.save]
claim never uses Roster.file_crosswind except [game.save]
claim before Roster.remove(_, _) { dialog.confirm returned true }
claim never uses Roster.remove_unless_only except [saving.retry, saving.show_other_tabs_changes]

// Each kind of answer has one way in, which waits for the page to settle.
claim never uses Session.answer_check except [game.answer_check]
claim never uses Session.point except [game.point]
claim never uses Session.follow except [game.drift]
claim never uses Session.next_round except [game.next_round]

view Page() {
  <main
    class="night dark"
    on.keydown={press(event)}
    on.pointerup={presses.note_release(event)}
    on.pointercancel={presses.note_release(event)}
  >
    <Scenery/>
    if game.scene is not (:welcome | :volume) { <Bar/> }
    if game.scene != :welcome and game.listener_name is none {
      <p class="removed" role="alert">
        "This listener was removed in another tab, so any set played here is filed under nobody."
      </p>
    }
    match game.scene {
      :welcome => <Welcome/>
      :headphones => <HeadphonesScreen/>
      :volume => <VolumeScreen/>
      :check(check) => <CheckScreen check={check}/>
      :menu => <Menu/>
      :logbook => <LogbookScreen logbook={game.logbook}/>
      :saved_chart(serial) => <SavedChart set={game.logbook.set(serial)}/>
      :crosswind(crosswind) if crosswind.is_finished() => <ChartScreen answers={crosswind.answers}/>
      :crosswind(crosswind) => <CrosswindScreen crosswind={crosswind}/>
      :flight(flight) if flight.stage() == :finished => <FlightSummary flight={flight}/>
      :flight(flight) => <FlightScreen flight={flight}/>
      :practice(practice) => <PracticeScreen practice={practice}/>
    }
    if game.is_held_up {
      <p class="sound-off" role="alert">"The sound is off. Turn it up to go on."</p>
    }
    if saving.is_warning {
      <div class="unsaved">
        <p role="alert">"Your changes couldn't be saved on this device."</p>
        <button on.click={saving.dismiss_warning()}>"Dismiss"</button>
      </div>
    }
    <dialog.ConfirmDialog/>
  </main>
}

view Bar() {
  <header class="bar">
    if game.scene is :check(_) | :menu {
      <h1>"Find the Kite by Ear"</h1>
    } else if game.has_pass {
      <button class="ghost" on.click={game.leave()}><Icon name={icons.chevron_left}/>"Menu"</button>
    } else {
      <button class="ghost" on.click={game.return_to_welcome("see-logbook")}>
        <Icon name={icons.chevron_left}/>"Back"
      </button>
    }
    <VolumeSlider/>
  </header>
}

const degrees_per_key: i8 = 2

fn press(event: KeyEvent) {
  if event.alt or event.ctrl or event.meta { return }
  if game.can_aim { steer(event) }
  if game.scene is :check(check) and check.playing() is not none { name_ear(event) }
}

fn steer(event: KeyEvent) {
  degrees: i8 = if event.shift { 1 } else { degrees_per_key }
  match event.key {
    "ArrowLeft" => game.turn(-degrees)
    "ArrowRight" => game.turn(degrees)
    else => return
  }

  event.prevent_default()
  Window.focus("horizon")
}

fn name_ear(event: KeyEvent) {
  ear: Ear = match event.key {
    "ArrowLeft" => :left
    "ArrowRight" => :right
    "ArrowUp" => :both
    else => return
  }

  event.prevent_default()
  if not event.repeat { game.answer_check(:ear(ear)) }
}

import ./art/scenery { Scenery }
import ./game
import ./screens/check { CheckScreen }
import ./screens/menu { Menu }
import ./screens/volume { VolumeScreen, VolumeSlider }
import ./screens/welcome { Welcome }
import ./speaker { Speaker, WebAudio }

with Speaker = WebAudio {}

view Page() {
  <main class="night dark" on.keydown={press(event)}>
    <Scenery/>
    if game.scene is not (:welcome | :volume) { <Bar/> }
    match game.scene {
      :welcome => <Welcome/>
      :volume => <VolumeScreen/>
      :check(check) => <CheckScreen check={check}/>
      :menu => <Menu/>
    }
  </main>
}

view Bar() {
  <header class="bar">
    <h1>"Find the Kite by Ear"</h1>
    <VolumeSlider/>
  </header>
}

fn press(event: KeyEvent) {
  if event.alt or event.ctrl or event.meta or event.repeat { return }
  match event.key {
    "ArrowLeft" => game.answer_check(:only(:left))
    "ArrowRight" => game.answer_check(:only(:right))
    else => {}
  }
}

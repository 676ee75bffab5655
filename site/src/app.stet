import ./art/scenery { Scenery }
import ./game
import ./screens/volume { VolumeScreen }
import ./screens/welcome { Welcome }
import ./speaker { Speaker, WebAudio }

with Speaker = WebAudio {}

view Page() {
  <main class="night dark">
    <Scenery/>
    match game.scene {
      :welcome => <Welcome/>
      :volume => <VolumeScreen/>
    }
  </main>
}

import ./art/scenery { Scenery }
import ./screens/welcome { Welcome }

view Page() {
  <main class="night dark">
    <Scenery/>
    <Welcome/>
  </main>
}

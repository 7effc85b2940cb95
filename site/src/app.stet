import ./commands
import ./controls { Controls }
import ./label { Label }
import ./mat { Mat }
import ./picture { Picture }
import ./stage { Stage }

view Page() {
  <main class="light" on.keydown={commands.press_key(event)}>
    <header class="masthead"><h1>"Putting Around the Parcel"</h1></header>
    <div class="table">
      <Label/>
      <Stage/>
      <Controls/>
      <Mat/>
      <Picture/>
    </div>
  </main>
}

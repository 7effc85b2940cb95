import icons { Icon }
import ./commands
import ./controls { Controls }
import ./label { Label }
import ./mat { Mat }
import ./picture { Picture }
import ./shelf { Shelf }
import ./stage { Stage }

var is_shelf_open = false

view Page() {
  <main class="light" on.keydown={commands.press_key(event)}>
    <header class="masthead">
      <h1>"Putting Around the Parcel"</h1>
      <button aria-label="All parcels" on.click={@is_shelf_open = true}>
        <Icon name={icons.boxes}/>
        <span class="wide-only">"All parcels"</span>
      </button>
    </header>
    <div class="table">
      <Label/>
      <Stage/>
      <Controls on.finish={@is_shelf_open = true}/>
      <Mat/>
      <Picture/>
    </div>
    if @is_shelf_open { <Shelf on.close={@is_shelf_open = false}/> }
  </main>
}

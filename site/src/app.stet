import icons { Icon }
import widgets/toasts { ToastList }
import widgets/tooltips { Tooltips }
import ./commands
import ./controls { Controls }
import ./game
import ./help { Help }
import ./keyboard
import ./label { Label }
import ./mat { Mat }
import ./picture { Picture }
import ./saved
import ./shelf { Shelf }
import ./sound { Speaker, WebAudio }
import ./stage { Stage }

with Speaker = WebAudio {}

// A score is recorded only as a putt is struck. So it can't wait for a roll that may be cut short,
// and a replay can't record one.
claim never uses saved.record_delivery except [game.putt]

var is_shelf_open = false
var is_help_open = false

view Page() {
  <main class="light" on.mount={keyboard.watch_clicks()} on.keydown={keyboard.press(event)}>
    <header class="masthead">
      <h1>"Putting Around the Parcel"</h1>
      <label>
        <input
          type="checkbox"
          role="switch"
          checked={game.post == :registered}
          on.change={commands.run(:send_by(if checked { :registered } else { :ordinary }))}
        />
        <span>"Registered post"</span>
      </label>
      <button aria-label="All parcels" on.click={@is_shelf_open = true}>
        <Icon name={icons.boxes}/>
        <span class="wide-only">"All parcels"</span>
      </button>
      <button
        class="icon"
        aria-label="Sound"
        data-tip={if saved.has_sound { "Turn sound off" } else { "Turn sound on" }}
        aria-pressed={saved.has_sound}
        on.click={saved.set_sound(not saved.has_sound)}
      >
        <Icon name={if saved.has_sound { icons.volume_2 } else { icons.volume_x }}/>
      </button>
      <button
        class="icon"
        aria-label="How to play"
        data-tip="How to play"
        on.click={@is_help_open = true}
      >
        <Icon name={icons.circle_question_mark}/>
      </button>
    </header>
    <div class="table">
      <Label/>
      <Stage/>
      <Controls on.finish={@is_shelf_open = true}/>
      <Mat/>
      <Picture/>
    </div>
    if @is_shelf_open { <Shelf on.close={@is_shelf_open = false}/> }
    if @is_help_open { <Help on.close={@is_help_open = false}/> }
    <ToastList/>
    <Tooltips/>
  </main>
}

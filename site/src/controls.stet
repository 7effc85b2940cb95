// The sliders and buttons beside the parcel.
import ./game
import ./rules/round { Aim }
import ./words

pub view Controls() {
  <section class="controls" aria-label="Controls">
    if game.phase == :delivered { <Receipt/> } else { <Putter/> }
  </section>
}

view Putter() {
  live is_locked = game.phase != :aiming

  <div class="dial">
    <label for="aim">"Aim"</label>
    <input
      id="aim"
      type="range"
      min="0"
      max="359"
      disabled={@is_locked}
      value={game.aim.degrees}
      on.input={game.set_aim(Aim { ..game.aim, degrees: value })}
    />
    <span aria-hidden="true">"{game.aim.degrees}°"</span>
  </div>
  <div class="dial">
    <label for="power">"Power"</label>
    <input
      id="power"
      type="range"
      min="1"
      max="100"
      disabled={@is_locked}
      value={game.aim.power}
      on.input={game.set_aim(Aim { ..game.aim, power: value })}
    />
    <span aria-hidden="true">"{game.aim.power}%"</span>
  </div>

  // One button does both jobs, so that it keeps the focus from one putt to the next.
  <button
    class.primary={not @is_locked}
    on.click={if @is_locked { game.skip() } else { game.putt() }}
  >
    if @is_locked { "Skip ahead" } else { "Putt" }
  </button>
}

view Receipt() {
  <div class="receipt" role="alert">
    <strong>"Delivered"</strong>
    <p>{words.verdict(game.round.strokes, game.parcel.par)}</p>
  </div>
}

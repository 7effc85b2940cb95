// The sliders and buttons beside the parcel.
import icons { Icon }
import ./commands { run }
import ./game
import ./rules/parcels { parcels }
import ./rules/round { Aim }
import ./viewpoint
import ./words

live is_last_parcel = game.number == parcels.size - 1
live is_locked = game.phase != :aiming

// `on.finish` asks for the scores, after the last parcel.
pub view Controls(on.finish) {
  fn press_main_button(event: PointerEvent) {
    // By the second half of a double click, the button has a different job.
    if event.click_count > 1 { return }
    if game.phase != :delivered { return run(:putt_or_skip) }
    if @is_last_parcel { on.finish() } else { run(:next_parcel) }
  }

  <section class="controls" aria-label="Controls">
    if game.phase == :delivered { <Receipt/> } else { <Dials/> }

    // One button does every job, so that it keeps the focus from one putt to the next.
    <button
      id="putt-button"
      class.primary={game.phase is :aiming | :delivered}
      on.click={press_main_button(event)}
    >
      match game.phase {
        :aiming => "Putt"
        :rolling | :stopping => "Skip ahead"
        :delivered => if @is_last_parcel { "See your scores" } else { "Next parcel" }
      }
    </button>
    <div class="extras">
      <button class="small" disabled={game.phase == :rolling} on.click={run(:find)}>
        "Find the {viewpoint.sought.name}"
      </button>
      // Enter would otherwise go on clicking for as long as it's held down.
      <button
        class="small"
        disabled={not game.can_take_back}
        on.click={run(:take_back)}
        on.keydown.enter={if event.repeat { event.prevent_default() }}
      >
        "Take back"
      </button>
      <button class="small" on.click={run(:start_over)}>"Start over"</button>
    </div>
  </section>
}

view Dials() {
  <div class="dial">
    <label for="aim">"Aim"</label>
    <input
      id="aim"
      type="range"
      min="0"
      max="359"
      disabled={@is_locked}
      value={game.aim.degrees}
      on.input={game.set_aim(Aim { ..game.aim, degrees: value })}
    />
    <Stepper
      figure="{game.aim.degrees}°"
      less="Aim one degree left"
      more="Aim one degree right"
      on.step={run(:swing(value))}
    />
  </div>
  <div class="dial">
    <label for="power">"Power"</label>
    <input
      id="power"
      type="range"
      min="1"
      max="100"
      disabled={@is_locked}
      value={game.aim.power}
      on.input={game.set_aim(Aim { ..game.aim, power: value })}
    />
    <Stepper
      figure="{game.aim.power}%"
      less="One percent less power"
      more="One percent more power"
      on.step={run(:add_power(value))}
    />
  </div>
}

// A slider's figure, between two buttons that change it by one. On a phone, a slider has fewer
// pixels than values.
view Stepper(figure: Str, less: Str, more: Str, on.step: Int) {
  <div class="stepper">
    <button aria-label={less} disabled={@is_locked} on.click={on.step(-1)}>
      <Icon name={icons.minus}/>
    </button>
    <span aria-hidden="true">{figure}</span>
    <button aria-label={more} disabled={@is_locked} on.click={on.step(1)}>
      <Icon name={icons.plus}/>
    </button>
  </div>
}

view Receipt() {
  <div class="receipt" role="alert">
    <strong>"Delivered"</strong>
    <p>{words.verdict(game.round.strokes(), game.par)}</p>
  </div>
}

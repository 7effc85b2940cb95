// The shelf shows every parcel with its best score, and any of them can be taken down.
import browser
import widgets/dialog { Dialog }
import ./commands
import ./game
import ./paint/parcel { draw_parcel }
import ./rules/geometry { point }
import ./rules/parcels { Parcel, parcels }
import ./scene/camera
import ./scene/lens { Lens }
import ./scene/sight { radius_of }
import ./words

const portrait_size = 256.0

pub view Shelf(on.close) {
  <Dialog class="shelf" aria-label="All parcels" on.close={on.close()}>
    <header>
      <div>
        <h2>"All parcels " <span class="kind">{game.post.title}</span></h2>
        <p id="tally">{words.progress(game.scores.tally(parcels, game.post), parcels.size)}</p>
      </div>
      <button on.click={on.close()}>"Close"</button>
    </header>
    <ul>
      for number, each_parcel in parcels key number {
        <li>
          <Choice
            choice={each_parcel}
            is_current={number == game.number}
            on.choose={
              if number != game.number { commands.run(:open(number)) }
              on.close()
            }
          />
        </li>
      }
    </ul>
  </Dialog>
}

view Choice(choice: Parcel, is_current: Bool, on.choose) {
  <button class="plain choice" aria-current={is_current} on.click={on.choose()}>
    <canvas
      width={portrait_size}
      height={portrait_size}
      aria-hidden="true"
      on.mount={draw_portrait(element, choice)}
    ></canvas>
    <strong>{choice.name}</strong>
    par = choice.par_by(game.post)
    if game.scores.best.get(choice.name) is some(best) {
      <small class="done">"Best {best}, par {par}"</small>
    } else {
      <small>"Par {par}"</small>
    }
  </button>
}

fn draw_portrait(canvas: HTMLCanvasElement, subject: Parcel) {
  pen = canvas.get_context("2d") else return
  (solid, half) = (subject.course.solid, portrait_size / 2.0)
  turn = camera.opening(solid, subject.tee)
  lens = Lens { turn, center: point(half, half), scale: half / radius_of(solid) }
  pen.line_cap = :round
  pen.line_join = :round
  draw_parcel(pen, subject, lens, _ => {})
}

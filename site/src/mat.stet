// The cutting mat under the parcel, where the latest putt is unfolded. The canvas draws the strip
// over `#strip`.
import icons { Icon }
import ./commands
import ./game
import ./words

// The mat shows nothing of a putt until its ball has stopped.
live finished = if game.phase == :rolling { none } else { game.latest }

pub view Mat() {
  <section class="mat" aria-label="The latest putt">
    <div id="strip">
      if game.latest is none {
        <p>"After each putt, the faces that it crossed unfold here."</p>
      }
    </div>
    if @finished is not none {
      <button class="small" aria-label="Replay" on.click={commands.run(:replay)}>
        <Icon name={icons.rotate_ccw}/>
        <span>"Replay"</span>
      </button>
    }
    <footer>
      <ol aria-label="Faces crossed">
        if @finished is some(putt) {
          for i, panel in putt.panels key i {
            <li>{game.parcel.course.solid.faces[panel.visit.face].name}</li>
          }
        }
      </ol>
      <p id="outcome" role="status">
        if @finished is some(putt) { {words.outcome(game.parcel.course, putt.shot)} }
      </p>
    </footer>
  </section>
}

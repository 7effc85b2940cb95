// The cutting mat under the parcel, where the latest putt is unfolded. The canvas draws the strip
// over `#strip`.
import icons { Icon }
import ./commands
import ./game
import ./words

// The mat shows nothing of a putt until its ball has stopped.
live finished = if game.phase == :rolling { none } else { game.latest }

pub view Mat() {
  <section class="mat" aria-label="The latest putt">
    <div id="strip">
      if game.latest is none { <Sketch/> }
    </div>
    if @finished is not none {
      <button class="small" aria-label="Replay" on.click={commands.run(:replay)}>
        <Icon name={icons.rotate_ccw}/>
        <span>"Replay"</span>
      </button>
    }
    <footer>
      // Not every browser lets Tab stop at a box just because it scrolls.
      <ol aria-label="Faces crossed" tabindex={if @finished is none { -1 } else { 0 }}>
        if @finished is some(putt) {
          for i, panel in putt.panels key i {
            <li>{game.parcel.course.solid.faces[panel.visit.face].name}</li>
          }
        }
      </ol>
      <p id="outcome" role="status">
        if @finished is some(putt) { {words.outcome(game.parcel.course, putt.shot)} }
      </p>
    </footer>
  </section>
}

// A chalk drawing of a strip, for the empty mat.
view Sketch() {
  <svg viewBox="-4 -4 308 128" aria-hidden="true">
    <path
      stroke-dasharray="4 5"
      d="M0 60h180v60H0zM60 60v60M120 60v60M120 60V0h180v60H180V0M240 0v60"
    />
    <path stroke-width="2" d="M24 98 262 30"/>
    <circle cx="24" cy="98" r="3"/>
    <rect x="258" y="15" width="20" height="25"/>
  </svg>
  <p>"After each putt, the faces that it crossed unfold here."</p>
}

// The cutting mat under the parcel, where the latest putt is unfolded. The canvas draws the strip
// over `#strip`.
import browser
import icons { Icon }
import ./commands
import ./game
import ./rules/postmarks { postmark_of }
import ./words

// The mat shows nothing of a putt until its ball has stopped.
live finished = if game.phase == :rolling { none } else { game.latest }

pub view Mat() {
  <section class="mat" aria-label="The latest putt">
    <div id="strip">
      if game.latest is none { <Sketch/> }
    </div>
    if @finished is not none {
      <button class="small" aria-label="Replay" on.click={commands.run(:replay)}>
        <Icon name={icons.rotate_ccw}/>
        <span>"Replay"</span>
      </button>
    }
    <footer>
      <Faces/>
      <p id="outcome" role="status">
        if @finished is some(putt) { {words.outcome(game.round, putt.shot)} }
      </p>
    </footer>
  </section>
}

// Which ends of a list are scrolled out of view.
data Hidden { left: Bool, right: Bool }

// The faces that the putt crossed. If they don't all fit, it says how many there are, and points to
// the rest.
view Faces() {
  var hidden: Hidden? = none
  live panels = @finished.map(putt => putt.panels) else []
  live inkings = @finished.map(putt => putt.inkings) else []

  fn measure() { @hidden = hidden_ends() }

  fn watch_size(list: HTMLElement) {
    observer = ResizeObserver(_ => measure())
    observer.observe(list)
    if list.parent_element is some(line) { observer.observe(line) }
  }

  task measure_new_list {
    restart on @panels

    await next_draw()

    // Take back goes straight from one list to another, which would be left scrolled as far.
    if document.query_selector("#faces ol") is some(list) { list.scroll_left = 0.0 }
    measure()
  }

  <div id="faces">
    // Not every browser lets Tab stop at a box just because it scrolls.
    <ol
      aria-label="Faces crossed"
      tabindex={if @finished is none { -1 } else { 0 }}
      on.mount={watch_size(element)}
      on.scroll={measure()}
    >
      for i, panel in @panels key i {
        <li>
          {game.parcel.course.solid.faces[panel.visit.face].name}
          if postmark_of(panel.visit, @inkings) is some(postmark) {
            <span class="postmark" role="img" aria-label="collected postmark {postmark + 1}">
              {words.ring_name(postmark)}
            </span>
          }
        </li>
      }
    </ol>
    if @hidden is some(ends) and @finished is not none {
      <p id="more">
        if ends.left { "← " }
        {@panels.size.with_noun("face", "faces")}
        if ends.right { " →" }
      </p>
    }
  </div>
}

// This is none if the list fits on its line, counting the room that the note about it takes up.
fn hidden_ends() -> Hidden? {
  (line, list) = (try document.query_selector("#faces"), try document.query_selector("#faces ol"))
  if list.scroll_width <= line.client_width { return none }
  farthest = F64(list.scroll_width - list.client_width)
  Hidden { left: list.scroll_left >= 1.0, right: list.scroll_left <= farthest - 1.0 }
}

// A chalk drawing of a strip, for the empty mat.
view Sketch() {
  <svg viewBox="-4 -4 308 128" aria-hidden="true">
    <path
      stroke-dasharray="4 5"
      d="M0 60h180v60H0zM60 60v60M120 60v60M120 60V0h180v60H180V0M240 0v60"
    />
    <path stroke-width="2" d="M24 98 262 30"/>
    <circle cx="24" cy="98" r="3"/>
    <rect x="258" y="15" width="20" height="25"/>
  </svg>
  <p>"After each putt, the faces that it crossed unfold here."</p>
}

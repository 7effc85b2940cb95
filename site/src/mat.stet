// The cutting mat under the parcel, which tells the story of the latest putt.
import ./game
import ./words

live outcome = match game.latest {
  some(putt) if game.phase != :rolling => words.outcome(game.parcel.course, putt.shot)
  else => ""
}

pub view Mat() {
  <section class="mat" aria-label="The latest putt">
    <p id="outcome" role="status">{@outcome}</p>
  </section>
}

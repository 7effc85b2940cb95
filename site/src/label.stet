// The shipping label, which names the parcel and keeps the score.
import ./game
import ./rules/parcels { parcels }
import ./rules/postmarks { standing_of }
import ./words { ring_name }

live best = game.scores.best.get(game.parcel.name).map(putts => "{putts}") else "–"

pub view Label() {
  <section class="label" aria-label="This parcel">
    <p class="eyebrow">"Parcel {game.number + 1} of {parcels.size}"</p>
    <h2>{game.parcel.name}</h2>
    <p class="note">{game.parcel.note}</p>
    <div class="post">
      <p class="kind">{game.post.title}</p>
      if game.post == :registered { <Route/> }
    </div>
    <dl class="score">
      <div><dt>"Putts"</dt><dd id="putts">"{game.round.strokes()}"</dd></div>
      <div><dt>"Par"</dt><dd id="par">"{game.par}"</dd></div>
      <div><dt>"Best"</dt><dd id="best">{@best}</dd></div>
    </dl>
  </section>
}

// A tick takes the place of a number, so that the label keeps its size while the ball rolls.
view Route() {
  <ol id="route" aria-label="Route" aria-live="polite">
    for i, ring in game.round.route key i {
      face = game.parcel.course.solid.faces[ring.face].name
      standing = standing_of(i, game.inked)
      <li class={standing.name} aria-atomic="true">
        <span class="postmark" aria-hidden="true">
          if standing == :collected { "✓" } else { {ring_name(i)} }
        </span>
        <span aria-hidden="true">{face}</span>
        <span class="sr-only">"Postmark {i + 1}, on {face}: {standing.name}"</span>
      </li>
    }
  </ol>
}

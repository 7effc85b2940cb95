// The shipping label, which names the parcel and keeps the score.
import ./game
import ./rules/parcels { parcels }

live best = game.scores.best.get(game.parcel.name).map(putts => "{putts}") else "–"

pub view Label() {
  <section class="label" aria-label="This parcel">
    <p class="eyebrow">"Parcel {game.number + 1} of {parcels.size}"</p>
    <h2>{game.parcel.name}</h2>
    <p class="note">{game.parcel.note}</p>
    <div class="post">
      <p class="kind">{game.post.title}</p>
    </div>
    <dl class="score">
      <div><dt>"Putts"</dt><dd id="putts">"{game.round.strokes}"</dd></div>
      <div><dt>"Par"</dt><dd id="par">"{game.par}"</dd></div>
      <div><dt>"Best"</dt><dd id="best">{@best}</dd></div>
    </dl>
  </section>
}

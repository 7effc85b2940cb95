// The shipping label, which names the parcel and keeps the score.
import ./game
import ./rules/parcels { parcels }

pub view Label() {
  <section class="label" aria-label="This parcel">
    <p class="eyebrow">"Parcel {game.number + 1} of {parcels.size}"</p>
    <h2>{game.parcel.name}</h2>
    <p class="note">{game.parcel.note}</p>
    <dl class="score">
      <div><dt>"Putts"</dt><dd id="putts">"{game.round.strokes}"</dd></div>
      <div><dt>"Par"</dt><dd id="par">"{game.parcel.par}"</dd></div>
    </dl>
  </section>
}

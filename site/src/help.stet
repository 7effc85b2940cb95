// How to play.
import widgets/dialog { Dialog }
import widgets/shortcuts
import ./keyboard

pub view Help(on.close) {
  <Dialog class="help" aria-label="How to play" on.close={on.close()}>
    <header>
      <h2>"How to play"</h2>
      <button on.click={on.close()}>"Close"</button>
    </header>
    <p>
      "Stop the ball on the stamp in as few putts as you can. Pull back from the ball and let go, "
      "or use the sliders. Drag anywhere else to turn the parcel and look around."
    </p>
    <dl class="things">
      <dt>"− and +"</dt>
      <dd>"above each slider change the aim by one degree, or the power by one percent."</dd>
      <dt>"Edges"</dt>
      <dd>
        "change neither the ball's speed nor its angle to them. Unfolded, its path is straight."
      </dd>
      <dt>"Corners"</dt>
      <dd>"stop a ball that runs directly into them. One that only grazes a corner rolls on."</dd>
      <dt>"Tape"</dt>
      <dd>"is slick, and the ball rolls much further on it."</dd>
      <dt>"String"</dt>
      <dd>"bounces a slow or glancing ball. A fast one hops over, and loses a little speed."</dd>
      <dt>"The stamp"</dt>
      <dd>"is sticky, but a fast ball will skid across it."</dd>
      <dt>"The strip"</dt>
      <dd>
        "has every face that the ball crossed. Where two would overlap, it's cut and goes on."
      </dd>
      <dt>"Take back"</dt>
      <dd>
        "undoes your last putt at no cost, and gives you its aim and power to adjust. Press it "
        "again for the putt before. A delivery still counts toward your best."
      </dd>
    </dl>
    <h3>"Registered post"</h3>
    <p>
      "Turn this switch on to go the long way round. The stamp then delivers the parcel only after "
      "the ball has collected three postmarks, in order. Par is two more, and these bests are kept "
      "apart from ordinary ones. Changing the switch starts the parcel afresh."
    </p>
    <dl class="things">
      <dt>"Postmarks"</dt>
      <dd>
        "are the rings P1, P2 and P3. The ball's center has to reach each in its turn, at any "
        "speed, and one that's out of turn does nothing. They never affect how the ball moves."
      </dd>
      <dt>"The next one"</dt>
      <dd>"is yellow, and shows through the parcel. Find the postmark turns to it."</dd>
      <dt>"Ink"</dt>
      <dd>
        "fills a ring that's been collected, and the label ticks it off. It's kept from putt to "
        "putt, until you start over or take its putt back. If you stop on the stamp too soon, putt "
        "on from there."
      </dd>
      <dt>"The strip"</dt>
      <dd>
        "shows each ring wherever its face appears. It and the list of faces mark only where that "
        "putt collected one."
      </dd>
    </dl>
    <shortcuts.Sheet class="keys" commands={keyboard.keys}/>
  </Dialog>
}

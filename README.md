# Putting Around the Parcel

Miniature golf on the outside of a parcel. The ball clings to the paper, and has to stop on a stamp
that's on a hidden face. A straight putt wraps over the edges, and the parcel turns to follow it.
Afterward the faces that it crossed peel off and unfold into a flat strip, which shows why it went
there. There are nine parcels: boxes, pyramids, prisms and boxes with a hole through them.

It's written in Stet, whose pages are experimental. It has only been tried in Chromium.

    stet run --watch     # serves it at http://127.0.0.1:8080
    stet test --scripts  # needs Node 22.15 or later, and Chromium
    stet prove
    stet release         # writes the site to site/dist

## Playing

- **Putt** by pulling back from the ball and letting go. Or use the sliders, or the arrows and
  Space.
- **A pull reaches 100%** by 10 pixels from the window's edge, in any direction, in windows down to
  568 by 320. Letting go inside the ball's circle calls it off. Toward an edge that's under 84
  pixels away, the pull starts inside the circle, so let go within 18 pixels of the ball, or where
  you pressed. To leave that much room, the parcel shrinks when the ball would come within 50 pixels
  of the page's edge, even if it's you who turned it. So turning can't spoil a pull. Scrolling can,
  in a window that the page doesn't fit, if it brings the ball nearer than that to an edge.
- **The − and + beside each figure** change the aim by exactly one degree, or the power by one
  percent, for each tap or click. Aim wraps between 359° and 0°, and power stops at 1% and 100%.
  They work just when the sliders do, and never putt.
- **Space** putts or skips ahead, whatever you last clicked or tapped. It presses a button or the
  switch only if you came to that by keyboard, and haven't since clicked it or in its dialog. The
  Putt button always takes Space, so it can go on to the next parcel.
- **Look around** by dragging anywhere else, or press Find the stamp.
- **Tape** is slick. **String** bounces a slow or glancing ball, and a fast one hops it. **The
  stamp** is sticky, but a fast ball skids across it, and that doesn't count.
- **The faces crossed** are listed under the strip, and may take a whole line of the mat. If they
  still don't fit, the list says how many there are, with an arrow to each side that has more.
  Scroll it, or Tab to it and use Left and Right.
- **The aim** is left pointing the way that the ball was going. After a corner stops the ball, it's
  turned right round, with the same power. Putting into the corner anyway still costs a stroke.
- **Start over** brings back your first aim, so that you can adjust a near miss. Every parcel can be
  done in one putt.
- **A hidden stamp or postmark** is captioned, as in "stamp, behind". The caption can be read on any
  paper and on the table. It's on its thing if it would hide under a third of it, and otherwise
  right beside it, with a line to it unless that would cross the ball or a dot. It never covers the
  ball, the aim's dots, another caption or another ring or stamp, so it may change sides as you aim.
  **Where no side has room, it's left out,** and the outline still shows. That's mostly on a phone
  that's on its side.
- **The hint** "Pull back, and let go" is left out where it would cover a caption or the aim's dots.

In a short, wide window, such as a phone on its side, the strip and the controls are beside the
parcel, so that all are in view without scrolling. That's tested down to 568 by 320.

In a high-contrast theme, every button takes the theme's colors. Sound's icon shows whether it's on,
and the current parcel in All parcels has a thick border.

Parcels can be played in any order. The browser keeps your best scores, which parcel you're on, and
whether sound and Registered post are on. It doesn't keep a round that's half played, since that's
only a few putts.

### Taking a putt back

Take back, or U, undoes your last putt at no cost, whenever Putts is above 0. Press it again for the
putt before, and so on to the tee. Holding a key down takes back only one.

- **The ball, the rings, the label and the mat** go back to how they were just before that putt. The
  strip of the putt before is already unfolded, and can be replayed. The sliders show the aim and
  power that you took back, and the parcel turns to show the ball.
- **A roll or a replay** ends at once, and any sound that's still ringing is cut off.
- **A putt that delivers the parcel** can be taken back too, but it has already counted toward your
  best. So Best is the one thing on the label that doesn't go back.
- **Nothing is left to take back** after you start over, open a parcel, change the switch or reload.
- **During a pull,** U only calls the pull off, as the other keys do.
- **Start over** brings back the aim that you last struck from the tee, even if you took it back.

### Registered post

This switch gives a harder way to play. It's off at first, and changing it starts the parcel afresh.
Another tab that's open keeps its own kind of post until it's reloaded.

- **A parcel has three postmarks,** which are rings of radius 0.25 on three different faces. They're
  marked P1, P2 and P3, so that they can't be taken for the strip's numbers. Par is two more. Every
  parcel can still be done in one putt, but by no more than 1% of opening aims.
- **The ball collects the next one** when its center comes onto or inside that ring, at any speed. A
  ring that's reached out of turn does nothing. Postmarks are kept from putt to putt, even if a
  corner stops the ball, until you start over or take back the putt that collected them.
- **The stamp** delivers the parcel only once all three are collected. If the ball stops there
  sooner, the page says which is next, and you putt on from the stamp.
- **A ring is inked,** with a thump, as the rolling ball reaches it, and the label's route and Find
  the postmark keep step with that. Skip ahead inks the rest in silence. A replay takes its putt's
  ink off the rings and the label, and puts it on again.
- **The strip** has a ring on every panel of its face. It and the list of faces mark only the stay
  on which that putt collected it. A face's number is left out sooner than cover a ring.
- **The next ring** is yellow, and shows through the parcel when it's hidden. Its caption has the
  first choice of place, before the stamp's.
- **Bests are kept apart** for the two kinds of post. Those from before there was a switch are
  ordinary bests.

## The rules, and how they're checked

The proofs are about how a putt, a round and a strip are worked out, in site/src/rules. **Unless a
rule below says otherwise, the page around them is only tested:** that your controls give the right
aim, parcel and kind of post, all that's drawn, listed or heard, and that scores are saved.

The proofs don't rule out a panic, which is an error that abandons what you just asked for. For
places, and for having no speed left, they allow for rounding, by far less than a pixel. Lengths are
in units of which a parcel is 2 or 3 long, and the ball's radius is 0.06.

**Crossing an edge never changes the ball's speed or its angle to that edge.** This is proved
exactly, for every crossing of every shot. It's also proved that the ball crosses only an edge that
it has reached with speed to spare, and comes out at the same place along it. It never rolls past an
edge without crossing, and it changes face in no other way.

**The unfolded strip lists exactly the faces crossed, including repeats.** It's proved that the
strip has one panel for each stay on a face, in order, with none missed or added. A ball that stops
exactly on an edge hasn't crossed it. That the ball really moves on each face after the first is
only tested.

Where a panel would cover an earlier one, as when string sends the ball back, the strip is cut and
goes on in a new piece. The strip's shape is only tested: that no panels overlap, that no cut is
needless, and that the path is straight over each fold.

**No number on the strip covers another.** It's proved that their places are at least a number's
width apart. Where they can't all fit, some are left out, and a very small strip has none. That none
is left out on a large mat is only tested.

**A shot that runs directly into a corner stops there.** "Directly" means that the ball's center
would pass within 0.025 of the corner. It then stops with its rim touching the corner. A ball that
only grazes a corner rolls on, even if it covers the tip. It's proved that a shot ends at its first
direct touch, whatever its speed, and that the ball's center never rolls to within 0.025 of a corner
of its face. It's also proved that a shot ends in no other way, except by running out of speed.

**String bounces a slow or glancing ball, and a fast one hops it.** To hop, the ball has to be
moving across the string at 1.7 or more as it first touches. The hardest putt sets off at 4. A
bounce keeps three quarters of the speed. **Every string that the ball hops costs it a fifth of its
speed,** so it keeps 64% over a knot, even at the very middle.

A ball may rest on string. When a ball that's on string is struck toward its middle line, or is
turned toward it by a bend at an edge, that counts as a first touch: it hops, or it bounces there
and then. One that heads away rolls off freely, and one that's already climbing as it crosses an
edge isn't judged again. So **a putt of 18% or less never gets the ball over string,** wherever it
lies.

Only part of that is proved: a putt of 18% or less never hops, each hop takes exactly a fifth of the
speed and doesn't turn the ball, and neither a hop nor a bounce shifts it or speeds it up. The rest
is only tested, including that hops and bounces happen just where there's string, and that the ball
never gets over a string without hopping it.

**A putt that delivers the parcel always counts toward your best, and no other putt does.** It
counts from the moment that it's struck, even if you then take it back, reload, start over or change
parcel. If you stay, nothing on the page gives the result away before the ball stops. So if the
score couldn't be saved, you're told only then. A replay records nothing. The build checks that only
the striking of a putt can record a score. Which putts do is only tested.

**After Take back, the same aim and power give exactly the same putt again.** It's proved that
taking back a putt leaves the round exactly as it was and gives back that putt's aim and power, and
that these then play the same shot with the same result.

**Putts, the ball's lie and the postmarks are just what they'd be if you had played only the putts
that you kept.** That's proved for any mix of putts and take backs from the tee. It's also proved
that a putt can be taken back whenever Putts is above 0.

**A registered parcel is delivered just when the ball stops on the stamp after reaching postmarks
1, 2 and 3 in that order.** It's proved that a round starts with no postmarks, and that no putt
loses one. The next is collected just where the ball's center first reaches its ring, and the center
never gets inside that ring without collecting it. It's also proved that the parcel is delivered
just when it has all three and the ball lies on the stamp. That a ball which is exactly on a ring's
rim collects it is only tested.

**From the same lie and aim, the ball goes exactly the same way in both kinds of post.** That's
proved for every putt, as is that both kinds start from the same tee on the same parcel.

**A round of one kind never changes a best of the other.** The two kinds of best are saved
separately. This rule is only tested.

**Working out a putt and its strip always ends.** That's proved, but only because every shot is
checked against a limit: one that needed over 1,000 straight stretches would panic. That no putt
comes near the limit is only tested.

It's also proved that:

- A putt costs one stroke, is struck from where the ball lies with the aim's direction and power,
  and leaves the ball where the shot ends.
- An ordinary parcel is delivered just when the ball's center lies on the stamp. A delivered parcel
  of either kind takes no more putts, and until then it refuses none.
- Friction never speeds the ball up, and it rolls no further than its speed can take it. That tape
  is slick and the stamp is sticky, just where they lie, is only tested.
- The aim that's offered after a putt keeps its power. Which way it points is only tested.
- A step of the aim or the power changes it by exactly one, wrapping or stopping at the ends, and
  leaves the other alone. So steps lead from any aim and power to any other. That each − and +
  takes the right step is only tested.
- Recording a score keeps the lower one and leaves the other parcels' alone, and the totals cover
  just the parcels that have a score.

### Checked as it runs

The proofs take these as given, and breaking one is a panic.

- Each solid is closed, its faces are convex, the two sides of each edge meet in space, and each
  edge runs the way that its bearing says. The nine parcels are constants, so that's checked in the
  build.
- A ball's place and speed are within generous limits, and its direction has length 1. That this is
  the right direction for its heading is only tested, since proofs can't follow a sine.
- Each route has three postmarks, on three different faces. That's checked in the build too.
- The direction across each tape and string has length 1 too.
- Every putt is shown rolling for some time, even one that can't move the ball.

### Tested

A referee, in rules/referee.tests and rules/wrapping.tests, measures shots in space with numbers of
its own. It checks the rules above about edges, corners, string and the strip's faces, along with
tape and the stamp, and that the ball stays on the parcel. It judges whole rounds on the nine
parcels, and putts from every edge, every corner, and beside and on every string. It has its own
list of each parcel's tape and string, so change that when you change a parcel.

A slow model, in rules/postmarks.tests, follows the ball in tiny steps to check which postmarks it
collects, and where. All 36,000 opening aims are played on each parcel in both kinds of post, to
count the holes in one. It's also tested that each ring lies wholly on its face, clear of string,
the stamp and the tee, and that each route can be done in par with one putt for each postmark.

The camera and the controls are tested too, as is that the page passes the rules the right aim and
parcel. A sharp edge or the wall of a hole can hide a rolling ball for a few frames. Page tests play
all nine parcels in both kinds of post, interrupt gestures, and read the lists, the scores and
pixels of the canvas back. Which noises a shot makes, and when, is tested, and so are the notes that
the page starts, which are none with Sound off, and that Take back asks for them to be cut off. No
test listens to what the browser makes of those notes.

Space is tested after every control on the page, by mouse and by finger. Captions and pulls are
tested at random lies, aims and turns on every parcel, and on the page in a few windows. The script
test/high_contrast.mjs measures every button's colors in Chromium's two high-contrast themes.

## The code

| In site/src | |
|-|-|
| rules/ | Solids, the ball, shots, postmarks, strips, parcels and scores, with their claims. A shot is worked out whole when it's struck, so the frame rate can't change it. |
| rules/proofs/ | The lemmas behind those claims, and the two rules of Take back. |
| scene/ | Plain functions for the camera, pulls, captions, playback and the unfolding. |
| paint/ | Drawing on the canvas. |
| game, viewpoint, hand, commands, focus, saved | The page's state, and what changes it. |
| The rest | Views, each beside its styles, and their helpers. |

It uses Stet's look, icons, dialog, shortcuts, toasts, tooltips, gestures and space. It leaves out
extra/zoomable, since the parcel is turned and not panned, and the strip shares its canvas so that
it can peel off it.
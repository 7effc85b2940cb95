# Putting Around the Parcel

Miniature golf on the outside of a parcel. The ball clings to the paper, and has to stop on a stamp
that's on a hidden face. A straight putt wraps over the edges, and the parcel turns to follow it.
Afterward the faces that it crossed peel off and unfold into a flat strip, which shows why it went
there. There are nine parcels: boxes, pyramids, prisms and boxes with a hole through them.

It's written in Stet, whose pages are experimental. It has only been tried in Chromium.

    stet run --watch    # serves it at http://127.0.0.1:8080
    stet test           # needs Node 22.15 or later, and Chromium
    stet prove
    stet release        # writes the site to site/dist

## Playing

- **Putt** by pulling back from the ball and letting go. Or use the sliders, or the arrows and Space.
- **Look around** by dragging anywhere else, or press Find the stamp.
- **Tape** is slick. **String** bounces a slow or glancing ball, and a fast one hops it. **The stamp**
  is sticky, but a fast ball skids across it, and that doesn't count.
- **Start over** brings back your first aim, so that you can adjust a near miss. Every parcel can be
  done in one putt.

Parcels can be played in any order. The browser keeps your best scores, which parcel you're on, and
whether sound is on. It doesn't keep a round that's half played.

## The rules, and how they're checked

The proofs are about the code in site/src/rules, for calls that return. That a shot always ends is
only tested, and so is everything that's drawn.

**Crossing an edge never changes the ball's speed or its angle to that edge.** This is proved for
every crossing of every shot, along with the fact that the ball changes face in no other way. It's
exact, because headings are whole numbers, in billionths of a degree. The proof takes each edge's
direction from the solid's description. That those directions are right, that the faces are joined
correctly, and that the ball comes out at the place where it went in, are tested by measuring in
space on every kind of shape.

**The unfolded strip lists exactly the faces crossed, including repeats.** It's proved that the strip
has one panel for each stay on a face, in order, with none missed or added. Where a panel would cover
an earlier one, as when string sends the ball back, the strip is cut and goes on in a new piece. Where
the panels lie, that none overlap, and that the path is straight over each fold, are tested.

**A shot that runs directly into a corner stops there.** "Directly" means that the ball's center would
pass within 0.025 of the corner, where the ball's radius is 0.06, and it stops with its rim touching
the corner. It's proved that a shot ends at the first such touch that's found on its face, whatever
its speed. Finding the touch is only tested, as is that a ball which is wide of a corner goes on.

It's also proved that a putt costs one stroke, starts where the ball lies and leaves it where the shot
ends; that a delivered parcel takes no more putts; and that recording a score keeps the lower one and
leaves the other parcels' alone.

Friction, tape, string, the stamp, the camera and the controls are tested. Page tests play all nine
parcels, interrupt gestures, and read the lists, the scores and pixels of the canvas back. No test
listens to the sound.

## The code

| In site/src | |
|-|-|
| rules/ | Solids, the ball, shots, strips, parcels and scores, with their claims. A shot is worked out whole when it's struck, so the frame rate can't change it. |
| scene/ | Plain functions for the camera, playback and the unfolding. |
| paint/ | Drawing on the canvas. |
| game, viewpoint, hand, commands, saved | The page's state, and what changes it. |
| The rest | Views, each beside its styles, and their helpers. |

It uses Stet's look, icons, dialog, shortcuts, tooltips, gestures and space. It leaves out
extra/zoomable, since the parcel is turned and not panned, and the strip shares its canvas so that it
can peel off it.

# Putting Around the Parcel

This is miniature golf on the outside of a parcel. The ball clings to the paper, and has to stop on
a stamp that's on a hidden face. A straight putt wraps over the edges, and afterward the faces that
it crossed unfold into a flat strip, which shows why it went there. The nine parcels are boxes,
pyramids, prisms and boxes with a hole through them.

It's a web page written in Stet, whose pages are experimental. It needs Node 22.15 or later.

    stet run --watch     # serves it at http://127.0.0.1:8080
    stet test --scripts  # needs Chromium
    stet prove
    stet release         # writes the site to site/dist

## Your first hole

The game opens on the Small Box. Set Aim to **90°** and Power to **35%**, and press Putt. The ball
crosses Top, Right and Bottom, and stops on the stamp. That's a hole in one.

**The aim** is a compass on the ball's face. With that face's printed name upright, 0° is up and 90°
is right. **The power** is a share of the longest putt, which rolls 10 units on bare paper. The
Small Box is 1.7 units wide, which is what 17% rolls.

Besides using the sliders and buttons, you can putt by pulling back from the ball and letting go.
Drag anywhere else to look around.

| Key | What it does |
|-|-|
| Left, Right | Turns the aim by 1°, or by 15° with Shift |
| Up, Down | Changes the power by 1% |
| Space | Putts, or skips the roll |
| Esc | Calls off a pull |
| A, D, W, S | Turns the parcel |
| F | Finds the stamp, the next postmark or the ball |
| U | Takes a putt back |
| R | Starts over |
| N | Opens the next parcel |

## The rules

1. **Each putt costs a stroke,** and the parcel is delivered when the ball's center stops on the
   stamp. Parcels can be played in any order, and each can be done in one putt.
2. **An edge never changes the ball's speed or its angle to that edge.**
3. **A corner stops a ball that runs directly into it.**
4. **Tape is slick, and the stamp is sticky,** though a fast ball skids across it.
5. **String bounces a slow or glancing ball, and a fast one hops it.**
6. **The strip lists exactly the faces crossed,** including repeats.
7. **Take back undoes your last putt at no cost,** and so on back to the tee.
8. **In registered post, the ball has to collect three postmarks in order** before the stamp counts,
   and par is two more.
9. **A putt that delivers the parcel always counts toward your best,** and no other putt does.

The rest is fine print.

### Corners, string and the strip

- "Directly" means that the ball's center would pass within 0.025 units of the corner. The ball,
  whose radius is 0.06, stops with its rim touching. One that only grazes a corner rolls on, even if
  it covers the tip.
- To hop, the ball has to be moving across the string at 1.7 units a second or more as it first
  touches. The hardest putt sets off at 4, and one of 18% or less never gets over string.
- A bounce keeps three quarters of the speed. Each string that's hopped costs a fifth, even at the
  very middle of a knot.
- A ball may rest on string. If it's struck toward the middle line, or a bend turns it that way,
  that's a first touch. One that heads away rolls off, and one that's climbing isn't judged again at
  an edge.
- A ball that stops exactly on an edge hasn't crossed it.
- Where a panel would cover an earlier one, the strip is cut and goes on in a new piece. A panel's
  number is left out sooner than cover a ring or another number, and a very small strip has none.
- If the list of faces under the strip overflows a whole line, it gives their count, with an arrow
  to each side that has more. Scroll it, or Tab to it and use Left and Right.

### Taking back and starting over

- Take back restores the ball, the rings, the mat and all of the label but Best. It ends any roll,
  replay or sound, and turns the parcel to the ball. The putt before is already unfolded, and can be
  replayed.
- The sliders then show the aim and power that you took back, which give exactly the same putt
  again.
- Holding a key down takes back only one putt. None is left to take back after you start over, open
  a parcel, change the switch or reload.
- Start over brings back the aim that you last struck from the tee, even if you took that putt back.

### Registered post

- The switch is off at first, and changing it starts the parcel afresh. Another tab keeps its own
  kind of post until it's reloaded.
- The postmarks are the rings P1, P2 and P3, of radius 0.25, on three different faces. They never
  affect the ball. The next one is yellow, and shows through the parcel.
- The ball collects that one when its center comes onto or inside the ring, at any speed. A ring
  that's reached out of turn does nothing.
- Postmarks are kept from putt to putt, even after a corner. If you stop on the stamp too soon, the
  page says which is next, and you putt on.
- A ring is inked with a thump as the ball reaches it, and the label and the Find button keep step.
  Skip ahead inks the rest in silence, and a replay inks its putt's rings afresh.
- The strip has a ring on every panel of its face. It and the list mark only where that putt
  collected it.
- No more than 1% of opening aims give a hole in one.

### Bests

- A winning putt counts as it's struck, even if you then take it back, reload, start over or change
  parcel. Nothing gives it away until the roll ends, not even a failure to save it. A replay records
  nothing.
- Each kind of post has its own bests. Those from before there was a switch are ordinary ones.
- The browser keeps your bests, your parcel and your two settings, sound and Registered post. It
  doesn't keep a round that's half played.

### The controls and the page

- After a putt, the aim keeps its power and points the way that the ball was going. After a corner
  it's turned right round, and putting into the corner anyway still costs a stroke.
- Each − or + changes its figure by exactly one, works just when the sliders do, and never putts.
  The aim wraps round, and the power stops at 1% and 100%.
- Space goes to the game, whatever you last clicked or tapped. A button or the switch takes it only
  if you came there by keyboard, and haven't since clicked it or in its dialog. Putt always takes
  it, and so can go on to the next parcel.
- During a pull, any of the game's keys only calls it off, as does letting go in the ball's circle.
- A pull in any direction reaches 100% by 10 pixels from the window's edge. Toward an edge that's
  under 84 pixels away, it starts inside the circle, so call it off within 18 pixels of the ball or
  where you pressed. However it's turned, the parcel shrinks to keep the ball 50 pixels from the
  page's edge.
- A hidden stamp or next ring has a caption, such as "stamp, behind", that's legible on any ground.
  It's on its thing if it would hide under a third of it. Otherwise it's right beside it, with a
  line to it unless that would cross the ball or the aim's dots.
- A caption never covers those, another caption or another ring or stamp, and the ring's has the
  first choice of place. With no room, it's left out, and only the outline shows.
- The hint "Pull back, and let go" is left out where it would cover a caption or the dots.
- A short, wide window, down to 568 by 320, has the strip and the controls beside the parcel, and
  needs no scrolling.
- In a high-contrast theme, every button takes the theme's colors. An icon shows whether Sound is
  on, and a thick border marks the current parcel.

### Known limits

- A short upright phone has to scroll, and scrolling the ball near the window's edge can spoil a
  pull.
- The letter keys need a Latin keyboard layout.
- At 568 by 320, the hint covers part of the route.
- The game has only been tried in Chromium.

## What's proved, and what's only tested

The proofs are about how a putt, a round and a strip are worked out. **The page is only tested,**
including what the controls pass on, all that's drawn, listed or heard, and that scores are saved.

| Rule | Proved | Only tested |
|-|-|-|
| 1. Putts | A putt costs one stroke, starts from the lie with the aim's direction and power, and leaves the ball where it ends. Delivery is just as rules 1 and 8 say, and a putt is refused just when the parcel has been delivered. | Each parcel can be done in one. |
| 2. Edges | The speed, angle and place along the edge are kept. The ball changes face only at an edge that it reaches with speed to spare, and never rolls past one. | The ball stays on the parcel. |
| 3. Corners | A shot ends at its first direct touch, or else by running out of speed. The ball's center never rolls to within 0.025 of its face's corners. | It keeps clear of other faces' corners. |
| 4. Surfaces | Friction never speeds the ball up, and it rolls no further than its speed can take it. | Tape and the stamp act just where they lie. |
| 5. String | A putt of 18% or less never hops. A hop takes exactly a fifth of the speed, and doesn't turn the ball. No hop or bounce shifts it or speeds it up. | Hops and bounces happen just where and how they should, and no ball gets over without a hop. |
| 6. The strip | It has one panel for each stay on a face, in order. Its numbers are placed at least a number's width apart. | The ball moves on each face after the first. No panels overlap, no cut is needless, and the path is straight over each fold. |
| 7. Take back | It works whenever Putts is above 0, restores the round exactly, and gives an aim that repeats the shot. A round is always what its kept putts alone would make it. | The mat, sliders and sound follow. |
| 8. Postmarks | A round starts with none, and no putt loses one. The next is collected just where the ball's center first reaches its ring. Both kinds of post have the same tee and the same shots. | Exactly touching the rim counts. Each ring lies clear on its face, and each route can be done in par. |
| 9. Bests | Recording a score keeps the lower score, and leaves other parcels' alone. Totals cover just the parcels with a score. The build checks that only striking a putt can record one. | Just the winning putts are recorded, each under its own kind of post. |
| The aim | A step of the aim or power is exactly one, and leaves the other alone. The aim after a putt keeps its power. | Each − and + takes the right step, and that aim points the right way. |

The proofs allow for rounding in places and in having no speed left, by far less than a pixel. They
don't rule out a panic, which is an error that abandons what you just asked for. They rely on these
checks, which panic if they fail:

- The build checks that each solid is closed, with convex faces and edges that meet and run as they
  should, and that each route is on three different faces.
- As the game runs, it checks that places and speeds are within generous limits, that directions
  have length 1, and that every putt rolls for some time. That a direction matches its heading is
  only tested, since proofs can't follow a sine.
- Each shot is checked against a limit of 1,000 straight stretches, which is the only reason that
  working out a putt is proved to end. That none comes near it is only tested.

A referee with numbers of its own judges whole rounds, and putts from every edge, corner and string.
A slow model checks the postmarks, and all 36,000 opening aims are played on each parcel. Captions,
pulls and the camera are tried at random, though a sharp edge or a hole can hide a rolling ball for
a few frames. Page tests play every parcel in both kinds of post, and read back words, pixels and
notes, but none listens to the sound itself. test/high_contrast.mjs measures the buttons' colors.

## The code

Everything here is in site/src.

- **rules/** works out shots, postmarks, rounds, strips and scores, and has the parcels. A shot is
  worked out whole as it's struck, so the frame rate can't change it. The lemmas are in
  rules/proofs/.
- **scene/** decides what's seen and heard: the camera, framing, pulls, hidden rings and stamps,
  captions, playback and the unfolding. **paint/** draws it.
- **game, viewpoint, overlay and saved** hold the page's state: the round, the parcel's turn, what's
  laid over the parcel, and what the browser keeps.
- **hand, keyboard and commands** turn the pointer, keys and buttons into changes.
- **app, label, stage, controls, mat, picture, shelf and help** are the views. **layout** measures
  the page, **sound** plays its notes, and **words** has its messages.

Tests are beside their code, or in a file named for their subject, such as bests.tests. Their shared
steps are in helpers.tests and rules/playing.tests. The referee is in rules/referee.tests and
rules/wrapping.tests, and has its own list of tape and string, so change that when you change a
parcel.

The page uses Stet's look, icons, dialog, shortcuts, toasts, tooltips, gestures and space. It leaves
out extra/zoomable, since the parcel is turned and not panned, and the strip shares its canvas so
that it can peel off it.

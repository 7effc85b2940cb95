# Reviews

## 2027-01-09, of e797f2c

**No bug was found.**

### For the owner to decide

1. **Should Space putt after Take back has been clicked?** On the Small Box in registered post, play
   90° at 17%, 270° at 22% and 270° at 17%. Click Take back, press Up, and press Space. It doesn't
   putt at 18%. The button still has the focus, so a second putt is taken back: Putts is 1, postmark
   2 is gone, and so is the adjusted aim. That's how buttons usually work, and U doesn't have the
   problem, but README.md offers "the arrows and Space", and adjusting is what Take back is for.
2. **Should a winning putt that's taken back still count?** On the Small Box, strike 90° at 35% and
   press U at once. Putts is 0 and no delivery was shown, but Best is 1, and All parcels says "1 of
   9 delivered". Your ticket says that the label goes back, and an earlier one that such a putt
   always counts. README.md and the help follow the earlier one.

### Blemishes that hide nothing

- At 704 by 320 on a touch screen, in registered post, the Paperweight and the Picture Frame make
  the page 13 pixels too tall. Every button is still in view.
- In a narrow window whose scroll bars take up room, the message can hang 4 pixels below the mat.
  Try the Wreath at 60° and 100%, at 568 by 320.

### What was tried

- **The rules,** by 270,000 random rounds of up to 12 putts over the nine parcels, many aimed at
  edges, corners and string. The project's referee passed every putt. None of 18% or less got over
  string, and none had more than 47 legs.
- **The camera,** over some 28,000 putts. It always settled with the ball in sight. On the two
  parcels with holes, a rolling ball was hidden for a sixth of a second at most.
- **The built page in Chromium,** by 2,600 random steps: putts, pulls, Take back, Replay, Start
  over, the switch and other parcels, many in the middle of a roll. After every 25, it matched a
  fresh page that had played only the kept putts. Also 200 putts, all taken back, and a strip of 29
  faces.
- **Input:** double clicks, held keys, Ctrl with a shortcut, a pull that's let go off the stage or
  made on a scrolled page, and the sliders by mouse, keys and touch.
- **Scores:** two tabs that win at once, storage that's blocked or that fills and is freed, and
  reloading. None was lost without a warning.
- **Layout:** every parcel in both kinds of post, at 22 window sizes, with a mouse and with touch.
  An upright phone of 375 by 667 or less has to scroll, which README.md doesn't rule out.

No other browser or real phone was tried, and nobody listened to the sound.

## 2027-01-09, of 7d5fd2d

**No bug was found in the play or the scores.** This review looked where the one above didn't. The
code is the same, so that one's two questions are still open.

### For the owner to decide

1. **Should a phone have a way to nudge the aim by one degree?** Take back gives you the aim to
   adjust, but at 390 by 800 a pixel of the Aim slider is 2.5°. Taps on neighboring pixels gave 46°,
   48°, 51° and 54°, and the Small Box's registered holes in one are at 49° and 50°. Dragging the
   thumb 14 pixels did nothing, as the browser waits to be sure of a drag, and 20 pixels went from
   56° to 106°. A pull is finer, but it starts the aim afresh.
2. **The question above about Space is wider than Take back.** Click Start over, press Up, and press
   Space: it starts over again, and the adjusted power is lost. After a click on the switch, Space
   turns it back. After a click on a parcel in All parcels, Space opens that list again.

### Blemishes

- In a light high-contrast theme (`forced-colors: active`), the Sound button is almost invisible
  while sound is on: a cream icon on white, with no border. It still works, and it's clear with
  sound off or in a dark theme.
- At 568 by 320 on a touch screen, pulling straight down from the Picture Frame's tee gives 63% at
  10 pixels from the screen's edge, and 85% at the very edge. The slider still goes to 100%.
- With a Russian keyboard layout, the U key doesn't take back. The button does.

### What was tried

- **The strips** of 215,000 putts, in rounds of up to eight on the nine parcels, many of them soft
  or at round angles. No panels overlapped, the path was straight over every fold, and each strip
  landed on the mat. The ball moved on every listed face after the first. The longest had 30 faces.
- **Find the stamp and Find the postmark,** 9,000 times from random turns. The parcel always came to
  rest with it in sight.
- **The order of painting** on the two parcels with holes, copied into a script and checked by depth
  from 6,000 directions. No face was painted over a nearer one.
- **Captions,** 18,000 of them, as each parcel was turned at random in three windows with a small
  stage. None went off the canvas, under a card or onto the strip.
- **Sound,** by measuring what Chromium puts out. A first pull by mouse or by touch is heard when
  autoplay is blocked. Take back silences the chime at once, and the next putt is heard.
- **Scores:** going Back to a page that was left in mid-roll while another tab scored, a tab that's
  frozen in mid-roll, and storage that's cleared during play. No best was lost or made worse. Saved
  scores that are cut short or have one bad entry all vanish from the page with no warning, but
  their text is kept under another key, and nothing in the game writes them that way.
- **Input:** a double click on each parcel in the list, keys behind the help, Caps Lock, Enter held
  on Putt, a slider that's dragged back, interrupted or held through a putt, and turning the phone
  during a pull and during a roll.
- **Settings:** dark mode, reduced motion, a 24-pixel font, an Arabic locale, and a processor slowed
  four times. A page that's at rest asks for no frames.

This too was only in Chromium, with touch emulated. No screen reader was tried.

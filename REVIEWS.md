# Reviews

## 2027-01-09, of e797f2c

**No bug was found.**

### For the owner to decide

1. **Should Space putt after Take back has been clicked?** On the Small Box in registered post, play
   90° at 17%, 270° at 22% and 270° at 17%. Click Take back, press Up, and press Space. It doesn't
   putt at 18%. The button still has the focus, so a second putt is taken back: Putts is 1, postmark
   2 is gone, and so is the adjusted aim. That's how buttons usually work, and U doesn't have the
   problem, but README.md offers "the arrows and Space", and adjusting is what Take back is for.
2. **Should a winning putt that's taken back still count?** On the Small Box, strike 90° at 35% and
   press U at once. Putts is 0 and no delivery was shown, but Best is 1, and All parcels says "1 of
   9 delivered". Your ticket says that the label goes back, and an earlier one that such a putt
   always counts. README.md and the help follow the earlier one.

### Blemishes that hide nothing

- At 704 by 320 on a touch screen, in registered post, the Paperweight and the Picture Frame make
  the page 13 pixels too tall. Every button is still in view.
- In a narrow window whose scroll bars take up room, the message can hang 4 pixels below the mat.
  Try the Wreath at 60° and 100%, at 568 by 320.

### What was tried

- **The rules,** by 270,000 random rounds of up to 12 putts over the nine parcels, many aimed at
  edges, corners and string. The project's referee passed every putt. None of 18% or less got over
  string, and none had more than 47 legs.
- **The camera,** over some 28,000 putts. It always settled with the ball in sight. On the two
  parcels with holes, a rolling ball was hidden for a sixth of a second at most.
- **The built page in Chromium,** by 2,600 random steps: putts, pulls, Take back, Replay, Start
  over, the switch and other parcels, many in the middle of a roll. After every 25, it matched a
  fresh page that had played only the kept putts. Also 200 putts, all taken back, and a strip of 29
  faces.
- **Input:** double clicks, held keys, Ctrl with a shortcut, a pull that's let go off the stage or
  made on a scrolled page, and the sliders by mouse, keys and touch.
- **Scores:** two tabs that win at once, storage that's blocked or that fills and is freed, and
  reloading. None was lost without a warning.
- **Layout:** every parcel in both kinds of post, at 22 window sizes, with a mouse and with touch.
  An upright phone of 375 by 667 or less has to scroll, which README.md doesn't rule out.

No other browser or real phone was tried, and nobody listened to the sound.

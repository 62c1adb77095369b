# Reviews

## 2027-01-08, at 91c1994

**No bug found.** The built page was tried in Chromium with mouse, key and touch events, and not on a
real phone. Nobody listened to the sounds.

- **Figures.** A separate model of README.md's rules, given only each day's passengers, trains and
  starting places, gets all five of Mabel's targets. The page matched it on 30 plays across the week,
  including rapid tapping and holds in the last minutes: both lists, the count left out, the total, a
  picked row, and a second try from that row.
- **A day played live,** with pauses, matched the model in its score, its rows, and both maps' queues
  and loads at 121 moments. After a reload, "See your best" gave the same charts and figures.
- **Layout.** A picked row's map was in view and uncovered at 25 sizes from 360 by 640 and 640 by 360
  up. At about 200 sizes, play fitted the screen with a loss of five digits, with and without touch.
- **Controls.** Double clicks, two fingers, pausing with a key or the mouse down, and switching lists,
  trying again or opening the best while the replay ran.
- **Saving.** A worse day in a second tab kept the best. Full or blocked storage gave a warning. The
  table and "See your best" worked with the server gone.

### For the owner to decide

None of these breaks a written rule. "Case 2" is Monday played as Mabel would, but without holding
Yellow at 2:28.

1. **Should a picked moment be harder to lose?** README.md guards it only against a tremor after a
   click. In case 2, picking the 2:28 row and then doing any of these shows another time:
   - At 1280 by 720, scrolled to the bottom, double-click the row. The first click slides a chart under
     the mouse, and the second lands on it. The map shows 2:40.
   - In the same place, pick the row with Enter while the mouse rests at (400, 300). When the mouse
     moves one pixel, the map shows 3:13.
   - At 360 by 640, scroll back to the charts, and swipe up on one to return to the map. It showed 3:58.
2. **Should Pause work with a thumb on the hold button?** A tap on it with a second finger does
   nothing, so on a phone the player has to let the bus go first. At a keyboard, P pauses during a hold.
3. **Should "Start over" ask first?** It's beside "Clock off early", and one press loses a half-played
   day for good. Reloading asks before it does the same.
4. **Should one damaged score cost the others?** With Monday's best at 5,000, and Tuesday's score
   changed by hand to `"x"`, Monday shows no best. The next finished day starts a new logbook, and the
   old text survives only under the storage key `logbook.unread`. A damaged *play* loses no score.
5. **Should "Start the day" fit a laptop's short window?** README.md warns of scrolling only under 608
   high. At 1366 by 625, on Wednesday with a best score, 37 of the button's 52 pixels are below the
   first screen. Play itself fits.

# Reviews

The owner has settled all ten questions below. Numbers 1, 6, 7 and 9 were mended, and README.md gives the
rest as limits.

## 2027-01-08, at 91c1994

**No bug found.** The built page was tried in Chromium with mouse, key and touch events, and not on a
real phone. Nobody listened to the sounds.

- **Figures.** A separate model of README.md's rules, given only each day's passengers, trains and
  starting places, gets all five of Mabel's targets. The page matched it on 30 plays across the week,
  including rapid tapping and holds in the last minutes: both lists, the count left out, the total, a
  picked row, and a second try from that row.
- **A day played live,** with pauses, matched the model in its score, its rows, and both maps' queues
  and loads at 121 moments. After a reload, "See your best" gave the same charts and figures.
- **Layout.** A picked row's map was in view and uncovered at 25 sizes from 360 by 640 and 640 by 360
  up. At about 200 sizes, play fitted the screen with a loss of five digits, with and without touch.
- **Controls.** Double clicks, two fingers, pausing with a key or the mouse down, and switching lists,
  trying again or opening the best while the replay ran.
- **Saving.** A worse day in a second tab kept the best. Full or blocked storage gave a warning. The
  table and "See your best" worked with the server gone.

### For the owner to decide

None of these breaks a written rule. "Case 2" is Monday played as Mabel would, but without holding
Yellow at 2:28.

1. **Should a picked moment be harder to lose?** README.md guards it only against a tremor after a
   click. In case 2, picking the 2:28 row and then doing any of these shows another time:
   - At 1280 by 720, scrolled to the bottom, double-click the row. The first click slides a chart under
     the mouse, and the second lands on it. The map shows 2:40.
   - In the same place, pick the row with Enter while the mouse rests at (400, 300). When the mouse
     moves one pixel, the map shows 3:13.
   - At 360 by 640, scroll back to the charts, and swipe up on one to return to the map. It showed 3:58.
2. **Should Pause work with a thumb on the hold button?** A tap on it with a second finger does
   nothing, so on a phone the player has to let the bus go first. At a keyboard, P pauses during a hold.
3. **Should "Start over" ask first?** It's beside "Clock off early", and one press loses a half-played
   day for good. Reloading asks before it does the same.
4. **Should one damaged score cost the others?** With Monday's best at 5,000, and Tuesday's score
   changed by hand to `"x"`, Monday shows no best. The next finished day starts a new logbook, and the
   old text survives only under the storage key `logbook.unread`. A damaged *play* loses no score.
5. **Should "Start the day" fit a laptop's short window?** README.md warns of scrolling only under 608
   high. At 1366 by 625, on Wednesday with a best score, 37 of the button's 52 pixels are below the
   first screen. Play itself fits.

## 2027-01-08, second review, at 6230a3d

**No bug found.** This looked where the review above didn't, on the released build in Chromium. Again
there was no real phone, and nobody listened to the sounds.

- **Charts and the figures table.** A separate model was compared with the page on 30 plays, six for each
  day, from no holds to holding all day. They agreed on every recorded point of both path charts and the
  savings chart, the hold bars, the passenger count, and all six figures for both towns.
- **Sounds,** by logging each note: ticks during a hold, the bell at release and the horn for a train.
  None came during a pause or a replay, or when muted. Mute outlasted a reload.
- **Leaving and coming back.** Back during play asked first, and Forward gave the paused day. Switching
  tabs during a hold paused it. A page restored by Back showed and kept a better score from another tab.
- **Saved plays** that were missing, out of order, out of range, a minute off or another day's all kept
  their score, and had no "See your best".
- **Controls.** Pressing straight after "Start the day", each way into and out of a pause, turning the
  phone during a hold, the slider and chart in turn, and tabbing both ways through the report.
- **Bad conditions.** The table still came when the worker's script was missing, cut short or replaced
  by HTML. With the processor slowed six times, the longest stall was 1.3 seconds, at clocking off.
  Opening 25 reports in a row left no extra elements or workers. Dark mode was readable.

### For the owner to decide

None of these breaks a written rule. The five questions above are still open.

6. **Should the table give up on a stalled connection?** Load the page, have the server take the request
   for the worker's script and never answer, and finish a day. After 150 seconds the report still said
   "Mabel is going over your day…". There's no table, "Try again from here" or "See your best", and the
   next day's table waits too. The score is saved. Once the request was answered or dropped, the table
   came in half a second.
7. **Should Replay bring a map into view on a phone, as picking a row does?** At 360 by 640, open a report
   and press Replay. The "With you" map begins 1,302 pixels down, so the replay runs with neither town on
   the screen. It's the same at 390 by 844 and 640 by 360.
8. **Should a long queue keep off the sign before it?** Start Thursday, clock off, and move the slider to
   3:07. On the "With no inspector" map, the School's 36 people stand on the Market's "11", which is hard
   to read. It takes a queue of about 35, which Monday and Friday also reach with no inspector. After
   holding all day, most of the signs are partly covered.
9. **Should the gauge work in a high-contrast theme?** With forced colours on, start Monday. The needle,
   the gauge's coloured zones and the timeline's bar aren't visible. The advice in words still is.
10. **Should there be a way to hold a bus without keeping something pressed?** A bare click on "Hold the
    bus", with no key or pointer down, does nothing. Voice control and screen readers may send only that,
    though neither was tried.

# Three Buses at Once

A game about why buses bunch. You're the inspector at one stop on a loop. A late bus finds more
passengers and gets later still, and school bells and slow trains keep upsetting the spacing. All
you can do is make a bus wait, while everyone aboard counts the seconds.

It's a web page of HTML and SVG, written in Stet. Stet's pages are experimental, and this one has
only been tried in Chromium.

    stet run --watch    # serves it on port 8080
    stet test           # runs the tests
    stet prove          # proves the claims

## How to play

- Pick one of the five days. Each runs from 2:00 to 5:00, which takes three or four minutes at the
  steady pace. The clock runs three times faster while no bus is near your stop.
- Keep the big button or the space bar down to hold a bus, and let go to send it on. You can press
  before the bus arrives. The gauge shows how it sits between the other two.
- P pauses, and so does leaving the window. From there you can change the pace, start over, or clock
  off and let the day finish without you.
- At the end, time charts show each bus's path with you and with no inspector, and the minutes that
  you saved. Point at a chart, move the slider or press Replay to see both towns at any moment.
- You get a star for each third of what Mabel saved. She's the last inspector, and let each bus go
  just after the gauge turned green. She can be beaten on every day.

The browser remembers your best score for each day, and whether you've muted the sound. It doesn't
keep a day that's half played.

## The rules, and how they're checked

The rules are in site/src/rules, which has no vars or views.

| Rule | Proved | Only tested |
|-|-|-|
| Passengers board in arrival order. | A bus takes the head of the queue, and nobody left in the queue came earlier. Nobody boards before they've arrived. | That a bus at a stop gets its turn at the queue, and that people who come in the same second keep their order. |
| A bus is never over capacity. | No bus ever has more than 30 riders. When it's a bus's turn, it takes someone if it has room and its door is free. | |
| People get off at their own stops. | Every finished trip ended at the rider's stop, and nobody is carried past theirs. As many people are riding or home as have left the queues. | That the buses keep moving, so that trips do finish. |
| Time held aboard counts as waiting. | During a hold, the buses at your stop don't move, and each second is added to the wait of everyone who is staying aboard. No other second is counted as held. A hold ends just when the signal does. A town's minutes of waiting are its queueing plus its held time, to within a minute. | When a hold begins, adding up the time in queues, and subtracting one town's minutes from the other's. |
| The comparison day has the same passengers. | The two towns always have the same clock, the same trains, and the same passengers arriving at the same times. Nobody is held in the second. | That the second town is the same whatever you do, and that doing nothing saves exactly nothing. |

All that the page draws, and its buttons and keys, are only tested. The tests compare its totals with
a count of heads in each second, and its charts with the buses' positions. No test listens to the
sounds.

The brief left these open, and this is how they were decided:

- A hold begins when the bus would otherwise have left, so ordinary boarding time isn't waiting. Nor
  is time at the level crossing. Every bus stays at least 35 seconds at your stop, in both towns.
- Buses don't overtake, and people board only the first in line. Riders who are stuck behind a held
  bus count as held, and so does someone who boards one.
- Counting stops at 5:00. Anyone who's still in a queue has waited until then.
- Queueing and held time are each rounded to the minute, so that the figures on the page add up.
- "All three bunched" is the time for which the three buses were within one stop of each other.
- A day has the same passengers each time that it's played, so scores can be compared.

## The code

site/src/game.stet has the state and the clock, logbook.stet saves the scores, and views/ draws
everything. The page uses Stet's look, icons, tabs, dialog, tooltips and extra/data_table. It leaves
out three parts that might have fitted:

- widgets/shortcuts runs a command when a key is pressed, and the main key here is one that's held.
- widgets/toasts would cover the hold button, so news goes beside the timeline.
- extra/zoomable pans with a drag, and a drag on these charts picks the moment to replay.

# Three Buses at Once

A game about why buses bunch. You're the inspector at one stop on a loop. A late bus finds more
passengers and gets later still, and school bells and slow trains keep upsetting the spacing. All
you can do is make a bus wait, while everyone aboard counts the seconds.

It's a web page of HTML and SVG, written in Stet. Stet's pages are experimental, and this one has
only been tried in Chromium.

    stet run --watch    # serves it on port 8080
    stet test           # runs the tests, and with --scripts those in test/ too
    stet prove          # proves the claims

## How to play

- Pick one of the five days. Each runs from 2:00 to 5:00, which takes three or four minutes at the
  steady pace. The clock runs three times faster while no bus is near your stop.
- Keep the big button or the space bar down to hold a bus, and let go to send it on. You can press
  before the bus arrives. The gauge shows how it sits between the other two.
- P pauses, and so does leaving the window. From there you can change the pace, start over, or clock
  off and let the day finish without you. If a bus is near your stop when you go back, the clock waits
  until you press, for up to two seconds.
- At the end, time charts show each bus's path with you and with no inspector, and the minutes that
  you saved. Point at a chart, move the slider or press Replay to see both towns at any moment.
- You get a star for each third of what Mabel saved. She's the last inspector, and let each bus go
  just after the gauge turned green. She can be beaten on every day.
- In a high-contrast theme, light or dark, the needle, the edges of the gauge's zones and the timeline's
  bar are drawn in the theme's own colours.

The browser remembers your best score for each day, the play behind it, and whether you've muted the
sound. It doesn't keep a day that's half played, so it asks before you reload or leave during one.

## Going over a day

The report's full table has a row for each time that a bus left your stop, held or not. A bus that's
still there at 5:00 has one only if you held it.

- Every report opens with a short list, in time order: the buses that gained or lost 50 minutes or more
  against Mabel, and the costliest however little it lost. **The bus that's named as costliest is always
  listed.** The total is of every bus, listed or not.
- Whenever buses are left out, a line just above the total has how many they are and their minutes
  together, even if that's 0. It can't be picked or tried again. **In either list, the minutes on show add
  up to exactly the total.**
- The table says how many buses are left out. "Show all" lists them, and then reads "Show fewer". It keeps
  the focus, and the choice isn't remembered. If none would be left out, there's no count and no button.
  **Switching lists changes no score, no kept play, and not the replay's moment.**
- A row gives the time at which the bus became first in line, its colour, the seconds that you held it,
  and the seconds that Mabel would have, taking over your town at that time. She signals whenever the
  needle is under 51 of 100.
- Its minutes against Mabel are the day's saving if she had taken over just after the bus left, less the
  saving if she had taken over at the row's time. For a bus that never left, the first is your own
  saving. **The rows add up to exactly your saving less Mabel's.**
- The row that lost most, or the earliest of those, is marked and named under the headline. If none lost
  anything, none is.
- Picking a row moves the replay to the last moment that it has at or before the row's time. It has one
  every ten seconds. On a desktop the maps stay beside the table, and on a phone the slider stays above.
- Picking a row also brings the "With you" map and its caption wholly into view, clear of the slider. If
  they're in view already, the page doesn't move. Starting the replay does the same, and leaves Stop on the
  screen. Stopping it never moves the page, and you can scroll away while it plays.
- **Scrolling never changes the replay's moment.** A tap or a sideways drag on a chart or the slider picks
  one, and a touch that scrolls the page doesn't.
- Once a row has been picked, in any way, or the page has scrolled, a chart follows the mouse only when it
  has moved 12 pixels or been pressed afresh. Otherwise a tremor would lose the moment.
- A double click on a row, which is two clicks or taps within half a second and 12 pixels, does just what
  one click does.
- The table may come after the headline and charts. It never freezes the page or shows another play's
  rows, and it fits a window 360 pixels wide.
- **Once the page has loaded, a whole day and its report never depend on the connection.** The table, the
  costliest bus and "See your best" come within ten seconds on an ordinary computer, and an answer that
  comes late changes nothing on show.
- "Try again from here" goes into play at the row's very second, with your earlier holds and without
  your later ones. The clock waits for a press as it does after a pause. From there it's an ordinary
  day, and "Start over" goes back to 2:00.
- "See your best" opens the report of the day's best play, and changes no score. It's offered before
  play, and on the report of any other play of that day. A tie keeps the earlier play.
- A best score whose play wasn't kept, is damaged or doesn't give that score stays, with its stars. It
  has no "See your best" until it's beaten.
- **A day that you try again, or open later, is the very day that you'd have had by playing those holds
  straight through.**

## The rules, and how they're checked

The rules are in site/src/rules, which has no vars or views, apart from the one on best scores in
logbook.stet. Start with the claims on `Town` and `Town.tick`, whose words are defined in second.stet
and riding.stet. They hold for any passengers, any trains, any use of the signal, and any starting
places that are in order.

The proofs are of the figures that the rules work out. That the page draws those figures, and that its
buttons, keys and clock do the right thing, is only tested. Mabel's five targets are written down, and
only a test checks that she really saves that much.

| Rule | Proved | Only tested |
|-|-|-|
| Passengers board in arrival order. | In each second, the first bus at a stop takes the head of its queue just if it has room, its door is free and nobody is getting off. Nobody left in the queue came earlier, and people who come in the same second keep their order. Nobody boards before they've arrived. A bus with room never drives away from someone who has come. | |
| A bus is never over capacity. | No bus ever has more than 30 riders. | |
| People get off at their own stops. | Every finished trip ended at the rider's stop, and nobody is carried past theirs. Those who are riding or home are the very people who left the queues, each once, with their own times and stops. A finished trip never changes. | That trips do finish. The claims say what each second brings, and not how long a journey can take. |
| The signal holds a bus. | A hold begins just when the signal is up and a bus would otherwise have left your stop, and ends just when the signal does. During it, the buses at your stop don't move. The chart's list of holds covers just the seconds that were held, and nobody is held once you've clocked off. | |
| The close-up counts everyone who is held. | During a hold, it counts the riders who are going further, in every bus at your stop. At other times it counts nobody. Each second adds at most one second of held time for each person counted. | The seconds that it counts, and that the speech bubble shows both figures. |
| The gauge advises on the bus at your stop. | Its bus is the first in line at your stop, or else the next to come, and its gaps are that bus's own. The advice is to hold just when the bus is under two stops from the one ahead, or nearer to that than to the one behind. With all three at your stop, the first is always late. | The words for that advice, the names of the bus and its neighbours, and the needle. |
| Buses keep to the road's rules. | No bus overtakes, passes a closed crossing, or leaves your stop before it has been first in line there for 35 seconds. A bus that's first in line, has finished at the door and has stayed long enough always moves, unless a train or your signal stops it. | That the crossing is closed just when the day has a train, and that the map draws no bus through the barrier or the train. |
| Time held aboard counts as waiting. | Each second of a hold is added to the wait of each rider at your stop who is going further, including one who has just boarded. Nobody else's held time ever changes. Queueing time starts at nothing, and grows by a second for each second that each person spends in a queue. The report's average and longest waits count both kinds of time, for everyone who has come, whether they're queueing, riding or home. | |
| The report says how long the buses were bunched. | It's the seconds that began with all three within one stop of each other, to the nearest minute. | |
| The comparison day has the same passengers. | The two towns start the same, and always have the same clock, the same trains, and the same passengers arriving at the same times. The second always runs as if there were no signal, and nobody is held in it. Until you signal, they stay the same and you've saved exactly nothing. | Making each day's passengers and crowds. |
| The result is the minutes saved. | They're the second town's minutes of waiting less yours, and within a minute and a half of the exact figure. Every ten seconds, both towns' positions, gaps, loads, queues and waiting are recorded for the charts, and later seconds don't change that record. | That the running score, the chart, the headline and the best score all use that figure. |
| There's a star for each third of Mabel's saving. | A third of her target earns one star, two thirds earn two, and all of it earns three. Saving nothing, or less, earns none. | That she can be beaten, that following the gauge earns a star, and that the target shown is hers for the day. |
| The best score is remembered, with its play. | A score and its play replace a day's best just if the score is better, so a tie changes nothing, and the other days keep theirs. The best that's looked up for a day is that day's own. | That each finished day is entered with its own score and play, and that the browser keeps them. That a play isn't offered if it's damaged or doesn't give its score. |
| The rows add up to your saving less Mabel's. | Their total is exactly your saving less her target. The costliest row is the one that lost most, or the earliest of those, and there's none just when no row lost anything. | Which buses have rows, their order, and every figure in a single row. A wrong row would still add up, since the next would make up the difference. The rows are compared on all five days with a slow model that has Mabel take over twice for each row. |
| The short list has the buses that mattered. | It's just the rows that gained or lost 50 minutes or more, and the costliest, unchanged and in the full table's order. The costliest is always in it. It and the buses left out come to as many buses, and as many minutes, as the full table. | That the page draws that list and the line for the rest, and names the same bus as costliest. That every report opens short, and that switching lists changes no score, kept play or moment. |
| A day that's tried again or opened is the very day that was played. | Playing the same holds again, as far as any second, gives both towns just as they were then, with none of the later holds. A press that held no bus makes no difference. | That the reopened day's list of holds and its charts are the same too, and that each button opens the right play at the right second. |

The tests compare the page's totals with a count of heads in each second, and its charts with the buses'
positions. They compare the gauge and the speech bubble, frame by frame, with a town that they run
themselves. The phone's layout is measured in Chromium at eleven sizes, with and without touch, and so is
the map after a row is picked or the replay is started. Neither has been tried on a real phone, and nor
have the taps and swipes. No test listens to the sounds.

Page tests have no real workers or forced colours, so two scripts play the built site in Chromium.
test/connection.mjs uses connections that work, fail and stall, and test/forced_colours.mjs looks at
pictures in high-contrast themes. That the page stays responsive without a worker was measured by hand.

The proofs take the places of the stops and the crossing as given, and don't rule out the page stopping
with an error (a panic). That a day's buses start in order, and that nobody's journey ends where it
began, are checked when the day is made.

The brief left these open, and this is how they were decided:

- A hold begins when the bus would otherwise have left, so ordinary boarding time isn't waiting. Nor
  is time at the level crossing. Every bus stays at least 35 seconds at your stop, in both towns.
- One person uses the door at a time, for 9 seconds to get on or 2 to get off. A bus stays at least 6
  seconds at the other stops.
- Buses don't overtake, and people board only the first in line. Riders who are stuck behind a held
  bus count as held, and so does someone who boards one.
- Only a hold counts as waiting aboard. Riders lose nothing in a bunch, nor in the 8 seconds or fewer
  that a released bus waits for someone in its door.
- Counting stops at 5:00. Anyone who's still in a queue has waited until then.
- Queueing and held time are each rounded to the minute, so that the figures on the page add up. A
  table that adds up matters more than one minute in thousands.
- The map sets the buses of a bunch apart, so its barrier waits for one that has just beaten a train.
- A day has the same passengers each time that it's played, so scores can be compared.
- Only each day's best score and its play outlast the page. A half-played day doesn't, nor any other.
- A play is its day and its holds. One with just the same holds as your best isn't another play, so its
  report doesn't offer "See your best".
- "See your best" appears a moment after the page or a day opens, once its play has been replayed and
  has given just those holds and that score.
- A phone must show the whole game at once, since a player with a thumb on the button can't scroll.
- A gap that would read "8.0 stops" is "a full lap". The gauge's needle never hides its words.

## On a phone

This holds upright from 360 by 640 up, and sideways from 640 by 360 up. A desktop keeps its layout. A
window counts as a phone if it's under 832 pixels wide, or under both 1,200 wide and 608 high. A wider
one is a desktop however short it is, and may have to scroll if it's under 608 high.

- During play, these are wholly on the screen, and none covers another: the clock, the timeline and its
  news, Pause, Mute, the map, the close-up with its speech bubble, the gauge and its advice, the hold
  button, and the minutes saved or lost with the target.
- The title, the dials and the two towns' totals go to make room. The pictures shrink but aren't
  cropped, and the map is at least 224 pixels wide. The hold button is at least 44 pixels high, and
  doesn't shift when it's pressed, or when the words around it change.
- Before play, "Start the day" is wholly on the first screen. The rest of that screen may scroll, as may
  the report.

## Limits

- On a phone, you let go before you can pause.
- "Start over" doesn't ask first.
- One unreadable saved score loses the other days' too.
- A laptop's short window may need scrolling to reach "Start the day".
- A very long queue may cover a sign.
- A hold needs something kept pressed.

## The code

site/src/game.stet has the state and the clock, logbook.stet saves the scores and their plays, and
views/ draws everything. views/pointing.stet decides whether a pointer means to pick a moment.
site/phone.css rearranges the views for a phone. rules/play.stet replays a day from its holds.
rules/review.stet works out the table, in a worker, or a row in each frame if no worker has answered in
two seconds. Only background.stet may start a worker, and nothing may make a request.

The page uses Stet's look, icons, tabs, dialog, tooltips and extra/data_table. It leaves out three parts
that might have fitted:

- widgets/shortcuts runs a command when a key is pressed, and the main key here is one that's held.
- widgets/toasts would cover the hold button, so news goes beside the timeline.
- extra/zoomable pans with a drag, and a drag on these charts picks the moment to replay.

# Three Buses at Once

This is a game about why buses bunch. A late bus finds more passengers and gets later still, until
three turn up at once. You're the inspector at one stop on a loop, and all you can do is make a bus
wait, while everyone aboard counts the seconds. Your score is the minutes of waiting that you save
the town, compared with the same day without an inspector.

## Playing a day

The game is a web page of HTML and SVG, written in Stet. Run this in the project's folder, and open
http://127.0.0.1:8080.

    stet run --watch

1. Pick one of the five days, and press "Start the day". It runs from 2:00 to 5:00, which takes
   three or four minutes at the steady pace. School bells and slow trains will keep upsetting the
   spacing.
2. Keep the big button or the space bar down to signal a bus to wait, and let go to send it on. You
   can press before it arrives. The gauge shows how it sits between the other two, and turns green
   when it's well spaced.
3. Press P to pause. From there you can change the pace, start over, or clock off and let the day
   finish without you.
4. Read the report. Its charts show each bus's path with you and with no inspector, and the minutes
   that you saved. Point at a chart, move the slider or press Replay to see both towns at any
   moment.

The score to beat is Mabel's. She was the last inspector, and let each bus go just after the gauge
turned green. The report's table sets each of your buses beside what she would have done.

### An example

1. Start Monday and hold nothing. Press P, and then "Clock off early".
2. The report says "You made no difference", since both towns waited 8,256 minutes. Mabel saved
   5,092.
3. It also says "Your costliest bus was Yellow at 2:44: 1,567 minutes." That bus's row shows that
   you held it for 0 seconds, and that Mabel would have held it for 597.
4. Press "Try again from here" under the headline, and put the space bar down within two seconds.
   It's 2:44, both towns have waited 675 minutes, and the gauge says "Yellow is too close. Hold it."
5. After about 16 seconds the gauge turns green. Let go while it's green, and clock off again. That
   one hold has saved the town between 1,300 and 3,800 minutes, depending on just when you let go.

## Rules that must always hold

### These are proved

The proofs are about the figures that the game works out. They hold for any passengers, any trains,
any use of the signal, and any starting places that are in order. They take the places of the stops
and the crossing as given, and don't rule out the page stopping with an error.

**Passengers board in arrival order.** The first bus in line at a stop takes the head of the queue
just if it has room, its door is free and nobody is getting off. People who come in the same second
keep their order, and nobody boards before they've come. A bus with room never drives away from
someone who has come.

**A bus never has more than 30 riders.**

**People get off at their own stops.** Nobody is carried past theirs, and a finished trip never
changes. Those who are riding or home are the very people who left the queues, each once, with their
own times and stops. That trips do finish is only tested.

**Buses keep to the road's rules.** No bus overtakes or passes a closed crossing. One person uses
its door at a time, for 9 seconds to get on or 2 to get off. In both towns, it stays first in line
for at least 35 seconds at your stop, and 6 at the others. Once it has stayed that long and finished
at the door, it always moves, unless a train or your signal stops it. That the crossing is closed
just when the day has a train is only tested.

**The signal holds a bus.** A hold begins just when the signal is up and a bus would otherwise have
left your stop, and ends just when the signal does. No bus at your stop moves during it. The chart's
list of holds covers just the seconds that were held, and nobody is held once you've clocked off.

**Time held aboard counts as waiting.** Each second of a hold is added to the wait of each rider at
your stop who is going further, including one who has just boarded or whose bus is stuck behind the
first. No other time aboard counts, so riders lose nothing to ordinary boarding, the crossing, a
bunch, or the 8 seconds or fewer that a released bus waits for someone in its door. The rest of the
waiting is each second that each person spends in a queue. The report's average and longest waits
count both kinds, for everyone who has come.

**The close-up counts everyone who is held.** During a hold it counts the riders who are going
further, in every bus at your stop, and at other times it counts nobody. Each second adds at most
one second of held time for each person counted. That the speech bubble shows this count, and the
right number of seconds, is only tested.

**The gauge advises on the bus that's first in line at your stop, or else the next to come.** Its
gaps are that bus's own. It says to hold just when the bus is under two stops from the one ahead, or
nearer to that than to the one behind. With all three at your stop, the first is always late. Its
words, its names for the buses and its needle are only tested.

**The comparison day has the same passengers.** The two towns start the same, and always have the
same clock, the same trains, and the same passengers arriving at the same times. The second runs as
if there were no signal, and nobody is held in it. Until you signal, they stay the same and you've
saved exactly nothing. Making each day's passengers and crowds is only tested.

**The score is the second town's minutes of waiting less yours.** Queueing and held time are each
rounded to the minute, so that the page's figures add up, and the score is within a minute and a
half of the exact figure. Every ten seconds, both towns' positions, gaps, loads, queues and waiting
are recorded for the charts, and later seconds don't change that record. That the running score, the
chart, the headline and the best score all use the same figure is only tested.

**The time bunched is the seconds that began with all three buses within one stop of each other.**
The report gives it to the nearest minute.

**There's a star for each third of Mabel's saving.** Saving nothing, or less, earns none. Her saving
on each day is written down as its target. It's only tested that she really saves that much, that
the page shows the right day's target, that following the gauge earns a star, and that she can be
beaten on every day.

**A score and its play replace a day's best just if the score is better.** So a tie keeps the
earlier play. The other days keep theirs, and the best that's looked up for a day is that day's own.
That each finished day is entered with its own score and play, and that the browser keeps them, is
only tested.

**The table's rows add up to exactly your saving less Mabel's.** The costliest is the row that lost
most, or the earliest of those, and there's none just when no row lost anything. Which buses have
rows, their order and the figures in each are only tested. A wrong row would still add up, since the
next would make up the difference.

**The costliest bus is always in the short list.** That list is just the rows that gained or lost 50
minutes or more and the costliest, unchanged and in the full table's order. With the buses that it
leaves out, it comes to as many buses and as many minutes as the full table. That the page draws
this list, and marks and names that same bus, is only tested.

**A day that you try again, or open later, is the very day that you'd have had by playing those
holds straight through.** At any second, both towns are just as they were, with none of the later
holds. A press that held no bus makes no difference. It's only tested that the list of holds and the
charts are the same too, and that each button opens the right play at the right second.

### These are only tested

- **In either list, the minutes on show add up to exactly the total.**
- **Switching lists changes no score, no kept play, and not the replay's moment.**
- **Scrolling never changes the replay's moment.**
- **Once the page has loaded, a whole day and its report never depend on the connection.** The
  table, the costliest bus and "See your best" come within ten seconds on an ordinary computer, and
  an answer that comes late changes nothing on show.
- **A phone shows the whole game at once,** since a player with a thumb on the button can't scroll.

## The other rules

These are only tested too, as is all that the page draws and all that its buttons, keys and clock
do.

### During play

- A day has the same passengers each time that it's played, so scores can be compared.
- The clock runs three times faster while no bus is near your stop.
- Counting stops at 5:00. Anyone who's still in a queue has waited until then.
- Leaving the window pauses the day. If a bus is near your stop when you come back from any pause,
  the clock waits until you press, for up to two seconds.
- A gap that would read "8.0 stops" is "a full lap". The gauge's needle never hides its words.
- The map draws no bus through the barrier or the train. It sets the buses of a bunch apart, so its
  barrier waits for one that has just beaten a train.
- In a high-contrast theme, light or dark, the needle, the edges of the gauge's zones and the
  timeline's bar are drawn in the theme's own colours.

### The report's table

- The full table has a row for each visit, which is one bus's turn at your stop, held or not. A bus
  that's still there at 5:00 has a row only if you held it. The rows are in time order.
- A row gives the time at which the bus became first in line, its colour, the seconds that you held
  it, and the seconds that Mabel would have, taking over your town at that time. She signals
  whenever the needle is under 51 of 100.
- Its minutes against Mabel are the day's saving if she had taken over just after the bus left, less
  the saving if she had taken over at the row's time. For a bus that never left, the first is your
  own saving.
- The costliest row is marked, and is named under the headline.
- Every report opens with the short list, and says how many buses are left out. "Show all" lists
  them, keeps the focus and then reads "Show fewer". If none would be left out, there's no count and
  no button.
- Whenever buses are left out, a line just above the total has how many they are and their minutes
  together, even if that's 0. It can't be picked or tried again. The total is of every bus, listed
  or not.
- "Try again from here" goes into play at the row's very second, and the clock waits for a press as
  it does after a pause. From there it's an ordinary day, and "Start over" goes back to 2:00.
- The table may come after the headline and charts. It never freezes the page or shows another
  play's rows, and it fits a window 360 pixels wide.

### Picking a moment

- Picking a row moves the replay to the last recorded moment at or before the row's time. On a
  desktop the maps stay beside the table, and on a phone the slider stays above it.
- Picking a row or starting the replay brings the "With you" map and its caption wholly into view,
  clear of the slider, and starting leaves Stop on the screen. If the map is in view already, the
  page doesn't move. You can scroll away while the replay plays, and stopping it never moves the
  page.
- A tap or a sideways drag on a chart or the slider picks a moment.
- Once a row has been picked, in any way, or the page has scrolled, a chart follows the mouse only
  when it has moved 12 pixels or been pressed afresh. Otherwise a tremor would lose the moment.
- A double click on a row, which is two clicks or taps within half a second and 12 pixels, does just
  what one click does.

### What the browser remembers

- It keeps only each day's best score, the play behind it, and whether you've muted the sound. A
  play is a day and its holds. It asks before you reload or leave during a day, since that day would
  be lost.
- "See your best" opens the report of the day's best play, and changes no score. It's offered before
  play, and on the report of any play of that day with other holds.
- The offer appears a moment after the page or a day opens, once the play has been replayed and has
  given just those holds and that score.
- A best score whose play wasn't kept, is damaged or doesn't give that score stays, with its stars.
  It has no "See your best" until it's beaten.

### On a phone

A window counts as a phone if it's under 832 pixels wide, or under both 1,200 wide and 608 high. Any
other is a desktop, however short it is. These rules hold upright from 360 by 640 up, and sideways
from 640 by 360 up.

- During play, these are wholly on the screen, and none covers another: the clock, the timeline and
  its news, Pause, Mute, the map, the close-up with its speech bubble, the gauge and its advice, the
  hold button, and the minutes saved or lost with the target.
- The title, the dials and the two towns' totals go to make room, though a desktop has them. The
  pictures shrink but aren't cropped, and the map is at least 224 pixels wide.
- The hold button is at least 44 pixels high. It doesn't shift when it's pressed, or when the words
  around it change.
- Before play, "Start the day" is wholly on the first screen. The rest of that screen may scroll, as
  may the report.

## Limits

- On a phone, you have to let go before you can pause.
- "Start over" doesn't ask first.
- One unreadable saved score loses the other days' too.
- A laptop's short window may need scrolling to reach "Start the day", and during play if it's under
  608 pixels high.
- A very long queue may cover a sign.
- A hold needs something kept pressed.
- Stet's pages are experimental, and this one has only been tried in Chromium. It hasn't been tried
  on a real phone, and nor have its taps and swipes.

## Working on the code

    stet test             # runs the tests, in about five minutes
    stet test --scripts   # also runs the scripts in test/
    stet prove            # proves the claims

The code is in site/src, and calls your stop "the post".

- **rules/** has the rules, and no vars or views. Start with the claims on `Town` and `Town.tick` in
  town.stet. Their words are defined in second.stet, measures.stet and riding.stet. theorems.stet
  has what follows from them, and the claims in stages.stet and proofs/ are only steps toward them.
- In the same folder, shift.stet runs the two towns, play.stet replays a day from its holds,
  mabel.stet has Mabel, and review.stet judges each visit.
- **game.stet** has the state and the clock. **logbook.stet** saves the scores and their plays, and
  has the rule on best scores.
- **reviewing.stet** works out the table in a worker, or one visit in each frame if no worker has
  answered in two seconds. Only background.stet may start a worker, and nothing may make a request.
- **views/** draws everything. views/pointing/ has a file for each rule that guards the picked
  moment, and site/phone.css lays out the screen of play on a phone.

Each .tests file is named for its subject, and the three whose names end in helpers.tests are
shared. The tests compare the page's totals with a count of heads in each second, and its charts
with the buses' positions. They compare the gauge and the speech bubble, frame by frame, with a town
that they run themselves. They compare the table's rows on all five days with a slow model that has
Mabel take over twice for each. They measure the phone's layout, and where the map ends up after a
row is picked or the replay is started, at eleven sizes, with and without touch. The scripts play
the built site on connections that work, fail and stall, in high-contrast themes, and with the right
mouse button.

No test listens to the sounds. That the page stays responsive without a worker was measured by hand.
That a day's buses start in order, and that nobody's journey ends where it began, are checked when
the day is made.

The page uses Stet's look, icons, tabs, dialog, tooltips and extra/data_table. It leaves out three
parts that might have fitted:

- widgets/shortcuts runs a command when a key is pressed, and the main key here is one that's held.
- widgets/toasts would cover the hold button, so news goes beside the timeline.
- extra/zoomable pans with a drag, and a drag on these charts picks the moment to replay.

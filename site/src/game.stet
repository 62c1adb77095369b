// The state of the game, and the clock that drives it.
import router
import ./background
import ./logbook
import ./rules/day { Day }
import ./rules/play { Play, ScoredPlay }
import ./rules/shift { Shift }
import ./rules/spacing { Spacing }

pub type Phase = briefing | playing | paused | report

// Something that's keeping the hold button down. The signal stays up until the last one lets go.
pub type Grip = space_bar | enter_key | pointer(id: Int)

// How many of the town's seconds pass in one of the player's, while a bus is at the post.
pub table Pace | label: Str | rate: F64 {
  gentle       | "Gentle"   | 18.0
  steady       | "Steady"   | 32.0
  brisk        | "Brisk"    | 55.0
}

// Time passes this many times faster while there's no bus near enough to hold.
const hurry_between_buses = 3.0
const near_distance = 25

pub var shift = Shift(:monday)
pub var phase = Phase.briefing
pub var pace = Pace.steady

// The second at which the player took this day over. Anything earlier is a replay.
pub var joined_at = 0
var grips = Set<Grip>()

pub live is_signalling = @grips.size > 0
pub live current = @shift.current()
pub live spacing = Spacing(@shift.inspected)
pub live is_bus_near = @spacing.distance <= near_distance

live chosen_day = @shift.day
live kept_best = logbook.best_play_on(@chosen_day)

// The last one that was replayed, and did earn its score.
var confirmed_best: ScoredPlay? = none
live is_best_confirmed = @kept_best == @confirmed_best

// The play that "See your best" opens.
pub live best_play = if @is_best_confirmed { @kept_best?.play } else { none }

pub fn open(day: Day) { join(Shift(day), :briefing) }

pub fn try_again_from(second: Size) {
  join(Play(@shift).replay(until: second), :playing)
  wait_for_grip()
}

pub fn see_best() {
  if @best_play is some(best) { join(best.replay(), :report) }
}

fn join(take other: Shift, next: Phase) {
  @joined_at = other.now()
  @shift = other
  wait_for_grip.stop()
  enter(next)
}

pub fn play() {
  if @phase == :paused and @is_bus_near { wait_for_grip() }
  if @phase is :briefing | :paused { enter(:playing) }
}

// The signal is down after a pause or a new try, so the clock waits while the player takes hold.
action wait_for_grip() {
  restart if running

  await race(() => await sleep(2s), () => { await until @is_signalling })
}

pub fn pause() {
  if @phase == :playing { enter(:paused) }
}

pub fn clock_off() {
  @shift.run_out()
  logbook.record(Play(@shift), @shift.minutes_saved())
  enter(:report)
}

pub fn set_pace(chosen: Pace) { @pace = chosen }

pub fn press(grip: Grip) {
  if @phase == :playing { @grips.add(grip) }
}

pub fn release(grip: Grip) { _ = @grips.swap_remove(grip) }

// The button may not hear its release once the phase has changed, so every grip ends here.
fn enter(next: Phase) {
  @phase = next
  @grips = Set()
}

task run_clock {
  run while @phase == :playing and not wait_for_grip.running

  var last_frame = await Window.next_frame()
  var seconds_due = 0.0
  while not @shift.is_over() {
    now = await Window.next_frame()
    hurry = if @is_bus_near { 1.0 } else { hurry_between_buses }

    // A slow frame mustn't let a bus slip by, so only part of a long gap counts.
    seconds_due += min(now - last_frame, 250.0) / 1000.0 * @pace.rate * hurry
    last_frame = now
    while seconds_due >= 1.0 {
      @shift.tick(@is_signalling)
      seconds_due -= 1.0
    }
  }

  clock_off()
}

task confirm_best {
  restart on @kept_best

  kept = copy @kept_best else return

  // If there's no worker to be had, this takes the page no longer than clocking off does.
  is_earned = await background.try_run(() => kept.is_earned()) else kept.is_earned()
  if is_earned { @confirmed_best = kept }
}

// A key that's let go in another window is never reported.
task pause_when_away {
  loop {
    await Window.wait_for(["blur", "visibilitychange"])
    pause()
  }
}

task ask_before_losing_day {
  run while @phase is :playing | :paused

  await router.ask_before_leaving("Leave, and lose the day so far?")
}

// Goes over a finished day, and sets each visit beside what Mabel would have done. A visit is one
// bus's turn at the post, from when it becomes first in line until it leaves.
import fields
import ./day { day_seconds }
import ./mabel { mabel_signals, minutes_waited_under_mabel, saved_by_mabel }
import ./play { Play }
import ./shift { Shift }
import ./snapshot { Waiting }
import ./spacing { Spacing }
import ./town { BusIndex, Town, is_at_post }

pub const minutes_that_matter = 50

// A visit as the report shows it. `from` is the second at which it began.
pub data Visit {
  key from: Size,
  bus: BusIndex,
  seconds_held: Int,
  mabel_seconds: Int,
  minutes_against_mabel: Int,
}

pub Visit is fields.Fields

// A visit as the player left it, before it's judged. `town` is as it was when the visit began.
data PlayedVisit { town: Town, bus: BusIndex, seconds_held: Int }

// The day's visits, as far as they've been judged. Judging one plays the rest of the day once more.
pub type Review {
  pub readonly visits: List<Visit> = [],
  played: List<PlayedVisit>,
  uninspected_minutes: Int,
  own_saving: Int,
  mabel_saving: Int,
  // The day's saving if Mabel takes over after the visits that have been judged.
  saving: Int,
}
  claim @visits.size <= @played.size
  claim @visits.sum(visit => visit.minutes_against_mabel) == @saving - @mabel_saving
  claim @visits.size < @played.size or @saving == @own_saving

pub fn Review.new(shift: Shift) -> Review {
  require shift.is_over()
  claim result.own_saving == shift.saving() and result.mabel_saving == saved_by_mabel(shift.day)

  played = played_visits(Play(shift))
  if played.is_empty() { panic("every day begins with a bus at the post") }
  Review {
    played,
    uninspected_minutes: Waiting(shift.uninspected).minutes(),
    own_saving: shift.minutes_saved(),
    mabel_saving: saved_by_mabel(shift.day),
    saving: saved_by_mabel(shift.day),
  }
}

pub fn Review.is_finished(self) -> Bool { @visits.size == @played.size }

pub fn Review.judge_next(edit self) {
  require not @is_finished()
  claim @own_saving == old @own_saving and @mabel_saving == old @mabel_saving

  // Nothing can be held between one bus and the next. So Mabel taking over just after a bus has
  // left is the same as her taking over for the next, and after the last she changes nothing.
  saving_after = if @played.get(@visits.size + 1) is some(next) {
    @uninspected_minutes - minutes_waited_under_mabel(next.town)
  } else {
    @own_saving
  }

  visit = @played[@visits.size]
  var hers = copy visit.town
  @visits.push(Visit {
    from: visit.town.now,
    bus: visit.bus,
    seconds_held: visit.seconds_held,
    mabel_seconds: see_off(edit hers, visit.bus, mabel_signals),
    minutes_against_mabel: saving_after - @saving,
  })

  @saving = saving_after
}

// This is too slow for the page's thread.
pub fn visits_of(shift: Shift) -> List<Visit> {
  // The visits add up to exactly the player's saving less Mabel's.
  claim result.sum(visit => visit.minutes_against_mabel)
    == shift.saving() - saved_by_mabel(shift.day)

  var review = Review(shift)
  while not review.is_finished() { review.judge_next() }
  review.visits
}

fn played_visits(play: Play) -> List<PlayedVisit> {
  var town = Town(play.day.scenario()), played = List<PlayedVisit>()
  while town.now < day_seconds {
    next = Spacing(town)
    if next.distance > 0 {
      town.tick(false)
      continue
    }

    start = copy town
    seconds_held = see_off(edit town, next.bus, it => play.signals_at(it.now))
    if seconds_held > 0 or not is_at_post(town.buses[next.bus]) {
      played.push(PlayedVisit { town: start, bus: next.bus, seconds_held })
    }
  }

  played
}

// Runs the town until this bus has left the post or the day is over, and returns the seconds held.
fn see_off(edit town: Town, bus: BusIndex, signals: fn(Town) -> Bool) -> Int {
  var seconds_held = 0
  while town.now < day_seconds and is_at_post(town.buses[bus]) {
    town.tick(signals(town))
    seconds_held += Int(town.is_holding)
  }

  seconds_held
}

// The visit that lost most, or the earliest of those. There's none unless one lost something.
pub fn costliest(visits: [Visit]) -> Visit? {
  claim (result is none) == every visit in visits { visit.minutes_against_mabel >= 0 }
  claim if result is some(worst) {
    any at, visit in visits {
      visit == worst
        and every other in visits { worst.minutes_against_mabel <= other.minutes_against_mabel }
        and every i in 0..at {
          worst.minutes_against_mabel < visits[i].minutes_against_mabel
        }
    }
  }

  worst = try visits.min_by(visit => visit.minutes_against_mabel)
  if worst.minutes_against_mabel < 0 { worst } else { none }
}

// The visits that the table opens with.
pub fn short_list(visits: [Visit]) -> List<Visit> {
  claim result == visits.filter(visit => {
    minutes = visit.minutes_against_mabel
    minutes <= -50 or minutes >= 50 or visit == costliest(visits)
  })

  // The headline never names a bus that the table leaves out.
  claim if costliest(visits) is some(worst) { result.has(worst) }

  worst = costliest(visits)
  visits.filter(visit => matters(visit, worst))
}

// The visits that the short list gathers in one line.
pub fn left_out(visits: [Visit]) -> List<Visit> {
  // With the short list, they account for every bus and every minute.
  claim short_list(visits).size + result.size == visits.size
  claim short_list(visits).sum(visit => visit.minutes_against_mabel)
      + result.sum(visit => visit.minutes_against_mabel)
    == visits.sum(visit => visit.minutes_against_mabel)

  worst = costliest(visits)
  visits.filter(visit => not matters(visit, worst))
}

fn matters(visit: Visit, worst: Visit?) -> Bool {
  visit.minutes_against_mabel.abs() >= minutes_that_matter or visit == worst
}

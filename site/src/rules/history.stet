// The words in which claims say that a day follows from its holds. None of this is ever run.
part of shift

// The town after this many seconds of playing just these holds straight through. It's none if that
// would panic.
pub spec fn town_after(day: Day, holds: [Hold], seconds: Int) -> Town? {
  if seconds <= 0 { return first_town(day) }
  (try town_after(day, holds, seconds - 1)).ticked(is_marked(holds, seconds - 1))
}

pub fn first_town(day: Day) -> Town? { Town(day.scenario()) }

spec fn follows_from(town: Town, day: Day, holds: [Hold]) -> Bool {
  if town_after(day, holds, town.now) is some(played) { played == town }
}

proof fn still_follows(
  before: Town,
  after: Town,
  is_signalling: Bool,
  day: Day,
  earlier_holds: [Hold],
  holds: [Hold],
) {
  require follows_from(before, day, earlier_holds), before.ticked(is_signalling) == some(after)
  require every second in 0..before.now {
    is_marked(holds, second) == is_marked(earlier_holds, second)
  }

  require is_marked(holds, before.now) == after.is_holding
  claim follows_from(after, day, holds)

  only_holds_matter(before, is_signalling)
}

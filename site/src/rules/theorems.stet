// What follows from Town.tick's claims, about every way in which a second could go.
part of town

// The town a second later. This does run the code, so that claims can compare two ways for the same
// second to go. To a proof, it's none if the tick would panic.
pub fn Town.ticked(self, is_signalling: Bool) -> Town? {
  var later = self
  later.tick(is_signalling)
  later
}

// The signal never holds a bus that would have stayed anyway, and never misses one that's leaving.
pub proof fn holds_only_a_leaving_bus(town: Town) {
  require not town.is_holding
  claim if town.ticked(true) returns some(signalled) and town.ticked(false) returns some(ignored) {
    signalled.is_holding == any i, bus in town.buses {
      town.is_at(i, post) and ignored.buses[i].position > bus.position
    }
  }
}

// A signal that holds no bus leaves no trace, so the holds are all that a replay needs.
pub proof fn only_holds_matter(town: Town, is_signalling: Bool) {
  claim if town.ticked(is_signalling) returns some(later) {
    if town.ticked(later.is_holding) returns some(replayed) { replayed == later }
  }
}

// Nobody loses a second aboard without being in the close-up's count.
pub proof fn counts_everyone_who_is_held(town: Town, is_signalling: Bool) {
  claim if town.ticked(is_signalling) returns some(later) and later.held_count() returns count {
    later.held_time() - town.held_time() <= count
  }

  if town.ticked(is_signalling) returns some(later) {
    prove town.held_time()
      == town.buses[0].seconds_held + town.buses[1].seconds_held + town.buses[2].seconds_held
    prove later.held_time()
      == later.buses[0].seconds_held + later.buses[1].seconds_held + later.buses[2].seconds_held
    prove every i in 0..bus_count { counts_hold(town.buses[i], later.buses[i], later.is_holding) }
    prove every i in 0..bus_count {
      not later.is_at(i, post)
        or later.buses[i].staying_count()
          == later.buses[i].riders.count(rider => rider.passenger.destination != post)
    }
  }
}

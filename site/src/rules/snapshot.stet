// What a town looks like at one moment. The map and the time chart are drawn from these.
import ./route { loop_length, stop_spacing }
import ./town { Town }

// Each part is rounded by itself, so that the figures on the page add up.
pub data Waiting { queued_minutes: Int, held_minutes: Int }

pub fn Waiting.new(town: Town) -> Waiting {
  claim -60
    <= result.minutes() * 60 - town.seconds_queued() - town.buses.sum(bus => bus.seconds_held)
    <= 60

  Waiting {
    queued_minutes: to_minutes(town.seconds_queued()),
    held_minutes: to_minutes(town.seconds_held()),
  }
}

pub fn Waiting.minutes(self) -> Int { @queued_minutes + @held_minutes }

pub fn to_minutes(seconds: Int) -> Int { (seconds + 30).floor_div(60) }

pub data BusState { position: Int, gap_ahead: Int, rider_count: Int }

pub data Snapshot {
  time: Int,
  buses: List<BusState>,
  queue_sizes: List<Int>,
  is_holding: Bool,
  waiting: Waiting,
}

pub fn Snapshot.new(town: Town) -> Snapshot {
  Snapshot {
    time: town.now,
    buses: List.filled_by(town.buses.size, index => BusState {
      position: town.buses[index].position,
      gap_ahead: town.gap_ahead(index),
      rider_count: town.buses[index].riders.size,
    }),
    queue_sizes: town.platforms.map(platform => Int(platform.queue_size())),
    is_holding: town.is_holding,
    waiting: Waiting(town),
  }
}

// Whether all three buses are within one stop of each other.
pub fn Snapshot.is_bunched(self) -> Bool {
  @buses.any(bus => bus.gap_ahead >= loop_length - stop_spacing)
}

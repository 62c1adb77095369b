// What a town looks like at one moment. The map and the time chart are drawn from these.
import ./town { Town }

// Each part is rounded by itself, so that the figures on the page add up.
pub data Waiting { queued_minutes: Int, held_minutes: Int }

pub fn Waiting.new(town: Town) -> Waiting {
  claim result.is_of(town)
  claim -60
    <= (result.queued_minutes + result.held_minutes) * 60 - town.queueing_time() - town.held_time()
    <= 60

  Waiting {
    queued_minutes: to_minutes(town.seconds_queued()),
    held_minutes: to_minutes(town.seconds_held()),
  }
}

pub spec fn Waiting.is_of(self, town: Town) -> Bool {
  @queued_minutes == nearest_minute(town.queueing_time())
    and @held_minutes == nearest_minute(town.held_time())
}

pub spec fn minutes_waited(town: Town) -> Int {
  nearest_minute(town.queueing_time()) + nearest_minute(town.held_time())
}

pub spec fn nearest_minute(seconds: Int) -> Int {
  claim result * 60 - 30 <= seconds < result * 60 + 30

  seconds.floor_div(60) + Int(seconds.floor_mod(60) >= 30)
}

pub fn Waiting.minutes(self) -> Int { @queued_minutes + @held_minutes }

pub fn to_minutes(seconds: Int) -> Int { (seconds + 30).floor_div(60) }

pub data BusState { position: Int, gap_ahead: Int, rider_count: Int }

pub data Snapshot {
  time: Int,
  buses: List<BusState>,
  queue_sizes: List<Int>,
  is_holding: Bool,
  waiting: Waiting,
}

pub fn Snapshot.new(town: Town) -> Snapshot {
  claim result.shows(town)

  Snapshot {
    time: town.now,
    buses: List.filled_by(town.buses.size, index => BusState {
      position: town.buses[index].position,
      gap_ahead: town.gap_ahead(index),
      rider_count: town.buses[index].riders.size,
    }),
    queue_sizes: town.platforms.map(platform => Int(platform.queue_size())),
    is_holding: town.is_holding,
    waiting: Waiting(town),
  }
}

pub spec fn Snapshot.shows(self, town: Town) -> Bool {
  @time == town.now
    and @is_holding == town.is_holding
    and @waiting.is_of(town)
    and @buses.size == town.buses.size
    and @queue_sizes.size == town.platforms.size
    and every i, bus in town.buses {
      @buses[i].position == bus.position
        and @buses[i].rider_count == bus.riders.size
        and @buses[i].gap_ahead == town.position_ahead(i) - bus.position
    }
    and every i, platform in town.platforms {
      @queue_sizes[i] == platform.arrived - platform.boarded
    }
}

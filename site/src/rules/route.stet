// The loop that the buses drive round.
//
// Distance is measured in steps, and a bus drives one step in a second. A position counts the steps
// from the inspector's stop, and goes on growing from lap to lap.

pub const stop_count = 8
pub const stop_spacing = 100
pub const loop_length = stop_count * stop_spacing

// Buses wait here while the level crossing is closed.
pub const crossing_offset = 422

pub table Stop | label: Str    | offset: Int {
  clock_tower  | "Clock Tower" | 0
  library      | "Library"     | 100
  market       | "Market"      | 200
  school       | "School"      | 300
  park         | "Park"        | 400
  hospital     | "Hospital"    | 500
  mill         | "Mill"        | 600
  chapel       | "Chapel"      | 700
}

// The inspector stands at this stop.
pub const post = Stop.clock_tower

pub fn stop_at(position: Size) -> Stop? {
  claim every stop: Stop { (result == stop) == (position % loop_length == stop.offset) }

  if position % stop_spacing != 0 { return none }
  Stop.all[position % loop_length / stop_spacing]
}

// The stop that's `count` stops further round the loop.
pub fn Stop.onward(self, count: Size) -> Stop { Stop.all[(Int(self) + count) % stop_count] }

// How far a bus drives from this stop until it first comes to the other.
pub fn Stop.distance_to(self, other: Stop) -> Int {
  claim 0 <= result < loop_length and (@offset + result) % loop_length == other.offset

  (other.offset - @offset).floor_mod(loop_length)
}

expect stop_at(0) == post and stop_at(1100) == Stop.school and stop_at(crossing_offset) is none
expect Stop.mill.onward(3) == :library
expect Stop.mill.distance_to(:library) == 300

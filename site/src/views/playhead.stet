// Where the replay is among the day's records, and whether it's playing.
pub type Playhead {
  pub readonly position: Int,
  pub readonly last: Int,
  pub readonly is_playing: Bool = false,
}

// A report opens at the end of its day.
pub fn Playhead.new(record_count: Int) -> Playhead {
  Playhead { position: record_count - 1, last: record_count - 1 }
}

// A replay that's already at the end starts from the beginning.
pub fn Playhead.start(edit self) {
  if @position == @last { @position = 0 }
  @is_playing = true
}

pub fn Playhead.stop(edit self) { @is_playing = false }

pub fn Playhead.advance(edit self) {
  @position += 1
  if @position == @last { @stop() }
}

// The slider and the table's rows interrupt a replay that's playing.
pub fn Playhead.pick(edit self, position: Int) {
  @stop()
  @position = position
}

// A chart doesn't. `share` is how far through the day the pointer is, from 0 to 1.
pub fn Playhead.point_at(edit self, share: F64) {
  if not @is_playing {
    @position = (share * F64(@last)).round().to_int_clamped(0, @last)
  }
}

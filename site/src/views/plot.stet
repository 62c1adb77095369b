// The lines of the report's charts, as SVG paths. In each of them, x is the time in seconds.
import ../rules/route { loop_length }
import ../rules/shift { Record }
import ../rules/snapshot { Snapshot }

// A bus climbs from the post, at the bottom of the chart, to the post again at the top.
pub fn height_of(position: Int) -> Int { loop_length - position % loop_length }

// The path of one bus, which begins a new stroke for each lap.
pub fn bus_path(history: [Snapshot], bus: Int) -> Text {
  first = history.first() else return ""
  var path = "M{first.time} {height_of(first.buses[bus].position)}"
  for i in 1..history.size {
    (time, position) = (history[i].time, history[i].buses[bus].position)
    is_new_lap = position / loop_length > history[i - 1].buses[bus].position / loop_length
    path += if is_new_lap { "L{time} 0M" } else { "L" }
    path += "{time} {height_of(position)}"
  }

  path
}

// The area between zero and the minutes saved. A saving goes up the page, so its y is negative.
pub fn savings_path(records: [Record]) -> Text {
  points = records.map(record => "L{record.inspected.time} {-record.minutes_saved()}")
  "M0 0{points.join("")}V0"
}

// The lowest and highest values on the savings chart's axis, in whole hundreds of minutes.
pub fn savings_range(savings: [Int]) -> (Int, Int) {
  low = min(savings.min() else 0, 0).floor_div(100) * 100
  high = max(savings.max() else 0, 1).ceil_div(100) * 100
  (low, high)
}

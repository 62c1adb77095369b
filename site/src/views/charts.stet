// The time chart of the buses' paths, and the chart of minutes saved. The drawings stretch to fit,
// so their labels are HTML, which keeps its size.
import ./livery { Livery }
import ./plot
import ./timeline { UpsetBadge, percent_of_day }
import ./words
import ../rules/day { Day, Upset, day_seconds }
import ../rules/route { Stop, crossing_offset, loop_length, post }
import ../rules/shift { Hold, Record }
import ../rules/snapshot { Snapshot }

// A line across a chart, `percent` of the way down it.
data Level { label: Text, percent: F64 }

pub view PathChart(title: Str, day: Day, history: [Snapshot], holds: [Hold]) {
  live levels = Stop.all.map(stop => Level {
    label: stop.label,
    percent: percent_down(stop.offset),
  }) + [Level { label: post.label, percent: 0.0 }]

  <Frame title={title} levels={@levels}>
    <svg
      viewBox="0 0 {day_seconds} {loop_length}"
      preserveAspectRatio="none"
      role="img"
      aria-label="{title}: each bus’s path round the loop"
    >
      for upset in day.upsets() {
        <UpsetBand upset={upset}/>
      }
      for index, livery in Livery.all key index {
        <path
          class="bus-path {livery.name}"
          d={plot.bus_path(history, index)}
          stroke={livery.color}
        />
      }
      for hold in holds {
        <path class="hold-mark" d="M{hold.from} {loop_length}H{hold.until}"/>
      }
    </svg>
    for upset in day.upsets() {
      <span class="marker" style.left="{percent_of_day((upset.from + upset.until) / 2)}%">
        <UpsetBadge upset={upset}/>
      </span>
    }
  </Frame>
}

// A band for as long as an upset lasts, which is darker at the place where it happens.
view UpsetBand(upset: Upset) {
  place = plot.height_of(upset.cause.stop?.offset else crossing_offset)
  seconds = upset.until - upset.from

  <rect class="upset-band" x={upset.from} width={seconds} height={place}/>
  <rect class="upset-place" x={upset.from} y={place - 25} width={seconds} height="50"/>
}

fn percent_down(position: Int) -> F64 { F64(plot.height_of(position)) * 100.0 / F64(loop_length) }

pub view SavingsChart(records: [Record]) {
  live range = plot.savings_range(records.map(record => record.minutes_saved()))

  (low, high) = @range

  <Frame title="Minutes saved" levels={savings_levels(low, high)}>
    <svg
      viewBox="0 {-high} {day_seconds} {high - low}"
      preserveAspectRatio="none"
      role="img"
      aria-label="The minutes saved as the day went on"
    >
      // The color changes at zero.
      <linearGradient id="sign" gradientUnits="userSpaceOnUse" x2="0" y1="0" y2="1">
        <stop class="gain" offset="0" stop-color="currentColor"/>
        <stop class="loss" offset="1" stop-color="currentColor"/>
      </linearGradient>
      <path class="savings" d={plot.savings_path(records)} fill="url(#sign)" stroke="url(#sign)"/>
    </svg>
  </Frame>
}

// An end of the axis has no label if that would crowd the one at zero.
fn savings_levels(low: Int, high: Int) -> List<Level> {
  values = [low, high].filter(value => value.abs() * 6 > high - low) + [0]
  values.map(value => Level {
    label: value.with_commas(),
    percent: F64(high - value) * 100.0 / F64(high - low),
  })
}

view Frame(title: Str, levels: [Level], children: view()) {
  <figure>
    <figcaption>{title}</figcaption>
    <div class="plot">
      for i, level in levels key i {
        <div class="level" style.top="{level.percent}%"><span>{level.label}</span></div>
      }
      for half_hour in 0..=day_seconds / 1800 {
        <span class="time" style.left="{percent_of_day(half_hour * 1800)}%">
          {words.clock(half_hour * 1800)}
        </span>
      }
      children()
    </div>
  </figure>
}

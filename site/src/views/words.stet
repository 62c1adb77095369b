// How times, distances and visits are written.
import ./livery { Livery }
import ../rules/day { first_hour }
import ../rules/review { Visit }
import ../rules/route { stop_count, stop_spacing }

// The time on the town's clock, such as "3:05".
pub fn clock(seconds: Int) -> Text {
  "{first_hour + seconds / 3600}:{(seconds / 60 % 60).zero_pad(2)}"
}

// Such as "Yellow at 2:28".
pub fn visit_name(visit: Visit) -> Text { "{Livery.all[visit.bus].label} at {clock(visit.from)}" }

// This goes before "ahead" or "behind".
pub fn gap(distance: Int) -> Text {
  stops = F64(distance) / F64(stop_spacing)
  if stops < 0.2 { return "just" }
  rounded = stops.to_fixed(1)
  if rounded == F64(stop_count).to_fixed(1) { "a full lap" } else { "{rounded} stops" }
}

pub fn minutes(count: Int) -> Text { "{count.with_commas()} min" }

// Every number but zero has its sign.
pub fn signed(count: Int) -> Text {
  if count == 0 {
    "0"
  } else {
    "{if count > 0 { "+" } else { "−" }}{count.abs().with_commas()}"
  }
}

pub fn duration(seconds: Int) -> Text { "{seconds / 60} min {(seconds % 60).zero_pad(2)} s" }

expect duration(185) == "3 min 05 s"
expect clock(0) == "2:00" and clock(3959) == "3:05" and clock(10800) == "5:00"
expect gap(270) == "2.7 stops" and gap(0) == "just"
expect gap(794) == "7.9 stops" and gap(each(795..=800)) == "a full lap"
expect [-1410, 0, 3].map(signed) == ["−1,410", "0", "+3"]
expect minutes(1234) == "1,234 min"

// Brings the replay's "With you" map into view. If it's there already, the page doesn't move.
import page

pub fn show_map() {
  if not is_map_in_view() { Window.scroll_into_view("inspected-map") }
}

// Only a phone keeps the scrubber on the screen by itself, and Stop is in it.
pub fn show_map_and_scrubber() {
  if is_map_in_view() { return }
  Window.scroll_into_view("inspected-map")
  Window.scroll_into_view("scrubber")
}

// Scrolling leaves a margin round the map, and so would nudge one that's only just in view.
fn is_map_in_view() -> Bool {
  map = page.rect("#inspected-map") else panic("the replay has no map")
  scrubber = page.rect("#scrubber") else panic("the replay has no scrubber")
  map.y >= 0.0 and map.y + map.height <= F64(Window.size().1) and not map.overlaps(scrubber)
}

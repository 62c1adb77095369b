import test_tabs { css }
import ../helpers { open_quietly, play_one_hold }

with test_tabs

test "the table's text is clear of its sides, and nothing scrolls sideways" {
  tab = open_quietly(has_touch: each(false, true))
  play_one_hold(tab)
  expect tab.texts(css("h2")) == ["You cost the town 790 minutes"]
  expect tab.texts(css("tr")).has("All waiting 9,046 min 8,256 min")
  for width in [1280, 360] {
    tab.resize(width, 800)
    (sides, cells) =
      (tab.bounding_box(css(".figures table")), tab.bounding_boxes(css(".figures table span")))
    expect cells.size == 7 * 3
    for cell in cells {
      expect cell.x >= sides.x + 8.0 and cell.x + cell.width <= sides.x + sides.width - 8.0
    }

    expect not tab.overflows_horizontally(css("html, .figures, .totals"))
  }
}

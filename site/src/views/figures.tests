import test_tabs { css, wait }
import ../helpers { clock_off, open_sized }

with test_tabs

test "the table's text is clear of its sides, and nothing scrolls sideways" {
  tab = open_sized(1280, 800, each(false, true))
  tab.click("Start the day")
  tab.key_down("space")
  wait(5020ms)
  tab.key_up("space")
  clock_off(tab)
  expect tab.texts(css("h2")) == ["You cost the town 790 minutes"]
  expect tab.texts(css("tr")).has("All waiting 9,046 min 8,256 min")
  for width in [1280, 360] {
    tab.resize(width, 800)
    (sides, cells) =
      (tab.bounding_box(css(".figures table")), tab.bounding_boxes(css(".figures table span")))
    expect cells.size == 7 * 3
    for cell in cells {
      expect cell.x >= sides.x + 8.0 and cell.x + cell.width <= sides.x + sides.width - 8.0
    }

    expect not tab.overflows_horizontally(css("html, .figures, .totals"))
  }
}

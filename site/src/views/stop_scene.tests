import test_tabs { css, open_tab, wait }
import ../helpers { start_monday }

with test_tabs

test "the queue boards, and each of them appears at a window" {
  tab = open_tab("/")
  expect tab.count(css(".queuer")) == 2 and tab.count(css(".face")) == 0
  tab.click("Start the day")
  wait(500ms)
  expect tab.count(css(".queuer")) == 0 and tab.count(css(".face.content")) == 2
  expect tab.is_visible("3 · TOWN LOOP · 2 ABOARD")
}

test "those aboard count the seconds of a hold, and lose their tempers" {
  tab = start_monday()
  tab.key_down("space")
  expect tab.count(css(".arm.raised")) == 1 and tab.count(css(".grumble")) == 0

  // Five seconds at 32 to the second make 160, of which 35 are the usual stay.
  // A third passenger comes at second 118.
  wait(5020ms)
  expect tab.texts(css(".grumble text"))
    == ["“…125… I could have walked.”", "3 people are counting the seconds"]
  expect tab.count(css(".face.furious")) == 2
  tab.key_up("space")
  wait(250ms)
  expect tab.count(css(".arm.raised")) == 0 and tab.count(css(".grumble")) == 0
}

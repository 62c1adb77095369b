import test_tabs { open_tab }

with test_tabs

test "muting is remembered" {
  tab = open_tab("/")
  tab.click("Mute")
  tab.reload()
  expect tab.is_visible("Unmute")
}

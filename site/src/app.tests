import test_tabs { css, open_tab, role, wait }
import ./helpers {
  is_red_at_post, open_quietly, play_no_holds, reach, rows_shown, second_shown, start_monday,
}
import ./rules/play { Play }
import ./rules/spacing { Spacing }

with test_tabs

test "the map opens with two people at each stop, and the red bus at the post" {
  tab = open_tab("/")
  expect tab.texts(css(".queue text")) == ["2", "2", "2", "2", "2", "2", "2", "2"]
  expect tab.count(css(".walker")) == 16
  expect tab.attribute(css(".map-bus.red"), "transform") == "translate(380 410)"
}

test "the space bar holds the bus after another button has been clicked, and doesn't click it again" {
  tab = start_monday()
  tab.click("Unmute")
  tab.key_down("space")
  wait(3s)
  expect is_red_at_post(tab)
  tab.key_up("space")
  wait(1s)
  expect tab.is_visible("Mute") and not is_red_at_post(tab)
}

test "a capital P pauses the day, and the keys that print the page don't" {
  (key, pauses) = each(("P", true), ("shift+P", true), ("ctrl+p", false), ("meta+p", false))
  tab = start_monday()
  tab.press(key)
  expect tab.is_visible("Tea break") == pauses
}

test "every tooltip on every screen can be read with the pointer, and with the keyboard" {
  tab = reach(each(game.Phase.briefing, game.Phase.playing, game.Phase.report))
  (body, boxes) = (tab.bounding_box(css("body")), tab.bounding_boxes(css("[data-tip]")))
  var pointed = List<Text>(), tabbed = List<Text>()
  for box in boxes {
    (x, y) = (box.x + box.width / 2.0, box.y + box.height / 2.0)
    tab.point_at(css("body"), x - body.x, y - body.y)
    wait(500ms)
    pointed += tab.texts(role(:tooltip))
  }

  expect pointed.size == boxes.size

  // The Tab key goes on from the last click, so this starts it at the top of the page.
  tab.click(css("h1"))
  for _ in 0..30 {
    if tabbed.size == boxes.size { break }
    tab.press("tab")
    wait(500ms)
    tabbed += tab.texts(role(:tooltip))
  }

  expect tabbed == pointed
}

test "random clicks and keys never break the page" {
  set_time_limit(2m)
  tab = start_monday()
  tab.run_random_steps(60)
  expect tab.texts(css("h1")) == ["Three Buses at Once"]
}

test "README.md's example runs as it's shown" {
  set_time_limit(2m)
  tab = open_quietly()
  play_no_holds(tab)
  expect rows_shown(tab, ".costliest") == ["2:44, Yellow, 0, 597, −1,567"]
  expect tab.is_visible("You made no difference") and tab.has_text(css(".headline"), "saved 5,092")
  expect tab.texts(css(".figures tr")).has("All waiting 8,256 min 8,256 min")
  expect tab.is_visible("Your costliest bus was Yellow at 2:44: 1,567 minutes.")

  tab.click(css(".headline .try-again"))
  expect tab.texts(css(".clock, .advice, .total strong"))
    == ["2:44 pm", "Yellow is too close. Hold it.", "675 min", "675 min"]
  from = second_shown(tab)
  tab.key_down("space")
  wait(16s)
  expect tab.count(css(".zones.hold")) == 1
  wait(500ms)
  expect tab.count(css(".zones.send")) == 1

  // The player may let go in any second for which the gauge is green.
  var shift = Play { day: :monday, holds: [] }.replay(until: Size(from)), savings = List<Int>()
  while Spacing(shift.inspected).advice() != :overdue {
    if Spacing(shift.inspected).advice() == :send {
      savings.push(Play(shift).replay().minutes_saved())
    }

    shift.tick(true)
  }

  expect savings.size > 200 and savings.all(minutes => 1300 <= minutes <= 3800)
}

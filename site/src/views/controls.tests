import test_tabs { BrowserTab, css, wait }
import ../helpers { hold_monday_until, play_in_step, second_shown, start_monday }
import ../play_helpers { one_hold_ends }
import ../rules/day { Day }
import ../rules/town { Town }

with test_tabs

fn gauge_words(tab: BrowserTab) -> List<Text> { tab.texts(css(".advice, .gaps span")) }

test "the gauge gives the gaps, and changes its advice as a hold goes on" {
  tab = start_monday()
  expect tab.texts(css(".gaps span")) == ["Blue is 2.6 stops behind", "Yellow is 2.7 stops ahead"]
  expect tab.is_visible("Red is nicely spaced. Let it go.")
  tab.key_down("space")
  wait(5s)
  expect tab.is_visible("Red is late. Let it go!")
}

test "with all three buses at the stop, the last is a full lap ahead of the first" {
  tab = hold_monday_until(704)
  expect gauge_words(tab)
    == ["Red is late. Let it go!", "Blue is just behind", "Yellow is a full lap ahead"]
  expect tab.attribute(css(".needle"), "style")?.contains("left: 80%") == true
}

test "the needle points at each of the gauge's words from above, and covers none" {
  (held, released, word) =
    each((0, 0s, "Go"), (one_hold_ends, 0s, "Late"), (one_hold_ends, 500ms, "Too close"))
  tab = hold_monday_until(held)
  tab.key_up("space")
  wait(released)
  needle = tab.bounding_box(css(".needle"))
  zone = tab.bounding_box(css(".zones span", text: word))
  expect zone.x - 0.1 <= needle.x + needle.width / 2.0 < zone.x + zone.width
  expect needle.y + needle.height == zone.y
  expect not needle.overlaps(tab.bounding_box(css(".advice")))
}

test "after Red has been held, the gauge says to hold Blue, and names Blue's neighbours" {
  tab = hold_monday_until(one_hold_ends)
  tab.key_up("space")
  wait(500ms)
  expect second_shown(tab) == 192 and gauge_words(tab)[0] == "Blue is coming, too soon."
  wait(3s)
  expect second_shown(tab) == 384
  expect gauge_words(tab)
    == ["Blue is too close. Hold it.", "Yellow is 2.4 stops behind", "Red is 2.0 stops ahead"]
}

// What the gauge should say, worked out from the buses' positions alone.
fn expected_words(town: Town) -> List<Text> {
  at = town.buses.map(bus => Int(bus.position))

  // The buses in the order that they drive, with the last also a lap on and the first a lap back.
  names = ["Yellow", "Red", "Blue", "Yellow", "Red"]
  line = [at[2] + 800, at[0], at[1], at[2], at[0] - 800]

  // The next to leave the stop is the first of those that have left it least often.
  next = [1, 2, 3].min_by(i => (line[i].ceil_div(800), i)) else panic("there are no buses")
  (ahead, behind) = (line[next - 1] - line[next], line[next] - line[next + 1])
  (coming, here) = if ahead < max(behind, 200) {
    ("is coming, too soon.", "is too close. Hold it.")
  } else if 38 * ahead < 62 * max(behind, 200) {
    ("is coming, nicely spaced.", "is nicely spaced. Let it go.")
  } else {
    ("is coming, late.", "is late. Let it go!")
  }

  [
    "{names[next]} {if line[next] % 800 == 0 { here } else { coming }}",
    "{names[next + 1]} is {words.gap(behind)} behind",
    "{names[next - 1]} is {words.gap(ahead)} ahead",
  ]
}

test "in every frame, the gauge advises on the next bus to leave, and names its neighbours" {
  set_time_limit(2m)

  // Monday's buses come early, on time and late, and Friday's are in a bunch.
  (day, advice_count) = each((Day.monday, 6), (Day.friday, 3))
  var buses_seen = Set<Text>(), advice_seen = Set<Text>()
  play_in_step(day, [10, 10, 5, 15, 20, 20, 20, 40], (tab, town, _) => {
    expected = expected_words(town)
    expect gauge_words(tab) == expected
    (bus, advice) = expected[0].cut(' ')
    buses_seen.add(bus)
    advice_seen.add(advice else panic("there's no advice"))
  })

  expect buses_seen.size == 3 and advice_seen.size == advice_count
}

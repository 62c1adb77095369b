import test_tabs { css, open_tab, wait }
import ../helpers { hold_monday_until, play_in_step, start_monday, time_of_one_hold }
import ../rules/day { Day }

with test_tabs

test "the queue boards, and each of them appears at a window" {
  tab = open_tab("/")
  expect tab.count(css(".queuer")) == 2 and tab.count(css(".face")) == 0
  tab.click("Start the day")
  wait(500ms)
  expect tab.count(css(".queuer")) == 0 and tab.count(css(".face.content")) == 2
  expect tab.is_visible("3 · TOWN LOOP · 2 ABOARD")
}

test "those aboard count the seconds of a hold, and lose their tempers" {
  tab = start_monday()
  tab.key_down("space")
  expect tab.count(css(".arm.raised")) == 1 and tab.count(css(".grumble")) == 0

  // Five seconds at 32 to the second make 160, of which 35 are the usual stay.
  // A third passenger comes at second 118.
  wait(time_of_one_hold)
  expect tab.texts(css(".grumble text"))
    == ["“…125… I could have walked.”", "3 people are counting the seconds"]
  expect tab.count(css(".face.furious")) == 2
  tab.key_up("space")
  wait(250ms)
  expect tab.count(css(".arm.raised")) == 0 and tab.count(css(".grumble")) == 0
}

test "the count takes in the riders of the buses behind the first" {
  // Red has 4 riders who are going further. Blue brings 8 more, and then Yellow comes.
  tab = hold_monday_until(448)
  expect tab.texts(css(".grumble text"))
    == ["“…413… We live here now.”", "12 people are counting the seconds"]
  wait(8s)
  expect tab.texts(css(".grumble text"))
    == ["“…669… We live here now.”", "16 people are counting the seconds"]
}

test "in every frame, the close-up counts the hold's seconds and all who are held" {
  set_time_limit(2m)
  var most_buses_held = 0

  // The first hold is Red's, and by the end of the last, all three buses are at the stop.
  play_in_step(each(Day.monday, Day.friday), [10, 15, 10, 5, 120], (tab, town, held_for) => {
    held_buses = town.buses.filter(bus => town.is_holding and bus.position % 800 == 0)
    people =
      held_buses.sum(bus => bus.riders.count(rider => rider.passenger.destination != :clock_tower))
    who = if people == 1 { "1 person is" } else { "{people} people are" }
    expect tab.texts(css(".grumble text"))
      == if people == 0 {
        []
      } else {
        ["“…{held_for}… {remark(held_for)}”", "{who} counting the seconds"]
      }

    most_buses_held = max(most_buses_held, held_buses.size)
  })

  expect most_buses_held == 3
}

import ./town { Scenario }

fn spacing_of(starts: List<Size>) -> Spacing {
  Spacing(Town(Scenario { passengers: [], closures: [], starts }))
}

expect spacing_of([1000, 750, 400])
  == Spacing { bus: 1, distance: 50, gap_ahead: 250, gap_behind: 350 }

test "of several buses at the post, it describes the one in front" {
  expect spacing_of([800, 800, 800]).bus == 0
  expect spacing_of([1600, 1000, 800]).bus == 2
}

test "the advice follows the gaps" {
  expect spacing_of([1000, 800, 500]).advice() == :hold
  expect spacing_of([1070, 800, 530]).advice() == :send
  expect spacing_of([1300, 800, 600]).advice() == :overdue
}

test "the middle bus of a bunch should be held" {
  expect spacing_of([830, 800, 800]).advice() == :hold
}

import ./verdict { stars }
import ../play_helpers { letting_go_at, mabel_mark }

test "Mabel really earns her scores" {
  day = each(Day.all)
  expect letting_go_at(mabel_mark, day).minutes_saved() == saved_by_mabel(day)
}

test "on every day, following the gauge earns a star and Mabel can be beaten" {
  day = each(Day.all)
  scores = [50, 51, 56, 58, 60].map(mark => letting_go_at(mark, day).minutes_saved())
  expect scores.all(score => stars(score, saved_by_mabel(day)) >= 1)
  expect scores.any(score => score > saved_by_mabel(day))
}

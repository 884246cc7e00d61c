import test_tabs { wait }
import ./visiting {
  color, count_in_row, hold, is_blue, is_brown, is_dark, is_green, is_red, look, open_shop,
  point_at,
}

with test_tabs

test "the shop opens with heaps in its sets, on shelves that sag" {
  set_time_limit(120s)
  tab = open_shop()
  look(tab)

  // The football is on the red set, with its pitch in a heap and snow above that.
  expect is_red(color(tab, 1015, 401))
  expect count_in_row(tab, 960, 565, 14, c => is_green(c)) >= 8
  expect count_in_row(tab, 960, 485, 14, c => is_dark(c)) == 12

  // The top shelf is lower in the middle than at its end.
  expect is_brown(color(tab, 820, 334)) and not is_brown(color(tab, 820, 312))
  expect is_brown(color(tab, 70, 312)) and not is_brown(color(tab, 70, 334))
  expect color(tab, 580, 30).r > 2 * color(tab, 580, 30).g  // This is the sign.
}

test "a few good thumps raise the newsreader's red jacket out of the dunes" {
  set_time_limit(120s)
  tab = open_shop()
  look(tab)
  expect count_in_row(tab, 522, 510, 7, c => is_red(c)) == 0
  for _ in 0..6 {
    hold(tab, 600, 480, 900ms)
    wait(700ms)
  }

  look(tab)
  expect count_in_row(tab, 522, 510, 7, c => is_red(c)) >= 7
}

test "the repairman, in his blue apron, rides to the set that's pointed at" {
  set_time_limit(120s)
  tab = open_shop()
  look(tab)
  expect is_blue(color(tab, 440, 425)) and not is_blue(color(tab, 1215, 145))
  point_at(tab, 1100, 200)
  wait(1s)
  look(tab)
  expect is_blue(color(tab, 1215, 145)) and not is_blue(color(tab, 440, 425))
}

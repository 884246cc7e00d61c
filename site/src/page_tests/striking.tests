// Which blow each key, click and touch lands. The same blows always leave the same grains at home,
// so these tests compare the page's counts with those of a wall that's struck directly.
import test_tabs { becomes_true, css, wait }
import ../rules/settings { Settings }
import ../rules/shock { Blow }
import ../world { World }
import ../test_helpers/tabs {
  color, counts, hold, is_amber, look, open_shop, point_at, ticket, touch,
}
import ../test_helpers/places { middle_of_set }

with test_tabs

const titles = [
  ["weather", "western", "moon shot", "test card"],
  ["cartoon", "news", "football", "cooking show"],
  ["nature film", "monster movie", "regatta", "ballet"],
]

// The numbers of grains that are home, loose and astray, once one blow has settled.
fn counts_after(blow: Blow, settings: Settings = Settings {}) -> List<Int> {
  var wall = copy World.new().wall
  wall.strike(blow, settings.springiness)
  while not wall.shocks.is_empty() or wall.grains.any(grain => grain.is_moving()) {
    wall.tick(settings)
  }

  home = wall.grains.count(grain => grain.is_held())
  astray = wall.grains.count(grain => grain.is_stray())
  [home, 36_864 - home - astray, astray]
}

test "the keys 1, 2 and 3 land a tap, a thump and a wallop" {
  set_time_limit(180s)
  (key, force, settling) = each(("1", 24, 2s), ("2", 58, 3s), ("3", 100, 8s))
  tab = open_shop()
  tab.press(key)
  wait(settling)
  expect counts(tab) == counts_after(Blow { set: 5, offset: -70, force })
}

test "Shift and an arrow move his fist along the set" {
  set_time_limit(120s)
  tab = open_shop()
  for key in ["down", "shift+left", "shift+right", "shift+right", "shift+right", "1"] {
    tab.press(key)
  }

  wait(3s)
  expect counts(tab) == counts_after(Blow { set: 9, offset: 60, force: 24 })
}

test "a click lands a tap where it points, with the sliders as they're set" {
  set_time_limit(120s)
  tab = open_shop()
  tab.type("Gravity", "70")
  tab.type("Springiness", "90")
  tab.type("Cling", "80")
  hold(tab, 1160, 760, 200ms)
  wait(3s)
  sliders = Settings { gravity: 70, springiness: 90, cling: 80 }
  expect counts(tab) == counts_after(Blow { set: 10, offset: 120, force: 20 }, sliders)
}

test "a press that the browser cancels lands nothing, and the next touch is still a tap" {
  set_time_limit(120s)
  tab = open_shop()
  before = counts(tab)
  touch(tab, 600, 480)
  wait(1s)
  look(tab)
  expect is_amber(color(tab, 670, 308))  // This is his gauge.
  tab.cancel_touch()
  wait(1s)
  look(tab)
  expect not is_amber(color(tab, 670, 308)) and counts(tab) == before

  touch(tab, 480, 480)
  tab.finger_up()
  wait(2s)
  expect counts(tab) == counts_after(Blow { set: 5, offset: -120, force: 20 })
}

test "a brief touch is a tap, though another finger has been resting on the picture" {
  set_time_limit(120s)
  tab = open_shop()
  touch(tab, 600, 480)
  wait(1500ms)
  touch(tab, 1160, 760, finger: 2)
  tab.finger_up(finger: 2)
  wait(1s)
  tab.finger_up()
  wait(2s)
  expect counts(tab) == counts_after(Blow { set: 10, offset: 120, force: 20 })
}

test "pointing at each set, or stepping to it, brings up its own ticket" {
  set_time_limit(120s)
  (tab, wall) = (open_shop(), World.new().wall)
  tickets = List.filled_by(12, set => {
    missing = wall.grains.count(grain => grain.home.set == set and not grain.is_held())
    "At the {titles[set / 4][set % 4]}: {missing.with_commas()} grains to go."
  })

  for set, expected in tickets {
    (x, y) = middle_of_set(set)
    point_at(tab, x, y)
    wait(100ms)
    expect ticket(tab) == expected
  }

  for (key, set) in [
    ("right", 11), ("down", 11), ("up", 7), ("left", 6), ("down", 10), ("right", 11),
  ] {
    tab.press(key)
    wait(100ms)
    expect ticket(tab) == tickets[set]
  }
}

test "a right click lands nothing" {
  set_time_limit(120s)
  tab = open_shop()
  before = counts(tab)
  tab.right_click(css("canvas"))
  wait(2s)
  expect counts(tab) == before
  tab.click(css("canvas"))
  wait(2s)
  expect counts(tab) != before
}

test "a press that ends while the GPU is away lands nothing, and the next click is still a tap" {
  set_time_limit(120s)
  tab = open_shop()
  point_at(tab, 480, 480)
  tab.pointer_down()
  wait(200ms)
  tab.lose_gpu(1s)
  wait(200ms)
  tab.pointer_up()
  tab.press("3")
  wait(4s)
  hold(tab, 480, 480, 100ms)
  wait(2s)
  expect counts(tab) == counts_after(Blow { set: 5, offset: -120, force: 20 })
}

test "he heeds the switch for working alone, even if it's flipped while the GPU is away" {
  set_time_limit(120s)
  was_on = each(true, false)
  tab = open_shop(works_alone: was_on)
  before = counts(tab)
  tab.lose_gpu(1s)
  wait(200ms)
  tab.click("Works alone")
  wait(6s)
  expect (counts(tab) == before) == was_on
}

test "he still thumps after pointing, an arrow, a slider, a canceled press and an ignored key" {
  set_time_limit(120s)
  tab = open_shop(works_alone: true)
  before = counts(tab)
  point_at(tab, 900, 480)
  tab.press("left")
  for level in ["80", "50"] { tab.type("Gravity", level) }
  touch(tab, 600, 480)
  tab.cancel_touch()
  wait(200ms)
  tab.lose_gpu(1s)
  wait(200ms)
  tab.press("3")
  wait(10s)
  expect counts(tab) == before

  // A tap would raise about 450.
  expect becomes_true(5s, () => counts(tab) != before)
  wait(1s)
  expect counts(tab)[0] > before[0] + 700
}

// What the shop shows, in the picture and in words.
import test_tabs { BrowserTab, css, wait }
import ../test_helpers/tabs {
  color, count_in_row, counts, hold, is_amber, is_blue, is_brown, is_dark, is_green, is_red,
  is_skin, is_white, look, open_job, open_on_laptop, open_shop, point_at, reload, strike, ticket,
}

with test_tabs

test "the shop opens with heaps in its sets, on shelves that sag" {
  set_time_limit(120s)
  tab = open_shop()
  look(tab)

  // The football is on the red set, with its pitch in a heap and snow above that.
  expect is_red(color(tab, 1015, 401))
  expect count_in_row(tab, 960, 565, 14, c => is_green(c)) >= 8
  expect count_in_row(tab, 960, 485, 14, c => is_dark(c)) == 12

  // The newsreader's jacket lies under where she sits, on the left of her screen.
  expect count_in_row(tab, 515, 545, 6, c => is_red(c)) >= 3
  expect count_in_row(tab, 615, 545, 6, c => is_red(c)) == 0

  // The top shelf is lower in the middle than at its end.
  expect is_brown(color(tab, 820, 334)) and not is_brown(color(tab, 820, 312))
  expect is_brown(color(tab, 70, 312)) and not is_brown(color(tab, 70, 334))
  expect color(tab, 580, 30).r > 2 * color(tab, 580, 30).g  // This is the sign.
}

test "a few good thumps raise the newsreader's red jacket out of the dunes" {
  set_time_limit(240s)
  tab = open_shop()
  look(tab)
  expect count_in_row(tab, 522, 510, 7, c => is_red(c)) == 0
  for _ in 0..4 {
    hold(tab, 600, 480, 900ms)
    wait(700ms)
  }

  look(tab)
  expect count_in_row(tab, 522, 510, 7, c => is_red(c)) >= 7
  expect is_amber(color(tab, 746, 491))  // This is the pilot light.
  expect is_skin(color(tab, 565, 335))

  // A few more finish the picture, which starts to play.
  while not tab.is_visible("1 of 12 pictures whole") {
    hold(tab, 600, 480, 900ms)
    wait(700ms)
  }

  wait(1s)
  look(tab)
  expect is_green(color(tab, 746, 491))

  // He has lowered his fist, and stands with his hands on his hips.
  expect not is_skin(color(tab, 565, 335))
  hair = List.filled_by(12, k => color(tab, 526 + k * 6, 425))
  wait(700ms)
  look(tab)
  expect List.filled_by(12, k => color(tab, 526 + k * 6, 425)) != hair
}

test "the repairman, in his blue apron, rides to the set that's pointed at" {
  set_time_limit(120s)
  tab = open_shop()
  look(tab)
  expect is_blue(color(tab, 440, 425)) and not is_blue(color(tab, 1215, 145))
  point_at(tab, 1100, 200)
  wait(1s)
  look(tab)
  expect is_blue(color(tab, 1215, 145)) and not is_blue(color(tab, 440, 425))
}

test "a wallop throws football pitch across the gap and into the cooking show" {
  set_time_limit(120s)
  tab = open_shop()
  look(tab)
  expect tab.is_visible("0 of 12 pictures whole")
  expect counts(tab).sum() == 36_864 and counts(tab)[2] == 0
  expect green_near(tab, 1170, 350) == 0 and green_near(tab, 1310, 430) == 0
  hold(tab, 900, 480, 2s)
  wait(500ms)
  look(tab)
  expect green_near(tab, 1170, 350) >= 2
  wait(1s)
  look(tab)
  expect green_near(tab, 1310, 430) >= 2
  expect counts(tab).sum() == 36_864 and counts(tab)[2] > 1000
}

fn green_near(tab: BrowserTab, x: Int, y: Int) -> Int {
  [0, 20, 40].sum(down => count_in_row(tab, x, y + down, 9, c => is_green(c)))
}

// How many more grains are home after one thump.
fn gain_with(slider: Str, level: Str) -> Int {
  tab = open_shop()
  before = counts(tab)[0]
  tab.type(slider, level)
  hold(tab, 600, 480, 900ms)
  wait(1500ms)
  gain = counts(tab)[0] - before
  tab.close()
  gain
}

test "each slider changes what a thump does" {
  set_time_limit(180s)
  usual = gain_with("Gravity", "50")
  expect gain_with("Gravity", "100") < usual * 2 / 3

  // Springy shelves stir far heaps, where a few grains catch. With no cling, the neighbors lose
  // about as much as the struck set gains.
  expect gain_with("Springiness", "100") > usual * 3 / 2
  expect gain_with("Cling", "0") < usual / 4
}

test "the shop waits while its GPU is away, and loses nothing" {
  set_time_limit(120s)
  tab = open_shop()
  hold(tab, 600, 480, 900ms)
  wait(2500ms)
  before = counts(tab)
  tab.lose_gpu(3s)
  wait(2500ms)
  expect tab.is_visible("This page needs WebGPU.")
  wait(1800ms)
  expect not tab.is_visible("This page needs WebGPU.")
  look(tab)
  expect counts(tab) == before and is_red(color(tab, 1015, 401))
}

test "a gauge shows while he winds up, and a word when the thump lands" {
  set_time_limit(120s)
  tab = open_shop()
  point_at(tab, 600, 480)
  tab.pointer_down()
  wait(1s)
  look(tab)
  expect is_amber(color(tab, 670, 308)) and is_dark(color(tab, 700, 335))
  expect count_in_row(tab, 690, 346, 4, c => is_amber(c)) == 0
  tab.pointer_up()
  wait(400ms)
  look(tab)
  expect not is_amber(color(tab, 670, 308))
  expect count_in_row(tab, 690, 346, 4, c => is_amber(c)) >= 3
}

test "he sets to work by himself, unless that's switched off" {
  set_time_limit(120s)
  (busy, idle) = (open_shop(works_alone: true), open_shop())
  before = counts(idle)
  wait(5s)
  expect counts(busy)[0] > before[0] and counts(idle) == before
}

test "the cat sleeps through a tap, and opens her green eyes for a thump" {
  set_time_limit(120s)
  tab = open_shop()
  hold(tab, 950, 760, 100ms)
  wait(1200ms)
  look(tab)
  expect is_brown(color(tab, 1232, 858)) and count_in_row(tab, 1190, 808, 4, c => is_green(c)) == 0
  hold(tab, 950, 760, 900ms)
  wait(1200ms)
  look(tab)
  expect count_in_row(tab, 1190, 808, 4, c => is_green(c)) >= 4
}

test "the keys move him and strike, and the ticket follows" {
  set_time_limit(120s)
  tab = open_shop()
  expect ticket(tab) == "At the news: 2,316 grains to go."
  tab.press("right")
  tab.press("3")
  tab.press("right")
  wait(2s)
  expect ticket(tab).contains("At the cooking show") and ticket(tab).contains("strays")
  tab.press("down")
  tab.press_in("Gravity", "left")
  wait(200ms)
  expect ticket(tab).contains("At the ballet") and tab.value("Gravity") == "49"
}

test "the ticket says where a walloped set's grains have gone, and the hint says how to wallop" {
  set_time_limit(120s)
  tab = open_shop()
  expect tab.has_text(css(".hint"), "Hold longer to wallop.")
  for key in ["right", "3"] { tab.press(key) }
  wait(1500ms)
  expect ticket(tab).contains(" 1,337 of its own are in other sets, and the news has most.")
  tab.press("up")
  wait(200ms)
  expect ticket(tab).contains("At the moon shot") and not ticket(tab).contains("its own")
}

test "the shop runs on with the sound switched on" {
  set_time_limit(120s)
  tab = open_shop()
  before = counts(tab)[0]
  tab.click("Sound")
  tab.press("2")
  wait(1s)
  expect tab.is_checked("Sound") and counts(tab)[0] > before + 300
}

test "a shock lights the shelf as it runs, and makes the mug jump" {
  set_time_limit(120s)
  tab = open_shop()
  look(tab)
  expect is_white(color(tab, 557, 374))  // This is the mark where the fist will land.
  expect is_white(color(tab, 816, 595)) and color(tab, 900, 617).g < 150
  tab.press("3")
  wait(300ms)
  look(tab)
  expect not is_white(color(tab, 816, 595)) and color(tab, 900, 617).g > 190
  expect color(tab, 1200, 610).g < 150
}

test "the map comes with the close-up, and a click on it strikes nothing" {
  set_time_limit(120s)
  tab = open_on_laptop()
  expect tab.count(css(".map")) == 0
  for target in ["Close-up", "Go to the ballet"] { tab.click(target) }
  wait(2s)
  expect tab.count(css(".map")) == 1 and ticket(tab) == "At the ballet: 2,619 grains to go."
  expect counts(tab)[0] == 5315 and tab.is_disabled("Take it back")
}

test "a reload starts the shop afresh, and resets the sliders and switches" {
  set_time_limit(120s)
  tab = open_on_laptop()
  for switch in ["Close-up", "Sound"] { tab.click(switch) }
  tab.type("Gravity", "80")
  tab.type("Cling", "10")
  strike(tab, "2")
  expect counts(tab)[0] != 5315
  open_job(tab, "Both ends")
  reload(tab)
  expect counts(tab)[0] == 5315 and ticket(tab) == "At the news: 2,316 grains to go."
  expect tab.count(css(".blows")) == 0 and tab.is_disabled("Take it back")
  expect ["Gravity", "Springiness", "Cling"].all(slider => tab.value(slider) == "50")
  expect ["Works alone", "Close-up", "Sound"].map(switch => tab.is_checked(switch))
    == [true, false, false]
}

// The button "Take it back" and the key Z, on the page.
import test_tabs { BrowserTab, becomes_true, css, wait }
import ../test_helpers/tabs {
  blows, color, count_in_row, counts, is_green, is_red, look, open_at_the_news, open_job,
  open_on_laptop, open_shop, point_at, strike, ticket,
}

with test_tabs

const button = "Take it back"
const opening: List<Int> = [5315, 31_549, 0]

// The page has had just one frame when this returns.
fn press_z(tab: BrowserTab) {
  tab.press("z")
  wait(100ms)
}

test "Z goes back one blow only, and that blow then does the same again" {
  set_time_limit(240s)
  tab = open_at_the_news()
  expect tab.is_disabled(button) and tab.has_text(css(".hint"), "1, 2, 3. Z takes it back.")
  press_z(tab)
  expect counts(tab) == opening

  strike(tab, "2", times: 3)
  expect ticket(tab) == "At the news: 810 grains to go." and counts(tab)[0] == 7121
  expect not tab.is_disabled(button)
  for _ in 0..2 {
    press_z(tab)
    expect ticket(tab) == "At the news: 1,424 grains to go." and counts(tab)[0] == 6652
    expect tab.is_disabled(button)
  }

  strike(tab, "2")
  expect ticket(tab) == "At the news: 810 grains to go." and counts(tab)[0] == 7121
}

test "the button brings back the news that a wallop broke, and it plays" {
  set_time_limit(240s)
  tab = open_at_the_news()
  strike(tab, "2", times: 7)
  expect ticket(tab) == "At the news: whole." and counts(tab)[0] == 8012
  for key in ["right", "3", "left"] { tab.press(key) }
  wait(8s)
  expect counts(tab) == [6335, 28_324, 2205] and ticket(tab).starts_with("At the news: 2,008 ")
  tab.press("right")
  look(tab)
  expect count_in_row(tab, 522, 510, 7, c => is_red(c)) < 7 and is_red(color(tab, 746, 491))

  tab.click(button)
  look(tab)
  expect counts(tab) == [8012, 28_852, 0] and tab.is_visible("1 of 12 pictures whole")
  expect ticket(tab) == "At the football: 2,551 grains to go."

  // These are the newsreader's jacket, the pilot light, and her hair, which moves as she talks.
  expect count_in_row(tab, 522, 510, 7, c => is_red(c)) >= 7 and is_green(color(tab, 746, 491))
  hair = List.filled_by(12, k => color(tab, 526 + k * 6, 425))
  wait(700ms)
  look(tab)
  expect List.filled_by(12, k => color(tab, 526 + k * 6, 425)) != hair
}

test "a wallop's scraps fly on when the tap that followed it is taken back" {
  set_time_limit(120s)
  tab = open_at_the_news()
  for key in ["3", "1", "z"] {
    tab.press(key)
    wait(500ms)
  }

  expect tab.is_disabled(button)
  wait(8s)
  expect counts(tab) == [6392, 28_542, 1930]
}

test "Z calls off three wallops, and then drops a press as it takes back the thump before them" {
  set_time_limit(120s)
  tab = open_at_the_news()
  strike(tab, "2")
  for key in ["3", "3", "3", "z"] { tab.press(key) }
  wait(3s)
  expect counts(tab) == [6302, 30_562, 0]
  point_at(tab, 600, 480)
  tab.pointer_down()
  wait(500ms)
  press_z(tab)
  tab.pointer_up()
  wait(3s)
  expect counts(tab) == opening
}

test "half a minute of his taps goes too, but the slider and the switch stay" {
  set_time_limit(240s)
  tab = open_at_the_news()
  strike(tab, "2")
  tab.type("Gravity", "80")
  tab.click("Works alone")
  wait(30s)
  expect counts(tab)[0] > 8000
  press_z(tab)
  expect counts(tab) == opening and tab.value("Gravity") == "80" and tab.is_checked("Works alone")
  wait(9900ms)
  expect counts(tab) == opening and becomes_true(2s, () => counts(tab) != opening)
}

test "the key and the button are ignored while the GPU is away" {
  set_time_limit(120s)
  tab = open_at_the_news()
  strike(tab, "2")
  tab.lose_gpu(1s)
  wait(200ms)
  press_z(tab)
  tab.click(button)
  wait(5s)
  expect counts(tab)[0] == 6302

  // A slider that has the focus doesn't keep this key for itself.
  tab.press_in("Gravity", "z")
  wait(100ms)
  expect counts(tab) == opening
}

test "a Z that's held calls off a blow, and doesn't go on to take back another" {
  set_time_limit(120s)
  tab = open_at_the_news()
  strike(tab, "2")
  tab.press("3")
  tab.key_down("z")
  wait(500ms)
  tab.key_repeat("z")
  wait(1s)
  expect counts(tab)[0] == 6302 and not tab.is_disabled(button)
}

test "the button works by keyboard in a job, and the keys still work once it's greyed" {
  set_time_limit(120s)
  tab = open_shop()
  open_job(tab, "Neighbors")
  expect tab.is_disabled(button)
  strike(tab, "3")
  tab.press_in(button, "enter")
  wait(200ms)
  expect counts(tab) == opening and tab.is_disabled(button) and blows(tab) == "1 blow · par 20"
  strike(tab, "2")
  expect counts(tab)[0] == 6302 and blows(tab) == "2 blows · par 20"
}

test "a blow lands behind the open book, and Z takes it back only once the book is closed" {
  set_time_limit(120s)
  tab = open_on_laptop()
  open_job(tab, "Neighbors")
  tab.press("2")
  tab.click("Job book")
  wait(3s)
  expect tab.count(css(".book")) == 1 and blows(tab) == "1 blow · par 20" and counts(tab)[0] == 6302
  press_z(tab)
  expect counts(tab)[0] == 6302
  tab.press("escape")
  press_z(tab)
  expect counts(tab) == opening and blows(tab) == "1 blow · par 20"
}

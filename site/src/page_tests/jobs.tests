// Playing the jobs on the page, and going between them and the shop.
import test_tabs { BrowserTab, becomes_true, css, role, wait }
import ../test_helpers/tabs {
  bests, blows, counts, hold, open_job, open_on_laptop, open_shop, point_at, start_again, strike,
  ticket, touch,
}

with test_tabs

const sliders = ["Gravity", "Springiness", "Cling"]

fn levels(tab: BrowserTab) -> List<Text> { sliders.map(slider => tab.value(slider)) }

test "the book lists the six jobs, and each opens with its own docket" {
  set_time_limit(120s)
  tab = open_shop()
  jobs = [
    ("The six o'clock news", "the news", 8),
    ("Both ends", "the cartoon and the cooking show", 16),
    ("Neighbors", "the news and the football", 20),
    ("Mind next door", "all twelve", 12),
    ("Away match", "the football", 20),
    ("Closing time", "all twelve", 130),
  ]
  tab.click("Job book")
  expect tab.texts(css(".book tbody button")) == jobs.map(job => "{job.0}")
  expect tab.texts(css(".book td:nth-child(2)")) == jobs.map(job => "{job.2}")
  tab.click("Close")
  for (title, goal, par) in jobs {
    open_job(tab, title)
    expect tab.texts(css(".docket h2, .docket p"))
      == ["{title}", "To be whole: {goal}", "0 blows · par {par}"]
    expect ticket(tab).contains("At the news")
  }
}

test "the book works by keyboard, and the keys strike nothing while it's open" {
  set_time_limit(120s)
  tab = open_shop()
  before = counts(tab)
  tab.press_in("Job book", "enter")
  tab.press("2")
  wait(1s)
  expect tab.is_visible(role(:dialog, "Job book")) and counts(tab) == before
  tab.press("escape")
  expect not tab.is_visible(role(:dialog, "Job book")) and tab.is_focused("Job book")
  for key in ["enter", "tab", "enter", "2"] { tab.press(key) }
  wait(1s)
  expect tab.texts(css(".docket h2")) == ["Both ends"] and blows(tab) == "1 blow · par 16"

  // The keys still work once the button that had the focus has gone.
  tab.press_in("Back to the shop", "enter")
  wait(200ms)
  expect counts(tab) == before
  tab.press("2")
  wait(1s)
  expect counts(tab) != before
}

// Opens a shop, and wallops the news with Gravity at 80. Scraps are flying when this returns.
fn walloped_shop() -> BrowserTab {
  tab = open_shop(works_alone: true)
  tab.type("Gravity", "80")
  tab.press("3")
  wait(500ms)
  expect counts(tab)[2] > 0
  tab
}

test "a job locks the sliders and he stays idle in it, while the shop stands still" {
  set_time_limit(240s)
  unbroken = walloped_shop()
  expected = List.filled_by(10, _ => {
    wait(200ms)
    counts(unbroken)
  })

  unbroken.close()
  tab = walloped_shop()
  open_job(tab, "Mind next door")
  expect counts(tab) == [34_304, 2560, 0] and levels(tab) == ["50", "0", "50"]
  expect sliders.all(slider => tab.is_disabled(slider)) and tab.is_checked("Works alone")
  wait(2m)
  expect counts(tab) == [34_304, 2560, 0] and blows(tab) == "0 blows · par 12"
  tab.click("Back to the shop")
  for figures in expected {
    wait(200ms)
    expect counts(tab) == figures
  }

  expect levels(tab) == ["80", "50", "50"] and not tab.is_disabled("Gravity")
}

test "he waits ten seconds after a job in which Works alone was switched on" {
  set_time_limit(180s)
  tab = open_shop()
  for (flips, settling) in [(1, 100ms), (2, 4s)] {
    open_job(tab, "Neighbors")
    for _ in 0..flips { tab.click("Works alone") }
    tab.click("Back to the shop")

    // The second time, his last blow's grains are still to come down.
    wait(settling)
    before = counts(tab)
    expect tab.is_checked("Works alone") and (flips == 2 or before[0] == 5315)
    wait(10s - settling)
    expect counts(tab) == before and becomes_true(5s, () => counts(tab) != before)
  }
}

test "Away match starts with the football's grains in its neighbors" {
  set_time_limit(120s)
  tab = open_shop()
  open_job(tab, "Away match")
  expect counts(tab) == [29_134, 5478, 2252] and blows(tab) == "0 blows · par 20"
  tab.press("right")
  wait(200ms)
  expect ticket(tab)
    == "At the football: 1,362 grains to go. 1,362 of its own are in other sets, and the news has most."
}

test "only the blows that land are counted, and those that are waiting never reach the shop" {
  set_time_limit(240s)
  tab = open_shop(works_alone: true)
  before = counts(tab)
  open_job(tab, "Closing time")
  tab.set_frame_rate(60)
  wait(500ms)
  for _ in 0..20 {
    hold(tab, 600, 480, 50ms)
    wait(117ms)
  }

  tab.set_frame_rate(10)
  wait(2s)
  expect blows(tab) == "15 blows · par 130"
  tab.right_click(css("canvas"))
  touch(tab, 600, 480)
  tab.cancel_touch()
  wait(200ms)
  tab.lose_gpu(1s)
  wait(200ms)
  tab.press("2")
  wait(5s)
  expect blows(tab) == "15 blows · par 130"

  for _ in 0..3 { tab.press("2") }
  tab.click("Back to the shop")
  wait(9s)
  expect counts(tab) == before and bests(tab) == List<Text>.filled(6, "– ☆☆☆")

  // The wall is still his, so he thumps. A tap would raise about 450.
  while counts(tab) == before { wait(100ms) }
  wait(1s)
  expect counts(tab)[0] > before[0] + 700
}

test "a press or a key that's held when a job starts again lands nothing" {
  set_time_limit(120s)
  tab = open_shop()
  open_job(tab, "Neighbors")
  wait(500ms)  // A press any sooner would be ignored anyway.
  point_at(tab, 600, 480)
  tab.key_down("1")
  tab.pointer_down()
  wait(500ms)
  tab.press_in("Start again", "enter")
  wait(500ms)
  tab.key_repeat("1")
  tab.key_up("1")
  tab.pointer_up()
  wait(1s)
  expect blows(tab) == "0 blows · par 20"

  // A key that's held afterward repeats, as it does in the shop.
  tab.key_down("1")
  tab.key_repeat("1")
  wait(1s)
  expect blows(tab) == "2 blows · par 20"
}

test "a job can be opened and left while the GPU is away" {
  set_time_limit(120s)
  tab = open_shop()
  tab.lose_gpu(3s)
  wait(200ms)
  open_job(tab, "Mind next door")
  expect blows(tab) == "0 blows · par 12" and counts(tab)[0] == 34_304
  tab.click("Back to the shop")
  wait(200ms)
  expect tab.count(css(".blows")) == 0 and counts(tab)[0] == 5315
}

test "each attempt aims him at the middle of the news, and the shop keeps its own aim" {
  set_time_limit(120s)
  tab = open_on_laptop()
  for key in ["down", "right", "right"] { tab.press(key) }
  wait(200ms)
  expect ticket(tab) == "At the ballet: 2,619 grains to go."
  open_job(tab, "Neighbors")
  for key in ["up", "shift+left", "shift+left"] { tab.press(key) }
  start_again(tab)
  strike(tab, "2")
  expect counts(tab)[0] == 6302 and ticket(tab) == "At the news: 1,760 grains to go."
  tab.click("Back to the shop")
  wait(200ms)
  expect counts(tab)[0] == 5315 and ticket(tab) == "At the ballet: 2,619 grains to go."
}

test "switching Works alone on, once he's back in the shop, cuts his wait short" {
  set_time_limit(120s)
  tab = open_on_laptop()
  open_job(tab, "Neighbors")
  tab.click("Back to the shop")
  wait(1s)
  tab.click("Works alone")
  expect counts(tab)[0] == 5315 and becomes_true(3s, () => counts(tab)[0] > 5315)
}

// The page on a phone, which is 390 by 780 unless a test says otherwise.
import test_tabs { BrowserTab, css, wait }
import ../programs/listings
import ../test_helpers/tabs {
  blows, counts, is_amber, is_red, look, news_job, open_at_the_news, open_job, open_on_phone,
  open_shop, strike, ticket,
}

with test_tabs

// ## The close-up and its map

test "a phone gets a close-up, which follows the blows" {
  set_time_limit(120s)
  tab = open_shop(width: 360)
  expect not tab.overflows_horizontally(css(".counter"))
  middle = tab.bounding_box(css("canvas")).height / 2.0
  wait(1500ms)
  tab.point_at(css("canvas"), 340.0, middle)
  tab.pointer_down()
  tab.pointer_up()
  wait(2s)
  look(tab)
  expect ticket(tab).contains("At the football")

  // The top of the football's red cabinet is now just above the middle.
  expect is_red(tab.color_at(css("canvas"), 180.0, middle - 37.0))
}

// Whether a marked set on the middle shelf has its label `x` pixels across the picture.
fn is_label_at(tab: BrowserTab, x: F64) -> Bool {
  look(tab)
  is_amber(
    tab.color_at(css("canvas"), x + 24.0, tab.bounding_box(css("canvas")).height / 2.0 + 78.0)
  )
}

test "by touch, both ends are brought into view with no blow, and the picture keeps its room" {
  set_time_limit(120s)
  tab = open_on_phone()
  expect tab.is_checked("Close-up")
  tab.tap("Job book")
  expect tab.bounding_boxes(css(".book .stars")).all(box => box.x + box.width < 380.0)
  tab.tap("Both ends")
  wait(1500ms)
  expect not is_label_at(tab, 163.0) and not is_label_at(tab, 227.0)
  expect tab.count(css(".map .marked")) == 2

  // The close-up stops at the edges of the shop, so these sets are a little off its middle.
  for (title, x) in [("the cartoon", 163.0), ("the cooking show", 227.0)] {
    tab.tap("Go to {title}")
    wait(2s)
    expect ticket(tab).contains("At {title}:") and is_label_at(tab, x)
    expect tab.name_of(css(".map .marked[aria-current=true]")) == "Go to {title}"
  }

  expect blows(tab) == "0 blows · par 16" and counts(tab)[0] == 5315
  expect tab.texts(css(".docket h2")) == ["Both ends"]
  picture = tab.bounding_box(css("canvas"))
  expect picture.height >= 520.0
  for box in tab.bounding_boxes(css(".docket h2, .docket p, .docket button, .map, .hint p")) {
    expect box.x >= 0.0 and box.x + box.width <= 390.0 and box.y + box.height <= 780.0
    expect not box.overlaps(picture)
  }
}

test "the map takes him to each set in the shop, and strikes none" {
  set_time_limit(120s)
  tab = open_on_phone()
  titles = listings.programs().map(program => program.title)
  for title in titles {
    tab.tap("Go to {title}")
    wait(500ms)
    expect ticket(tab).contains("At {title}:")
  }

  expect counts(tab) == [5315, 31_549, 0]
}

// ## What's under the picture

fn expect_whole_and_apart(tab: BrowserTab) {
  parts = css(".score > *, .sliders label, .switches label, .map, .hint p")
  (boxes, counter) = (tab.bounding_boxes(parts), tab.bounding_box(css(".counter")))
  expect boxes.size == 10 + Int(tab.is_checked("Close-up"))
  expect not tab.overflows_horizontally(parts)
  for k, box in boxes {
    expect box.x >= counter.x and box.x + box.width <= counter.x + counter.width
    expect box.y >= counter.y and box.y + box.height <= counter.y + counter.height
    expect not boxes[..k].any(other => other.overlaps(box))
  }
}

test "nothing under the picture overlaps or is cut, in the shop or a job, close up or not" {
  set_time_limit(240s)
  (width, height) = each((320, 640), (360, 740), (390, 780), (520, 900))
  tab = open_on_phone(width: width, height: height)
  for is_in_job in [false, true] {
    if is_in_job {
      for target in ["Job book", "Away match"] { tab.tap(target) }
      wait(200ms)
      expect tab.texts(css(".score > *"))
        == ["2 of 12 pictures whole", "29,134 home · 5,478 loose · 2,252 astray"]
    }

    for _ in 0..2 {
      expect_whole_and_apart(tab)
      tab.tap("Close-up")
    }
  }
}

// ## Touching the buttons

const button = "Take it back"

test "by touch, a tap is taken back, and the button leaves a job's picture its room" {
  set_time_limit(120s)
  tab = open_on_phone()
  tab.tap("Works alone")
  wait(1500ms)
  tab.tap(css("canvas"))
  wait(2s)
  expect ticket(tab).contains("At the news:") and counts(tab)[0] > 5315
  tab.tap(button)
  wait(100ms)
  expect counts(tab)[0] == 5315

  tab.reload()
  tab.set_gpu_drawing(false)
  for target in ["Job book", "Both ends"] { tab.tap(target) }
  wait(200ms)
  (picture, box) = (tab.bounding_box(css("canvas")), tab.bounding_box(button))
  expect tab.texts(css(".docket h2")) == ["Both ends"] and picture.height >= 520.0
  expect tab.is_visible(button) and not box.overlaps(picture)
  expect box.x + box.width <= 390.0 and box.y >= 0.0 and box.height >= 36.0
}

fn hold_the_news(tab: BrowserTab) { tab.finger_down(css("canvas"), 195.0, 308.0) }

// While another finger is down, a browser sends no click for a touch.
test "a second finger takes back a tap and drops the press, whichever finger lifts first" {
  set_time_limit(240s)
  tab = open_at_the_news(device: :phone)
  for fingers in [[2, 1], [1, 2]] {
    hold_the_news(tab)
    tab.finger_up()
    wait(3s)
    expect counts(tab)[0] == 5668
    hold_the_news(tab)
    wait(2s)
    tab.finger_down(button, 40.0, 15.0, finger: 2)
    for finger in fingers {
      tab.finger_up(finger: finger)
      wait(100ms)
    }

    wait(2s)
    expect counts(tab) == [5315, 31_549, 0] and tab.is_disabled(button)
  }
}

test "one touch calls off three wallops, and doesn't go on to take back the thump" {
  set_time_limit(120s)
  tab = open_at_the_news(device: :phone)
  strike(tab, "2")
  for _ in 0..3 { tab.press("3") }
  tab.tap(button)
  wait(3s)
  expect counts(tab) == [6302, 30_562, 0] and not tab.is_disabled(button)
}

// One finger touches the button, and the other rests somewhere.
type Step = touch | lift | rest | leave

// Wallops land if the touch doesn't count, and the thump goes if it counts twice.
test "a touch counts once, wherever another finger rests, and whenever it comes and goes" {
  set_time_limit(240s)
  tab = open_at_the_news(device: :phone)
  strike(tab, "2")
  runs: List<List<Step>> = [
    [:rest, :touch, :lift, :leave],
    [:rest, :touch, :leave, :lift],
    [:touch, :rest, :lift, :leave],
    [:touch, :rest, :leave, :lift],
    [:rest, :leave, :touch, :lift],
  ]
  for place in ["canvas", ".score", "mouse"] {
    for steps in runs {
      for _ in 0..3 { tab.press("3") }
      for step in steps {
        match step {
          :touch => tab.finger_down(button, 40.0, 15.0, finger: 2)
          :lift => tab.finger_up(finger: 2)
          :rest if place == "mouse" => {
            tab.hover(css("canvas"))
            tab.pointer_down()
          }
          :rest => tab.finger_down(css(place), 100.0, 20.0)
          :leave => if place == "mouse" { tab.pointer_up() } else { tab.finger_up() }
        }
      }

      wait(1s)
      expect counts(tab) == [6302, 30_562, 0] and not tab.is_disabled(button)
    }
  }
}

test "a finger that slides off the button, or is interrupted, takes nothing back" {
  set_time_limit(120s)
  tab = open_at_the_news(device: :phone)
  strike(tab, "2")
  tab.finger_down(button, 40.0, 15.0)
  tab.finger_move(button, 40.0, 200.0)
  tab.finger_up()
  tab.finger_down(css(".score"), 100.0, 20.0)
  tab.finger_down(button, 40.0, 15.0, finger: 2)
  tab.cancel_touch()
  wait(1s)
  expect counts(tab)[0] == 6302
}

test "each button that drops a press does so for a second finger" {
  set_time_limit(240s)
  tab = open_at_the_news(device: :phone)
  open_job(tab, news_job)
  strike(tab, "2", times: 7)
  for target in ["Next job", "Start again", "Back to the shop"] {
    hold_the_news(tab)
    wait(2s)
    tab.finger_down(target, 20.0, 15.0, finger: 2)
    for finger in [2, 1] { tab.finger_up(finger: finger) }
    wait(2s)
    expect counts(tab) == [5315, 31_549, 0]
    expect tab.texts(css(".blows"))
      == if target == "Back to the shop" { [] } else { ["0 blows · par 16"] }
  }
}

// Touching a button while another finger is down, when a browser sends no click.
import test_tabs { BrowserTab, css, wait }
import ./visiting { counts, open_job, open_on_phone, strike }

with test_tabs

const button = "Take it back"

fn phone_at_the_news() -> BrowserTab {
  tab = open_on_phone()
  tab.tap("Works alone")
  for key in ["left", "right"] { tab.press(key) }
  wait(1500ms)
  tab
}

fn hold_the_news(tab: BrowserTab) { tab.finger_down(css("canvas"), 195.0, 308.0) }

test "a second finger takes back a tap and drops the press, whichever finger lifts first" {
  set_time_limit(240s)
  tab = phone_at_the_news()
  for fingers in [[2, 1], [1, 2]] {
    hold_the_news(tab)
    tab.finger_up()
    wait(3s)
    expect counts(tab)[0] == 5668
    hold_the_news(tab)
    wait(2s)
    tab.finger_down(button, 40.0, 15.0, finger: 2)
    for finger in fingers {
      tab.finger_up(finger: finger)
      wait(100ms)
    }

    wait(2s)
    expect counts(tab) == [5315, 31_549, 0] and tab.is_disabled(button)
  }
}

test "one touch calls off three wallops, and doesn't go on to take back the thump" {
  set_time_limit(120s)
  tab = phone_at_the_news()
  strike(tab, "2")
  for _ in 0..3 { tab.press("3") }
  tab.tap(button)
  wait(3s)
  expect counts(tab) == [6302, 30_562, 0] and not tab.is_disabled(button)
}

// One finger touches the button, and the other rests somewhere.
type Step = touch | lift | rest | leave

// Wallops land if the touch doesn't count, and the thump goes if it counts twice.
test "a touch counts once, wherever another finger rests, and whenever it comes and goes" {
  set_time_limit(240s)
  tab = phone_at_the_news()
  strike(tab, "2")
  runs: List<List<Step>> = [
    [:rest, :touch, :lift, :leave],
    [:rest, :touch, :leave, :lift],
    [:touch, :rest, :lift, :leave],
    [:touch, :rest, :leave, :lift],
    [:rest, :leave, :touch, :lift],
  ]
  for place in ["canvas", ".score", "mouse"] {
    for steps in runs {
      for _ in 0..3 { tab.press("3") }
      for step in steps {
        match step {
          :touch => tab.finger_down(button, 40.0, 15.0, finger: 2)
          :lift => tab.finger_up(finger: 2)
          :rest if place == "mouse" => {
            tab.hover(css("canvas"))
            tab.pointer_down()
          }
          :rest => tab.finger_down(css(place), 100.0, 20.0)
          :leave => if place == "mouse" { tab.pointer_up() } else { tab.finger_up() }
        }
      }

      wait(1s)
      expect counts(tab) == [6302, 30_562, 0] and not tab.is_disabled(button)
    }
  }
}

test "a finger that slides off the button, or is interrupted, takes nothing back" {
  set_time_limit(120s)
  tab = phone_at_the_news()
  strike(tab, "2")
  tab.finger_down(button, 40.0, 15.0)
  tab.finger_move(button, 40.0, 200.0)
  tab.finger_up()
  tab.finger_down(css(".score"), 100.0, 20.0)
  tab.finger_down(button, 40.0, 15.0, finger: 2)
  tab.cancel_touch()
  wait(1s)
  expect counts(tab)[0] == 6302
}

test "each button that drops a press does so for a second finger" {
  set_time_limit(240s)
  tab = phone_at_the_news()
  open_job(tab, "The six o'clock news")
  strike(tab, "2", times: 7)
  for target in ["Next job", "Start again", "Back to the shop"] {
    hold_the_news(tab)
    wait(2s)
    tab.finger_down(target, 20.0, 15.0, finger: 2)
    for finger in [2, 1] { tab.finger_up(finger: finger) }
    wait(2s)
    expect counts(tab) == [5315, 31_549, 0]
    expect tab.texts(css(".blows"))
      == if target == "Back to the shop" { [] } else { ["0 blows · par 16"] }
  }
}

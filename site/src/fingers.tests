// Touching a button while another finger is down, when a browser sends no click.
import test_tabs { BrowserTab, css, wait }
import ./visiting { counts, open_on_phone, strike }

with test_tabs

const button = "Take it back"

fn phone_at_the_news() -> BrowserTab {
  tab = open_on_phone()
  tab.tap("Works alone")
  for key in ["left", "right"] { tab.press(key) }
  wait(1500ms)
  tab
}

fn hold_the_news(tab: BrowserTab) { tab.finger_down(css("canvas"), 195.0, 308.0) }

test "a second finger takes back a tap and drops the press, whichever finger lifts first" {
  set_time_limit(240s)
  tab = phone_at_the_news()
  for fingers in [[2, 1], [1, 2]] {
    hold_the_news(tab)
    tab.finger_up()
    wait(3s)
    expect counts(tab)[0] == 5668
    hold_the_news(tab)
    wait(2s)
    tab.finger_down(button, 40.0, 15.0, finger: 2)
    for finger in fingers {
      tab.finger_up(finger: finger)
      wait(100ms)
    }

    wait(2s)
    expect counts(tab) == [5315, 31_549, 0] and tab.is_disabled(button)
  }
}

test "one touch calls off three wallops, and doesn't go on to take back the thump" {
  set_time_limit(120s)
  tab = phone_at_the_news()
  strike(tab, "2")
  for _ in 0..3 { tab.press("3") }
  tab.tap(button)
  wait(3s)
  expect counts(tab) == [6302, 30_562, 0] and not tab.is_disabled(button)
}

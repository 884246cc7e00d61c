// A second click or touch that was meant for a button, and finds the picture in its place.
import test_tabs { BoundingBox, BrowserTab, css, wait }
import ../test_helpers/tabs {
  Device, blows, counts, hold, news_job, open_at_the_news, open_job, open_on_laptop, open_shop,
  strike, verdict,
}
import ../test_helpers/places { middle_of_set }

with test_tabs

// A mouse on a laptop, or a finger on a phone.
data Hand { tab: BrowserTab, is_finger: Bool }

fn Hand.new(device: Device) -> Hand {
  Hand { tab: open_at_the_news(device: device), is_finger: device == :phone }
}

// Presses whatever is now in the middle of a box.
fn Hand.press(self, box: BoundingBox, held: Duration = 0s) {
  top = if @tab.count(css(".book")) > 0 { css(".book") } else { css("body") }
  corner = @tab.bounding_box(top)
  (x, y) = (box.x + box.width / 2.0 - corner.x, box.y + box.height / 2.0 - corner.y)
  if @is_finger {
    @tab.finger_down(top, x, y)
    wait(held)
    @tab.finger_up()
  } else {
    @tab.point_at(top, x, y)
    @tab.pointer_down()
    wait(held)
    @tab.pointer_up()
  }
}

fn Hand.double_click(self, target: Str, held: Duration = 0s) {
  box = @tab.bounding_box(target)
  @press(box)
  wait(100ms)
  @press(box, held: held)
}

test "a double click on Back to the shop leaves the wallop there to take back" {
  set_time_limit(240s)
  hand = Hand(each(Device.laptop, Device.phone))
  tab = hand.tab
  strike(tab, "2", times: 7)
  expect counts(tab)[0] == 8012
  for key in ["right", "3"] { tab.press(key) }
  wait(8s)
  expect counts(tab)[0] == 6335
  open_job(tab, "Neighbors")
  hand.double_click("Back to the shop")
  wait(5s)
  expect counts(tab)[0] == 6335
  strike(tab, "z")
  expect counts(tab)[0] == 8012
}

test "a double click in the book strikes nothing, though the second click is held" {
  set_time_limit(120s)
  hand = Hand(:laptop)
  tab = hand.tab
  tab.click("Job book")
  hand.double_click("Close")
  wait(5s)
  expect counts(tab)[0] == 5315 and tab.is_disabled("Take it back")

  tab.click("Job book")
  hand.double_click("Neighbors", held: 2s)
  wait(5s)
  expect blows(tab) == "0 blows · par 20" and counts(tab)[0] == 5315
  hold(tab, 600, 480, 0s)
  wait(2s)
  expect blows(tab) == "1 blow · par 20"
}

test "one click beside the book closes it and strikes nothing, and a later click taps" {
  set_time_limit(120s)
  tab = open_on_laptop()
  tab.click("Job book")
  Hand { tab, is_finger: false }.press(BoundingBox { x: 200, y: 300, width: 4, height: 4 })
  wait(1s)
  expect tab.count(css(".book")) == 0
  expect counts(tab)[0] == 5315 and tab.is_disabled("Take it back")
  (x, y) = middle_of_set(5)
  hold(tab, x, y, 0s)
  wait(3s)
  expect counts(tab)[0] == 5668
}

test "a key strikes as soon as a job is open, and a double click on Next job doesn't" {
  set_time_limit(240s)
  hand = Hand(:laptop)
  tab = hand.tab
  for target in ["Job book", news_job] { tab.click(target) }
  strike(tab, "2")
  expect blows(tab) == "1 blow · par 8"
  strike(tab, "2", times: 6)
  expect verdict(tab) == ["★★★ Done in 7. A new best!", "Next job"]
  hand.double_click("Next job")
  wait(5s)
  expect tab.texts(css(".docket h2")) == ["Both ends"]
  expect blows(tab) == "0 blows · par 16" and counts(tab)[0] == 5315
}

test "the picture takes a press half a second after a click, and at once after a key" {
  set_time_limit(120s)
  tab = open_shop()
  for target in ["Job book", "Neighbors"] { tab.click(target) }
  wait(500ms)
  hold(tab, 600, 480, 0s)
  wait(1s)
  expect blows(tab) == "1 blow · par 20"

  tab.click("Start again")
  wait(490ms)
  hold(tab, 600, 480, 0s)
  wait(1s)
  expect blows(tab) == "0 blows · par 20"

  tab.press_in("Start again", "enter")
  wait(100ms)
  hold(tab, 600, 480, 0s)
  wait(1s)
  expect blows(tab) == "1 blow · par 20"

  // Neither the book's heading nor "Take it back" uncovers the picture.
  for target in ["Job book", css(".book h2")] { tab.click(target) }
  tab.press("escape")
  hold(tab, 600, 480, 0s)
  wait(1s)
  tab.click("Take it back")
  hold(tab, 600, 480, 0s)
  wait(1s)
  expect blows(tab) == "3 blows · par 20"
}

type Screen = shop | job | book_in_shop | book_in_job | finished_job

// It gets there by the keys, from wherever the page is, and leaves no blow to take back.
fn Hand.go_to(self, screen: Screen) {
  @tab.press("escape")
  if screen is :shop | :book_in_shop {
    if @tab.is_visible("Back to the shop") { @tab.press_in("Back to the shop", "enter") }
  } else {
    for target in ["Job book", news_job] { @tab.press_in(target, "enter") }
  }

  if screen is :finished_job { strike(@tab, "2", times: 7) }
  @tab.press("z")
  if screen is :book_in_shop | :book_in_job { @tab.press_in("Job book", "enter") }
  wait(200ms)
}

// Where the buttons and switches are. A job's whole row in the book works as a button, and so does
// all that's outside the book.
fn Hand.buttons(self, screen: Screen) -> List<BoundingBox> {
  outside = BoundingBox { x: 0, y: 100, width: 4, height: 4 }
  match screen {
    :shop | :job => @tab.bounding_boxes(css("button, [role=switch]"))
    :book_in_shop | :book_in_job =>
      @tab.bounding_boxes(css(".book button, .book tr:first-child .stars")) + [outside]
    :finished_job => @tab.bounding_boxes(css(".verdict button"))
  }
}

// "Take it back" stays greyed until he takes a blow from a person.
fn Hand.expect_no_blows(self) {
  for screen in Screen.all {
    @go_to(screen)
    for k, box in @buttons(screen) {
      if k > 0 { @go_to(screen) }
      @press(box)
      wait(480ms)
      @press(box)
      wait(200ms)
      expect @tab.count(css(".buttons button:disabled", text: "Take it back")) == 1
    }
  }
}

test "no button on any screen strikes the wall when it's clicked twice" {
  set_time_limit(2400s)
  Hand(:laptop).expect_no_blows()
}

test "no button on any screen strikes the wall when it's touched twice" {
  set_time_limit(2400s)
  Hand(:phone).expect_no_blows()
}

// Helpers for the tests that open the page.
import test_tabs { BrowserTab, TestColor, css, open_blank_tab, wait }

// The GPU is slow in a test, so the tab draws nothing except when a test calls `look`.
pub fn open_shop(works_alone: Bool = false, width: Int = 870, height: Int = 618) -> BrowserTab {
  tab = open_blank_tab()
  tab.resize(width, height)
  enter(tab, works_alone)
}

pub fn open_on_laptop() -> BrowserTab { open_shop(width: 1280, height: 720) }

pub fn open_on_phone(width: Int = 390, height: Int = 780) -> BrowserTab {
  tab = open_blank_tab()
  tab.add_touch_screen()
  tab.resize(width, height)
  enter(tab, true)
}

// A phone starts in the close-up, and the other two show the whole wall.
pub type Device = small_window | laptop | phone

// He's aimed at the middle of the news, and doesn't work alone.
pub fn open_at_the_news(device: Device = :small_window) -> BrowserTab {
  tab = match device {
    :small_window => open_shop()
    :laptop => open_on_laptop()
    :phone => open_on_phone()
  }

  if device == :phone { tab.tap("Works alone") }
  for key in ["left", "right"] { tab.press(key) }
  if device == :phone { wait(1500ms) }  // The close-up has to come to rest.
  tab
}

fn enter(tab: BrowserTab, works_alone: Bool) -> BrowserTab {
  tab.add_gpu()
  tab.set_frame_rate(10)
  tab.visit("/")
  tab.set_gpu_drawing(false)
  if not works_alone { tab.click("Works alone") }
  wait(200ms)
  tab
}

pub fn reload(tab: BrowserTab) {
  tab.reload()
  tab.set_gpu_drawing(false)
  wait(200ms)
}

pub fn look(tab: BrowserTab) {
  tab.set_gpu_drawing(true)
  wait(100ms)
  tab.set_gpu_drawing(false)
}

// These tests give places in the shop's units. The canvas shows at least 1740 by 990 of them, and
// has (820, 470) in its middle.
fn on_canvas(tab: BrowserTab, x: Int, y: Int) -> (F64, F64) {
  canvas = tab.bounding_box(css("canvas"))
  scale = min(canvas.width / 1740.0, canvas.height / 990.0)
  (canvas.width / 2.0 + F64(x - 820) * scale, canvas.height / 2.0 + F64(y - 470) * scale)
}

pub fn color(tab: BrowserTab, x: Int, y: Int) -> TestColor {
  (left, top) = on_canvas(tab, x, y)
  tab.color_at(css("canvas"), left, top)
}

// How many of twelve points, in a level row from (x, y), have a color.
pub fn count_in_row(tab: BrowserTab, x: Int, y: Int, step: Int, has: fn(TestColor) -> Bool) -> Int {
  List.filled_by(12, k => color(tab, x + k * step, y)).count(has)
}

pub fn is_dark(c: TestColor) -> Bool { max(c.r, max(c.g, c.b)) < 90 }
pub fn is_white(c: TestColor) -> Bool { min(c.r, min(c.g, c.b)) > 170 }
pub fn is_red(c: TestColor) -> Bool { c.r > 150 and c.r > 2 * c.g and c.r > 2 * c.b }
pub fn is_green(c: TestColor) -> Bool { c.g > 110 and c.g > c.r + 30 and c.g > c.b + 30 }
pub fn is_blue(c: TestColor) -> Bool { c.b > 110 and c.b > c.r + 40 and c.b > c.g }
pub fn is_amber(c: TestColor) -> Bool { c.r > 215 and c.g > 160 and c.b < 70 }
pub fn is_skin(c: TestColor) -> Bool { c.r > 220 and 170 < c.g < 225 and 130 < c.b < 190 }
pub fn is_brown(c: TestColor) -> Bool { c.r > 80 and c.r > c.g + 15 and c.g > c.b + 10 }

pub fn point_at(tab: BrowserTab, x: Int, y: Int) {
  (left, top) = on_canvas(tab, x, y)
  tab.point_at(css("canvas"), left, top)
}

pub fn hold(tab: BrowserTab, x: Int, y: Int, time: Duration) {
  point_at(tab, x, y)
  tab.pointer_down()
  wait(time)
  tab.pointer_up()
}

pub fn touch(tab: BrowserTab, x: Int, y: Int, finger: Int = 1) {
  (left, top) = on_canvas(tab, x, y)
  tab.finger_down(css("canvas"), left, top, finger: finger)
}

// The numbers of grains that the page says are home, loose and astray.
pub fn counts(tab: BrowserTab) -> List<Int> {
  tab.texts(css(".score small"))[0]
    .replace(",", "")
    .split(' ')
    .list()
    .filter_map(word => word.to_int())
}

// The line that says which set he's at.
pub fn ticket(tab: BrowserTab) -> Text {
  [line] = tab.texts(css(".ticket")) else panic("the page should have just one ticket")
  line
}

pub const news_job = "The six o'clock news"

pub fn open_job(tab: BrowserTab, title: Str) {
  for target in ["Job book", title] { tab.click(target) }
  wait(200ms)
}

pub fn start_again(tab: BrowserTab) {
  tab.click("Start again")
  wait(200ms)
}

// What the docket says of the count and the par.
pub fn blows(tab: BrowserTab) -> Text { tab.texts(css(".blows"))[0] }

// Each job's fewest blows and their stars, as the book shows them.
pub fn bests(tab: BrowserTab) -> List<Text> {
  tab.click("Job book")
  (fewest, stars) = (tab.texts(css(".book td:nth-child(3)")), tab.texts(css(".book .stars")))
  tab.click("Close")
  List.filled_by(fewest.size, row => "{fewest[row]} {stars[row]}")
}

// Presses a key some times, and waits for the grains after each.
pub fn strike(tab: BrowserTab, key: Str, times: Int = 1) {
  for _ in 0..times {
    tab.press(key)
    wait(3s)
  }
}

pub fn verdict(tab: BrowserTab) -> List<Text> { tab.texts(css(".verdict p, .verdict button")) }

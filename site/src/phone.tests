// The jobs and the map on a phone of 390 by 780, by touch alone.
import test_tabs { BrowserTab, css, wait }
import ./programs/listings
import ./visiting { blows, counts, is_amber, look, open_on_phone }

with test_tabs

// Whether a marked set on the middle shelf has its label `x` pixels across the picture.
fn is_label_at(tab: BrowserTab, x: F64) -> Bool {
  look(tab)
  is_amber(
    tab.color_at(css("canvas"), x + 24.0, tab.bounding_box(css("canvas")).height / 2.0 + 78.0)
  )
}

test "by touch, both ends are brought into view with no blow, and the picture keeps its room" {
  set_time_limit(120s)
  tab = open_on_phone()
  expect tab.is_checked("Close-up")
  tab.tap("Job book")
  expect tab.bounding_boxes(css(".book .stars")).all(box => box.x + box.width < 380.0)
  tab.tap("Both ends")
  wait(1500ms)
  expect not is_label_at(tab, 163.0) and not is_label_at(tab, 227.0)
  expect tab.count(css(".map .marked")) == 2

  // The close-up stops at the edges of the shop, so these sets are a little off its middle.
  for (title, x) in [("the cartoon", 163.0), ("the cooking show", 227.0)] {
    tab.tap("Go to {title}")
    wait(2s)
    expect tab.has_text(css(".job"), "At {title}:") and is_label_at(tab, x)
    expect tab.name_of(css(".map .marked[aria-current=true]")) == "Go to {title}"
  }

  expect blows(tab) == "0 blows · par 16" and counts(tab)[0] == 5315
  expect tab.texts(css(".docket h2")) == ["Both ends"]
  picture = tab.bounding_box(css("canvas"))
  expect picture.height >= 520.0
  for box in tab.bounding_boxes(css(".docket h2, .docket p, .docket button, .map, .hint p")) {
    expect box.x >= 0.0 and box.x + box.width <= 390.0 and box.y + box.height <= 780.0
    expect not box.overlaps(picture)
  }
}

test "the map takes him to each set in the shop, and strikes none" {
  set_time_limit(120s)
  tab = open_on_phone()
  titles = listings.programs().map(program => program.title)
  for title in titles {
    tab.tap("Go to {title}")
    wait(500ms)
    expect tab.has_text(css(".job"), "At {title}:")
  }

  expect counts(tab) == [5315, 31_549, 0]
}

test "by touch, a tap is taken back, and the button leaves a job's picture its room" {
  set_time_limit(120s)
  tab = open_on_phone()
  tab.tap("Works alone")
  wait(1500ms)
  tab.tap(css("canvas"))
  wait(2s)
  expect tab.has_text(css(".job"), "At the news:") and counts(tab)[0] > 5315
  tab.tap("Take it back")
  wait(100ms)
  expect counts(tab)[0] == 5315

  tab.reload()
  tab.set_gpu_drawing(false)
  for target in ["Job book", "Both ends"] { tab.tap(target) }
  wait(200ms)
  (picture, button) = (tab.bounding_box(css("canvas")), tab.bounding_box("Take it back"))
  expect tab.texts(css(".docket h2")) == ["Both ends"] and picture.height >= 520.0
  expect tab.is_visible("Take it back") and not button.overlaps(picture)
  expect button.x + button.width <= 390.0 and button.y >= 0.0 and button.height >= 36.0
}

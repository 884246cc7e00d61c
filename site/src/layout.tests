// What's under the picture on an upright phone.
import test_tabs { BrowserTab, css, wait }
import ./visiting { open_on_phone }

with test_tabs

fn expect_whole_and_apart(tab: BrowserTab) {
  parts = css(".score > *, .sliders label, .switches label, .map, .hint p")
  (boxes, counter) = (tab.bounding_boxes(parts), tab.bounding_box(css(".counter")))
  expect boxes.size == 10 + Int(tab.is_checked("Close-up"))
  expect not tab.overflows_horizontally(parts)
  for k, box in boxes {
    expect box.x >= counter.x and box.x + box.width <= counter.x + counter.width
    expect box.y >= counter.y and box.y + box.height <= counter.y + counter.height
    expect not boxes[..k].any(other => other.overlaps(box))
  }
}

test "nothing under the picture overlaps or is cut, in the shop or a job, close up or not" {
  set_time_limit(240s)
  (width, height) = each((320, 640), (360, 740), (390, 780), (520, 900))
  tab = open_on_phone(width: width, height: height)
  for is_in_job in [false, true] {
    if is_in_job {
      for target in ["Job book", "Away match"] { tab.tap(target) }
      wait(200ms)
      expect tab.texts(css(".score > *"))
        == ["2 of 12 pictures whole", "29,134 home · 5,478 loose · 2,252 astray"]
    }

    for _ in 0..2 {
      expect_whole_and_apart(tab)
      tab.tap("Close-up")
    }
  }
}

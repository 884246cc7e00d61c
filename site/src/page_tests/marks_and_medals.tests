// What the picture shows of a job: the sets that it's waiting for, and the prizes once it's done.
import test_tabs { BrowserTab, css, wait }
import ../shop/shelves { resting_top }
import ../test_helpers/tabs {
  color, is_amber, look, news_job, open_job, open_shop, start_again, strike, ticket, verdict,
}
import ../test_helpers/places { middle_of_set }

with test_tabs

// The sets that have a yellow label on the shelf under them.
fn marked(tab: BrowserTab) -> List<Int> {
  look(tab)
  List.filled_by(12, set => set).filter(set => {
    x = middle_of_set(set).0 + 41
    is_amber(color(tab, x, resting_top(set / 4, F32(x)).to_int_clamped(0, 990) + 14))
  })
}

test "the picture marks the wanted sets until they're whole, and one that a thump has harmed" {
  set_time_limit(400s)
  tab = open_shop()
  expect marked(tab).is_empty()
  open_job(tab, "Both ends")
  expect marked(tab) == [4, 7]

  open_job(tab, "Mind next door")
  expect marked(tab) == [3]
  for key in ["up", "right", "right"] { tab.press(key) }
  strike(tab, "1", times: 12)
  expect verdict(tab) == ["★★★ Done in 12. A new best!", "Next job"] and marked(tab).is_empty()

  start_again(tab)
  for key in ["up", "right", "right"] { tab.press(key) }
  strike(tab, "2")
  strike(tab, "1", times: 12)
  expect ticket(tab) == "At the test card: whole." and verdict(tab).is_empty()
  expect marked(tab) == [2]
  tab.press("left")
  wait(200ms)
  expect ticket(tab) == "At the moon shot: 48 grains to go."
}

// Whether each of the three stars at his feet is gold, and then whether he has his medal on.
fn prizes(tab: BrowserTab) -> List<Bool> {
  look(tab)
  [(376, 546), (460, 532), (544, 546), (460, 402)].map(((x, y)) => is_amber(color(tab, x, y)))
}

test "a finished job shows its stars in the picture, and he wears a medal, for a while" {
  set_time_limit(240s)
  tab = open_shop()
  open_job(tab, news_job)
  strike(tab, "1", times: 11)
  expect prizes(tab) == [false, false, false, false]
  strike(tab, "1")
  expect prizes(tab) == [true, true, false, true]
  wait(8s)
  expect prizes(tab) == [false, false, false, false]
}

// The bests that the browser keeps.
import test_tabs { BrowserTab, css, role, wait }
import ../jobs/job { Job }
import ../test_helpers/tabs {
  bests, blows, counts, news_job, open_job, open_on_laptop, open_shop, reload, start_again, strike,
  ticket, verdict,
}

with test_tabs

fn thump_the_news_whole(tab: BrowserTab) {
  for to_go in ["1,760", "1,424", "810", "434", "89", "3"] {
    strike(tab, "2")
    expect ticket(tab) == "At the news: {to_go} grains to go."
    expect verdict(tab).is_empty()
  }

  strike(tab, "2")
  expect ticket(tab) == "At the news: whole." and blows(tab) == "7 blows · par 8"
}

test "a best outlasts a reload, and a worse or equal count, and each attempt plays alike" {
  set_time_limit(400s)
  tab = open_shop()
  open_job(tab, news_job)
  thump_the_news_whole(tab)
  expect verdict(tab) == ["★★★ Done in 7. A new best!", "Next job"]
  expect tab.is_visible(role(:img, "3 stars"))
  strike(tab, "2")
  expect blows(tab) == "7 blows · par 8"

  reload(tab)
  expect tab.count(css(".blows")) == 0 and counts(tab) == [5315, 31_549, 0]
  expect bests(tab) == ["7 ★★★"] + List<Text>.filled(5, "– ☆☆☆")

  open_job(tab, news_job)
  strike(tab, "1", times: 12)
  expect verdict(tab) == ["★★☆ Done in 12.", "Next job"] and bests(tab)[0] == "7 ★★★"
  start_again(tab)
  strike(tab, "3", times: 2)
  start_again(tab)
  expect blows(tab) == "0 blows · par 8" and counts(tab)[0] == 5315
  thump_the_news_whole(tab)
  expect verdict(tab) == ["★★★ Done in 7.", "Next job"]

  tab.click("Next job")
  wait(200ms)
  expect tab.texts(css(".docket h2")) == ["Both ends"] and verdict(tab).is_empty()
}

test "two tabs that finish in the same frame keep the better count" {
  set_time_limit(400s)
  (first, second) = (open_shop(), open_shop())
  (quick, slow) = if each(true, false) { (first, second) } else { (second, first) }
  for tab in [quick, slow] { open_job(tab, news_job) }

  // A tap on the far side of the wall adds to the count, and does nothing for the news.
  for key in ["up", "right", "right", "1", "left", "left", "down"] { slow.press(key) }
  wait(3s)
  while verdict(quick).is_empty() or verdict(slow).is_empty() {
    for tab in [first, second] { tab.press("2") }
    wait(3s)
  }

  expect blows(quick) == "7 blows · par 8" and blows(slow) == "8 blows · par 8"
  expect bests(quick)[0] == "7 ★★★" and bests(slow)[0] == "7 ★★★"
  quick.close()
  reload(slow)
  expect bests(slow)[0] == "7 ★★★"
}

test "a job still plays when bests can't be read or saved" {
  set_time_limit(240s)
  tab = open_shop()
  tab.store_file("bests/six_o_clock_news-5", "not JSON")
  tab.store_file("bests/six_o_clock_news-0", `{"job":"six_o_clock_news","blows":0}`)
  tab.store_file("bests/neighbors-31", `{"job":"neighbors","blows":31}`)
  reload(tab)
  tab.set_storage_full(true)
  expect bests(tab)[..3] == ["– ☆☆☆", "– ☆☆☆", "31 ★☆☆"]
  open_job(tab, news_job)
  thump_the_news_whole(tab)
  expect verdict(tab) == ["★★★ Done in 7. A new best!", "Next job"] and bests(tab)[0] == "7 ★★★"
  tab.click("Job book")
  expect tab.is_visible("This browser can't keep your bests for another visit.")
}

fn is_warned(tab: BrowserTab) -> Bool {
  tab.click("Job book")
  is_shown = tab.is_visible("This browser can't keep your bests for another visit.")
  tab.click("Close")
  is_shown
}

test "a best that couldn't be saved is saved by the next finish, though that's no better" {
  set_time_limit(400s)
  (key, count, stars) = each(("1", 12, "★★☆"), ("2", 7, "★★★"))
  tab = open_shop()
  tab.set_storage_full(true)
  open_job(tab, news_job)
  strike(tab, "2", times: 7)
  expect verdict(tab) == ["★★★ Done in 7. A new best!", "Next job"] and is_warned(tab)
  tab.set_storage_full(false)
  start_again(tab)
  strike(tab, key, times: count)
  expect verdict(tab) == ["{stars} Done in {count}.", "Next job"] and not is_warned(tab)
  reload(tab)
  expect bests(tab)[0] == "7 ★★★"
}

// Whether every best that the book shows is in the browser's storage.
fn are_bests_stored(tab: BrowserTab) -> Bool {
  shown = bests(tab)
  Job.all.all(job => {
    count = shown[Int(job)].cut(' ').0.to_int() else return true
    tab.stored_file("bests/{job.name}-{count}") is not none
  })
}

type Step = fill | make_room | do_the_news | mind_next_door | another_tab_does_better

test "the book warns just when it shows a best that isn't stored, and a finish stores them all" {
  set_time_limit(600s)
  steps: List<Step> = each(
    [:do_the_news, :fill, :do_the_news, :mind_next_door, :do_the_news, :make_room, :do_the_news],
    [:fill, :do_the_news, :mind_next_door, :make_room, :another_tab_does_better, :do_the_news],
    [:fill, :do_the_news, :make_room, :another_tab_does_better, :do_the_news],
  )
  tab = open_shop()
  var has_room = true
  for step in steps {
    match step {
      :fill | :make_room => {
        has_room = step == :make_room
        tab.set_storage_full(not has_room)
      }
      :do_the_news => {
        open_job(tab, news_job)
        strike(tab, "2", times: 7)
      }
      :mind_next_door => {
        open_job(tab, "Mind next door")
        for key in ["up", "right", "right"] { tab.press(key) }
        strike(tab, "1", times: 12)
      }
      :another_tab_does_better => {
        tab.store_file("bests/six_o_clock_news-6", `{"job":"six_o_clock_news","blows":6}`)
      }
    }

    if step is :do_the_news | :mind_next_door {
      expect not verdict(tab).is_empty() and is_warned(tab) != are_bests_stored(tab)
      expect are_bests_stored(tab) or not has_room
    }
  }

  shown = bests(tab)
  reload(tab)
  expect bests(tab) == shown
}

test "a job that's done stays done, with its best, when its last blow is taken back" {
  set_time_limit(240s)
  tab = open_on_laptop()
  done: List<Text> = ["★★★ Done in 7. A new best!", "Next job"]
  open_job(tab, news_job)
  strike(tab, "2", times: 7)
  strike(tab, "z")
  expect counts(tab)[0] == 7974 and ticket(tab) == "At the news: 3 grains to go."
  expect blows(tab) == "7 blows · par 8" and verdict(tab) == done
  strike(tab, "3")
  expect blows(tab) == "7 blows · par 8" and verdict(tab) == done
  reload(tab)
  expect bests(tab)[0] == "7 ★★★"
}

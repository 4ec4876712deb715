// Tests of what the page does with the jobs that a person orders.
import test_tabs { BrowserTab, css, wait }
import ./viewer { open_billet }

with test_tabs

fn gauges(tab: BrowserTab) -> List<Text> { tab.texts(css(".gauges dd")) }

test "ten jobs that are ordered in a hurry are all done" {
  set_time_limit(10m)
  tab = open_billet()
  for key in "rhrrhrrhrr".chars {
    tab.press("{key}")
    wait(500ms)
  }

  expect tab.count(css(".toast")) == 0
  wait(18s)
  expect gauges(tab) == ["268 mm", "1.5 mm", "0%"]
}

// Tests of how the page shows the jobs that wait, and any that are refused.
import test_tabs { BrowserTab, css, wait }
import ./viewer { gauges, notice, open_billet, waiting }

with test_tabs

// After five seconds, the first Roll and Heat are done, and the second Roll is under way.
test "ten jobs that are ordered in a hurry are shown while they wait, and are all done" {
  set_time_limit(10m)
  tab = open_billet()
  for key in "rhrrhrrhrr".chars {
    tab.press("{key}")
    wait(500ms)
  }

  expect tab.count(notice) == 0
  expect waiting(tab) == ["Roll", "Heat", "Roll", "Roll", "Heat", "Roll", "Roll"]
  wait(18s)
  expect gauges(tab) == ["268 mm", "56 mm", "1.5 mm", "0%"] and tab.count(css(".waiting")) == 0
}

fn refusals(tab: BrowserTab) -> List<Text> {
  tab.texts(notice).filter_map(text => text.cut_text(" was refused").1.map(_ => text.cut(' ').0))
}

test "a thirteenth job can't wait, and nor can any other until the rest are done" {
  set_time_limit(10m)
  tab = open_billet()
  for chore in ["Roll"] + List.filled(12, "Polish") + ["Heat"] {
    expect refusals(tab) == []
    tab.click(chore)
    wait(100ms)
  }

  expect refusals(tab) == ["Heat"] and waiting(tab) == List.filled(12, "Polish")
  wait(5s)
  tab.click("Roll")
  wait(100ms)
  expect refusals(tab).last() == "Roll"

  wait(22s)
  expect gauges(tab)[0] == "70 mm" and tab.is_visible("Hardening")
  tab.click("Roll")
  wait(3s)
  expect gauges(tab)[0] == "87 mm" and refusals(tab) == []
}

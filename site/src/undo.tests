// Tests of the Undo and Redo buttons, and of the question before a reload.
import test_tabs { wait }
import ./viewer { gauges, hold, open_billet, open_page, shavings }

with test_tabs

// A Grind that's left alone takes 329 cubic millimeters of silver.
test "Redo finishes a job that Undo took back halfway" {
  set_time_limit(10m)
  tab = open_billet()
  expect tab.is_disabled("Redo")
  tab.click("Grind")
  wait(1s)
  expect shavings(tab) != [0, 0, 0]
  tab.click("Undo")
  wait(2s)
  expect gauges(tab)[2] == "7.0 mm" and shavings(tab) == [0, 0, 0]
  tab.click("Redo")
  wait(1200ms)
  expect gauges(tab)[2] == "6.9 mm" and shavings(tab) == [0, 329, 0]
}

test "the browser asks before a reload throws away a person's work, but not the jeweler's" {
  set_time_limit(10m)
  tab = open_page()
  tab.click("Take over")
  wait(100ms)
  tab.reload()
  wait(200ms)
  expect tab.browser_messages() == []

  hold(tab, 0.0, 0.0, 200ms)
  tab.click("Watch the jeweler")
  wait(100ms)
  tab.reload()
  expect tab.browser_messages() == ["Leave site?"]
}

// Tests of the stop's slider, and of what the page shows of a Roll that's stopped.
import test_tabs { css, role, wait }
import ./viewer { gauges, hold, open_billet, open_undrawn_billet, waiting }

with test_tabs

test "Rolls keep the stop that they were ordered with, which Undo and a new stack leave alone" {
  set_time_limit(10m)
  tab = open_billet()
  expect tab.value("Stop at") == "1.4"
  tab.type("Stop at", "5")
  for key in "rhrr".chars { tab.press("{key}") }
  tab.type("Stop at", "1.4")
  wait(7s)
  expect gauges(tab) == ["78 mm", "56 mm", "5.0 mm", "0%"]
    and waiting(tab) == []
    and tab.is_enabled("Roll")

  tab.click("Undo")
  wait(100ms)
  expect gauges(tab) == ["56 mm", "56 mm", "7.0 mm", "0%"] and tab.value("Stop at") == "1.4"

  tab.type("Stop at", "6")
  tab.click("New stack")
  tab.click("Bond the stack")
  tab.click("Roll")
  wait(3s)
  expect gauges(tab) == ["65 mm", "56 mm", "6.0 mm", "0%"]
    and tab.texts(css(".stop b")) == ["6.0 mm"]
}

test "Roll is disabled at the stop, and says why, until the arrow keys lower it" {
  set_time_limit(10m)
  tab = open_billet()
  tab.type("Stop at", "5.7")
  tab.press("r")
  wait(3s)
  tab.hover("Roll")
  wait(500ms)
  expect tab.is_disabled("Roll")
  expect tab.has_text(role(:tooltip), "No part of the sheet stands over the stop, at 5.7 mm.")

  tab.press_in("Stop at", "left")
  wait(100ms)
  expect tab.is_enabled("Roll") and tab.texts(css(".stop b")) == ["5.6 mm"]
  tab.press("r")
  wait(3s)
  expect gauges(tab)[2] == "5.6 mm" and tab.is_disabled("Roll")
}

test "with the stop just under a bump's tip, a Roll leaves the sheet its size, and is then disabled" {
  set_time_limit(10m)
  tab = open_undrawn_billet(1100, 640)
  for key in "rhrh".chars { tab.press("{key}") }
  wait(9s)
  hold(tab, -12.0, 12.0, 1s)
  tab.click("Punch")
  hold(tab, 12.0, 12.0, 1s)
  tab.type("Stop at", "6")
  size = gauges(tab)
  tab.click("Roll")
  wait(3s)
  expect size[0] == "87 mm" and gauges(tab) == size and tab.is_disabled("Roll")

  // The bump is still there, since it stands over a stop that's far above the rest.
  tab.type("Stop at", "5.9")
  wait(200ms)
  expect tab.is_enabled("Roll")
}

// Follows the example in README.md.
import test_tabs { wait }
import ./viewer { bands, colors_down, gauges, hold, open_page, redraw, run, shavings, totals }

with test_tabs

test "a newcomer's first piece comes out as README.md says" {
  set_time_limit(10m)
  tab = open_page()
  for label in ["New stack", "Bond the stack"] { tab.click(label) }
  wait(2s)
  expect gauges(tab) == ["56 mm", "56 mm", "7.0 mm", "0%"]
  expect totals(tab) == ["Copper 7,317", "Silver 7,317", "Shakudō 7,317"]

  hold(tab, 0.0, 0.0, 1s)
  expect gauges(tab) == ["56 mm", "56 mm", "6.9 mm", "0%"] and shavings(tab).all(it => it > 0)

  run(tab, ["Roll", "Roll"])
  expect gauges(tab) == ["88 mm", "56 mm", "4.4 mm", "0%"]
  expect tab.is_visible("Heat it before rolling")

  run(tab, ["Heat"])
  expect tab.is_visible("Soft")
  run(tab, ["Roll", "Polish"])
  expect gauges(tab) == ["111 mm", "56 mm", "3.5 mm", "0%"]
  expect totals(tab) == ["Copper 7,317", "Silver 7,317", "Shakudō 7,317"]
  redraw(tab)
  expect bands(colors_down(tab, 0.0, -7.0, 1.0, 60)).count(look => look == :copper) >= 2
}

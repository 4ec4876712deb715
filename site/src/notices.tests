// Tests of where the notices lie.
import test_tabs { BrowserTab, css, wait }
import ./viewer { bench, open_undrawn_billet }

with test_tabs

const notice = css(".toast")

fn scroll_to_top(tab: BrowserTab) {
  tab.scroll_by(css("h1"), 0.0, -2000.0)
  expect tab.bounding_box(bench).y == 0.0
}

fn crack(tab: BrowserTab) {
  for _ in 0..3 { tab.press("r") }
  wait(5s)
  expect tab.has_text(notice, "It cracked!")
}

// A test scrolls to a button that it finds covered, so this checks that the page stays put.
test "on a phone, Heat and Undo can be tapped while the notice says to heat the sheet" {
  set_time_limit(10m)
  (width, height) = each((360, 640), (390, 844))
  tab = open_undrawn_billet(width, height, has_touch: true)
  scroll_to_top(tab)
  crack(tab)
  for label in ["Heat", "Roll"] { tab.tap(label) }
  if height == 844 {
    for label in ["Undo", "Redo"] {
      tab.tap(label)
      wait(100ms)
    }
  }

  expect tab.bounding_box(bench).y == 0.0 and tab.has_text(notice, "It cracked!")
  wait(7s)
  expect tab.texts(css(".gauges dd")) == ["137 mm", "56 mm", "2.8 mm", "8%"]
}

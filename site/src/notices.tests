// Tests of where the notices lie.
import test_tabs { BoundingBox, BrowserTab, css, wait }
import ./viewer { bench, gauges, notice, open_undrawn_billet, scroll_to_top }

with test_tabs

fn crack(tab: BrowserTab) {
  for _ in 0..3 { tab.press("r") }
  wait(5s)
  expect tab.has_text(notice, "It cracked!")
}

// A test scrolls to a button that it finds covered, so this checks that the page stays put.
test "on a phone, Heat and Undo can be tapped while the notice says to heat the sheet" {
  set_time_limit(10m)
  (width, height) = each((360, 640), (390, 844))
  tab = open_undrawn_billet(width, height, has_touch: true)
  scroll_to_top(tab)
  crack(tab)
  for label in ["Heat", "Roll"] { tab.tap(label) }
  if height == 844 {
    for label in ["Undo", "Redo"] {
      tab.tap(label)
      wait(100ms)
    }
  }

  expect tab.bounding_box(bench).y == 0.0 and tab.has_text(notice, "It cracked!")
  wait(7s)
  expect gauges(tab) == ["137 mm", "56 mm", "2.8 mm", "8%"]
}

fn overlaps(a: BoundingBox, b: BoundingBox) -> Bool {
  a.x < b.x + b.width and b.x < a.x + a.width and a.y < b.y + b.height and b.y < a.y + a.height
}

// The sizes are of common screens, and on both sides of each one at which the layout changes.
const widths = [320, 360, 390, 456, 457, 568, 667, 800, 801, 844, 1024, 1366, 2560]
const heights = [280, 320, 375, 480, 543, 544, 568, 640, 844, 1300]

// The windows in which a notice covers a button or a slider, or the newest isn't all on the screen.
fn spoiled_windows(tab: BrowserTab) -> List<(Int, Int)> {
  var spoiled = List<(Int, Int)>()
  for width in widths {
    for height in heights {
      tab.resize(width, height)
      expect tab.bounding_box(bench).y == 0.0
      notices = tab.bounding_boxes(notice)
      controls = tab.bounding_boxes(css("button:not(.toast *), input"))
      newest = notices[0]
      is_on_screen = 0.0 <= newest.x <= F64(width) - newest.width
        and 0.0 <= newest.y <= F64(height) - newest.height
      if not is_on_screen or notices.any(box => controls.any(control => overlaps(box, control))) {
        spoiled.push((width, height))
      }
    }
  }

  spoiled
}

test "in any window, the notices are on the screen and cover no button or slider" {
  set_time_limit(10m)
  tab = open_undrawn_billet(1100, 640)
  (cracks, refusals) = each((1, 0), (0, 1), (1, 3))
  if cracks > 0 { crack(tab) }
  while tab.count(notice) < cracks + refusals {
    tab.press("p")
    wait(100ms)
  }

  wait(500ms)
  expect tab.count(notice) == cracks + refusals and spoiled_windows(tab) == []
}

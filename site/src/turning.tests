// Tests of how the page shows a sheet that's turning, or has been turned.
import test_tabs { BrowserTab, css, wait }
import ./viewer {
  bands, bench, color_at, colors_down, draw_section, gauges, has_shavings, hold, ledger, look_at,
  look_of, move_away, open_billet, redraw, run, section_bands, sheet_box,
}

with test_tabs

fn has_rings_at(tab: BrowserTab, x: F64, y: F64) -> Bool {
  bands(colors_down(tab, x, y - 7.0, y - 2.0, 20)).starts_with([:silver, :dark, :copper, :silver])
}

fn is_chalk(tab: BrowserTab, x: F64, y: F64) -> Bool {
  color_at(tab, x, y).b > 240 and color_at(tab, x, y).r < 160
}

test "a hole and the section's line go round with the sheet, and stay on it through Undo" {
  set_time_limit(10m)
  tab = open_billet()
  hold(tab, -15.0, -15.0, 1s)
  draw_section(tab, (-25.0, -15.0), (25.0, -15.0))
  redraw(tab)
  (unturned, layers) = (ledger(tab), section_bands(tab, 0.22))
  expect layers.size < 9 and has_rings_at(tab, -15.0, -15.0)

  tab.click("Turn")
  wait(3s)
  redraw(tab)
  expect has_rings_at(tab, 15.0, -15.0) and look_at(tab, -15.0, -17.0) == :silver
  expect is_chalk(tab, 15.0, -25.0) and section_bands(tab, 0.22) == layers
  expect ledger(tab) == unturned
  expect bands(colors_down(tab, -10.0, 28.0, 31.0, 16)).count(look => look == :copper) >= 3

  tab.click("Undo")
  redraw(tab)
  expect is_chalk(tab, -25.0, -15.0) and section_bands(tab, 0.22) == layers
}

// Halfway round, a square has a corner at the front, and none at the front left.
test "a turn can be watched, undone and redone, and the gouge doesn't mark it" {
  set_time_limit(10m)
  tab = open_billet()
  run(tab, ["Roll"])
  tab.press("t")
  wait(700ms)
  redraw(tab)
  expect look_at(tab, -22.0, 22.0) == :mat and look_at(tab, 4.0, 29.0) == :silver

  tab.click("Undo")
  wait(2s)
  expect gauges(tab) == ["70 mm", "56 mm", "5.6 mm", "0%"]
  tab.click("Redo")
  wait(1s)
  expect gauges(tab) == ["56 mm", "70 mm", "5.6 mm", "0%"]
  expect tab.texts(css(".gauges dt")) == ["Length", "Width", "Thickness", "Cracked"]
  expect tab.is_visible("Heat it before rolling")

  tab.click("Gouge")
  tab.press("t")
  wait(200ms)
  hold(tab, 0.0, 0.0, 800ms)
  expect not has_shavings(tab)
  expect tab.is_visible("Hardening")
}

test "a long sheet that's turned is all in view, and is drilled just where it's pointed at" {
  set_time_limit(10m)
  tab = open_billet()
  tab.set_frame_rate(10)
  if each(false, true) { tab.resize(390, 760) }
  for _ in 0..4 { run(tab, ["Heat", "Roll"]) }
  run(tab, ["Polish", "Turn"])
  redraw(tab)
  expect gauges(tab) == ["56 mm", "137 mm", "2.8 mm", "0%"]

  // The caption takes the first 34 pixels. The front edge is 1.4 mm high.
  (left, top, right, bottom) = sheet_box(tab)
  scale = (bottom - top) / 138.4
  expect top > 34.0 and bottom < tab.bounding_box(bench).height - 30.0
  expect ((right - left) / scale - 55.5).abs() < 1.5

  (x, y) = ((left + right) / 2.0, top + (68.5 + 60.0) * scale)
  tab.point_at(bench, x, y)
  tab.pointer_down()
  wait(1s)
  tab.pointer_up()
  move_away(tab)
  wait(3s)
  redraw(tab)

  // The top layer is gone for 5.3 mm around the pointer.
  for (across, down) in [(1.0, 0.0), (-1.0, 0.0), (0.0, 1.0), (0.0, -1.0)] {
    looks = List.filled_by(28, k => {
      pixels = F64(k) / 4.0 * scale
      look_of(tab.color_at(bench, x + across * pixels, y + down * pixels))
    })

    rim = looks.find_last_where(look => look != :silver) else 0
    expect (F64(rim) / 4.0 - 5.3).abs() < 0.75
  }
}

test "the whole toolbar fits a small phone" {
  set_time_limit(10m)
  tab = open_billet()
  for width in [390, 360, 450, 480] {
    tab.resize(width, 760)
    wait(100ms)
    (stop, turn) = (tab.bounding_box("Stop at"), tab.bounding_box("Turn"))
    expect stop.x >= 0.0
      and turn.x + turn.width <= F64(width)
      and turn.y == tab.bounding_box("Roll").y
  }
}

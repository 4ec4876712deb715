// Tests of what the page draws, and of what its panel says.
import test_tabs { BrowserTab, TestColor, css, open_tab, wait }
import ./viewer {
  bands, bench, caption, color_at, colors_down, draw_section, gauges, hold, ledger, look_at,
  look_of, open_billet, open_page, point, redraw, section_bands, shavings,
}

with test_tabs

test "a billet lies on the mat, and a drill bares rings of its layers in order" {
  set_time_limit(10m)
  tab = open_billet()
  hold(tab, 12.0, -10.0, 1s)
  redraw(tab)
  expect look_at(tab, -26.0, -26.0) == :silver and look_at(tab, 26.0, 26.0) == :silver

  // A blend with the shakudō beneath would have silver's hue, but wouldn't be this bright.
  expect color_at(tab, -26.0, -26.0).g > 205
  expect look_at(tab, -30.0, 0.0) == :mat and look_at(tab, 0.0, -30.0) == :mat
  expect bands(colors_down(tab, 12.0, -17.0, -12.0, 20))[..4] == [:silver, :dark, :copper, :silver]
  expect look_at(tab, -12.0, -10.0) == :silver and look_at(tab, 12.0, 10.0) == :silver
}

test "the work is still there after the browser has taken the GPU away" {
  set_time_limit(10m)
  tab = open_billet()
  hold(tab, 0.0, 0.0, 1s)
  tab.lose_gpu(missing_for: 1s)
  wait(5s)
  redraw(tab)
  expect bands(colors_down(tab, 0.0, -7.0, -2.0, 20)).has(:copper)
}

test "a browser with no GPU is told what it lacks" {
  tab = open_tab("/")
  wait(100ms)
  expect tab.is_visible("This page needs WebGPU.")
}

test "rolling lengthens the sheet, heating makes it glow, and polishing brightens it again" {
  set_time_limit(10m)
  tab = open_billet()
  tab.click("Roll")
  wait(4s)
  redraw(tab)
  expect look_at(tab, -33.0, 0.0) == :silver and look_at(tab, -38.0, 0.0) == :mat

  tab.press("h")
  wait(1s)
  redraw(tab)
  hot = color_at(tab, -8.0, 0.0)
  expect hot.r > 210 and hot.b < 130 and look_at(tab, 30.0, 0.0) == :silver

  wait(4s)
  redraw(tab)
  expect look_at(tab, -8.0, 0.0) != :silver
  tab.click("Polish")
  wait(3s)
  redraw(tab)
  expect look_at(tab, -8.0, 0.0) == :silver
}

test "the front edge shows the stack, and the cross-section follows the line that's drawn" {
  set_time_limit(10m)
  tab = open_billet()
  hold(tab, 10.0, 15.0, 1s)
  draw_section(tab, (10.0, -25.0), (10.0, 25.0))
  redraw(tab)
  expect bands(colors_down(tab, -10.0, 28.0, 31.0, 16)).count(look => look == :copper) >= 3
  expect color_at(tab, 10.0, -25.0).b > 240 and color_at(tab, 10.0, -25.0).r < 160

  // The hole is four fifths of the way along the line. Its tip lands just on a seam, so this looks
  // a millimeter further on, where eight and a half of the fifteen layers are gone.
  expect section_bands(tab, 0.2).size == 15
    and section_bands(tab, 0.2)[..3] == [:silver, :dark, :copper]
  expect section_bands(tab, 0.82) == [:copper, :silver, :dark, :copper, :silver, :dark, :copper]
}

// A third of a 56 by 56 by 7 millimeter billet is 7,317 cubic millimeters. The belt takes 0.105 off
// the top, which is 329 of silver.
test "the panel gives the sheet's size, and says where each metal is" {
  set_time_limit(10m)
  tab = open_billet()
  expect gauges(tab) == ["56 mm", "56 mm", "7.0 mm", "0%"] and tab.is_visible("Soft")
  tab.click("Grind")
  tab.click("Roll")
  wait(5s)
  expect gauges(tab) == ["70 mm", "56 mm", "5.5 mm", "0%"] and tab.is_visible("Hardening")
  expect ledger(tab) == [
    "Copper", "7,317", "0", "7,317",
    "Silver", "6,988", "329", "7,317",
    "Shakudō", "7,317", "0", "7,317",
  ]

  tab.click("Undo")
  wait(100ms)
  expect gauges(tab) == ["56 mm", "56 mm", "7.0 mm", "0%"]
}

test "the tool is drawn in the hand, and the rollers and the flames cross the sheet" {
  set_time_limit(10m)
  tab = open_billet()
  tab.click("Gouge")
  point(tab, -20.0, 10.0)
  redraw(tab)
  expect look_at(tab, -5.0, -10.0) == :copper and look_at(tab, -5.0, 10.0) == :silver

  tab.click("Roll")
  wait(1s)
  redraw(tab)
  steel = color_at(tab, 0.0, 20.0)
  expect steel.b > steel.r + 15 and steel.r > 60 and look_at(tab, -15.0, 20.0) == :silver

  wait(2s)
  tab.click("Heat")
  wait(800ms)
  redraw(tab)
  expect colors_down(tab, 3.0, 0.0, 4.0, 10).any(flame => flame.b > 220 and flame.b > flame.r + 20)
}

test "shavings land on the mat" {
  set_time_limit(10m)
  tab = open_billet()
  redraw(tab)
  expect colors_down(tab, 40.0, -30.0, 30.0, 150).all(color => look_of(color) == :mat)
  for _ in 0..4 { tab.click("Grind") }
  wait(10s)
  redraw(tab)
  expect colors_down(tab, 40.0, -30.0, 30.0, 150).any(color => color.r > 120)
}

test "the page opens on a finished piece, and the jeweler goes on until a person takes over" {
  set_time_limit(10m)
  tab = open_page()
  redraw(tab)
  expect tab.has_text(caption, "Burl Finished.")
  grain = colors_down(tab, 0.0, -18.0, 18.0, 90)
  expect bands(grain).size > 8 and grain.any(gold => gold.g > 170 and gold.b < 130)

  wait(12s)
  expect tab.has_text(caption, "Eyes") and shavings(tab)[0] != 0
  tab.click("Take over")
  wait(100ms)
  taken_over = ledger(tab)
  wait(3s)
  expect ledger(tab) == taken_over and tab.has_text(caption, "Hold to drill")

  tab.click("Watch the jeweler")
  wait(200ms)
  expect tab.has_text(caption, "Ladder")
}

test "it fits a phone, where a tap drills a hole" {
  set_time_limit(10m)
  tab = open_billet()
  tab.resize(390, 760)
  wait(1s)
  expect not tab.overflows_horizontally(css("html"))
  toolbar = tab.bounding_box(css(".toolbar"))
  expect toolbar.y + toolbar.height <= 760.0

  tab.finger_down(bench, 195.0, 200.0)
  tab.finger_up()
  wait(1s)
  expect shavings(tab)[0] != 0
}

test "a second finger doesn't drag the gouge across the sheet" {
  set_time_limit(10m)
  tab = open_billet()
  tab.click("Gouge")
  tab.finger_down(bench, 50.0, 240.0)
  wait(100ms)
  tab.finger_down(bench, 700.0, 240.0, finger: 2)
  tab.finger_move(bench, 710.0, 240.0, finger: 2)
  wait(200ms)
  expect shavings(tab)[0] == 0
  tab.finger_move(bench, 500.0, 240.0)
  wait(200ms)
  expect shavings(tab)[0] != 0
}

test "a punched star stands out, grinds open, and darkens its shakudō when it's polished" {
  set_time_limit(10m)
  tab = open_billet()
  tab.click("Star")
  tab.type("Size", "12")
  hold(tab, 0.0, 0.0, 200ms)
  redraw(tab)
  relief = colors_down(tab, 2.0, -6.0, 8.0, 20).map(color => color.r)
  expect (relief.max() else 0) - (relief.min() else 0) > 50

  tab.click("Grind")
  wait(4s)
  redraw(tab)
  expect bands(colors_down(tab, 0.0, -13.0, -5.0, 25))[..4] == [:silver, :dark, :copper, :silver]
  expect look_at(tab, 0.0, 8.0) == :silver
  bare = darkest_in_star(tab)

  tab.click("Polish")
  wait(3s)
  redraw(tab)
  expect bare.r > bare.b and darkest_in_star(tab).b > darkest_in_star(tab).r
}

fn darkest_in_star(tab: BrowserTab) -> TestColor {
  colors_down(tab, 0.0, -12.0, -9.0, 10).min_by(color => color.r) else panic("there are ten")
}

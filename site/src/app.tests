import test_tabs { open_tab, wait }
import ./viewer { bands, color_at, colors_down, hold, look_at, open_page, redraw }

with test_tabs

test "a billet lies on the mat, and a drill bares rings of its layers in order" {
  set_time_limit(120s)
  tab = open_page()
  hold(tab, 12.0, -10.0, 1s)
  redraw(tab)
  expect look_at(tab, -26.0, -26.0) == :silver and look_at(tab, 26.0, 26.0) == :silver
  expect look_at(tab, -30.0, 0.0) == :mat and look_at(tab, 0.0, -30.0) == :mat
  expect bands(colors_down(tab, 12.0, -17.0, -12.0, 20))[..4] == [:silver, :dark, :copper, :silver]
  expect look_at(tab, -12.0, -10.0) == :silver and look_at(tab, 12.0, 10.0) == :silver
}

test "the work is still there after the browser has taken the GPU away" {
  set_time_limit(120s)
  tab = open_page()
  hold(tab, 0.0, 0.0, 1s)
  tab.lose_gpu(missing_for: 1s)
  wait(5s)
  redraw(tab)
  expect bands(colors_down(tab, 0.0, -7.0, -2.0, 20)).has(:copper)
}

test "a browser with no GPU is told what it lacks" {
  tab = open_tab("/")
  wait(100ms)
  expect tab.is_visible("This page needs WebGPU.")
}

test "rolling lengthens the sheet, heating makes it glow, and polishing brightens it again" {
  set_time_limit(120s)
  tab = open_page()
  tab.click("Roll")
  wait(4s)
  redraw(tab)
  expect look_at(tab, -33.0, 0.0) == :silver and look_at(tab, -38.0, 0.0) == :mat

  tab.press("h")
  wait(1s)
  redraw(tab)
  hot = color_at(tab, -8.0, 0.0)
  expect hot.r > 210 and hot.b < 130 and look_at(tab, 30.0, 0.0) == :silver

  wait(4s)
  redraw(tab)
  expect look_at(tab, -8.0, 0.0) != :silver
  tab.click("Polish")
  wait(3s)
  redraw(tab)
  expect look_at(tab, -8.0, 0.0) == :silver
}

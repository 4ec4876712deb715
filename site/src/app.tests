import test_tabs { open_tab, wait }
import ./viewer { bands, colors_down, hold, look_at, open_page, redraw }

with test_tabs

test "a billet lies on the mat, and a drill bares rings of its layers in order" {
  set_time_limit(120s)
  tab = open_page()
  hold(tab, 12.0, -10.0, 1s)
  redraw(tab)
  expect look_at(tab, -26.0, -26.0) == :silver and look_at(tab, 26.0, 26.0) == :silver
  expect look_at(tab, -30.0, 0.0) == :mat and look_at(tab, 0.0, -30.0) == :mat
  expect bands(colors_down(tab, 12.0, -17.0, -12.0, 20))[..4] == [:silver, :dark, :copper, :silver]
  expect look_at(tab, -12.0, -10.0) == :silver and look_at(tab, 12.0, 10.0) == :silver
}

test "the work is still there after the browser has taken the GPU away" {
  set_time_limit(120s)
  tab = open_page()
  hold(tab, 0.0, 0.0, 1s)
  tab.lose_gpu(missing_for: 1s)
  wait(5s)
  redraw(tab)
  expect bands(colors_down(tab, 0.0, -7.0, -2.0, 20)).has(:copper)
}

test "a browser with no GPU is told what it lacks" {
  tab = open_tab("/")
  wait(100ms)
  expect tab.is_visible("This page needs WebGPU.")
}

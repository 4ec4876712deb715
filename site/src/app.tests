import test_tabs { open_tab, wait }
import ./viewer {
  bands, color_at, colors_down, hold, look_at, open_page, point, redraw, section_bands,
}

with test_tabs

test "a billet lies on the mat, and a drill bares rings of its layers in order" {
  set_time_limit(120s)
  tab = open_page()
  hold(tab, 12.0, -10.0, 1s)
  redraw(tab)
  expect look_at(tab, -26.0, -26.0) == :silver and look_at(tab, 26.0, 26.0) == :silver
  expect look_at(tab, -30.0, 0.0) == :mat and look_at(tab, 0.0, -30.0) == :mat
  expect bands(colors_down(tab, 12.0, -17.0, -12.0, 20))[..4] == [:silver, :dark, :copper, :silver]
  expect look_at(tab, -12.0, -10.0) == :silver and look_at(tab, 12.0, 10.0) == :silver
}

test "the work is still there after the browser has taken the GPU away" {
  set_time_limit(120s)
  tab = open_page()
  hold(tab, 0.0, 0.0, 1s)
  tab.lose_gpu(missing_for: 1s)
  wait(5s)
  redraw(tab)
  expect bands(colors_down(tab, 0.0, -7.0, -2.0, 20)).has(:copper)
}

test "a browser with no GPU is told what it lacks" {
  tab = open_tab("/")
  wait(100ms)
  expect tab.is_visible("This page needs WebGPU.")
}

test "rolling lengthens the sheet, heating makes it glow, and polishing brightens it again" {
  set_time_limit(120s)
  tab = open_page()
  tab.click("Roll")
  wait(4s)
  redraw(tab)
  expect look_at(tab, -33.0, 0.0) == :silver and look_at(tab, -38.0, 0.0) == :mat

  tab.press("h")
  wait(1s)
  redraw(tab)
  hot = color_at(tab, -8.0, 0.0)
  expect hot.r > 210 and hot.b < 130 and look_at(tab, 30.0, 0.0) == :silver

  wait(4s)
  redraw(tab)
  expect look_at(tab, -8.0, 0.0) != :silver
  tab.click("Polish")
  wait(3s)
  redraw(tab)
  expect look_at(tab, -8.0, 0.0) == :silver
}

test "the front edge shows the stack, and the cross-section follows the line that's drawn" {
  set_time_limit(120s)
  tab = open_page()
  hold(tab, 10.0, 15.0, 1s)
  tab.click("Section")
  point(tab, 10.0, -25.0)
  tab.pointer_down()
  point(tab, 10.0, 25.0)
  wait(200ms)
  redraw(tab)
  expect bands(colors_down(tab, -10.0, 28.0, 31.0, 16)).count(look => look == :copper) >= 3
  expect color_at(tab, 10.0, -25.0).b > 240 and color_at(tab, 10.0, -25.0).r < 160

  // The hole is four fifths of the way along the line, and has lost nine of the fifteen layers.
  expect section_bands(tab, 0.2).size == 15
    and section_bands(tab, 0.2)[..3] == [:silver, :dark, :copper]
  expect section_bands(tab, 0.8).size == 6
}

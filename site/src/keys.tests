// Tests of working the bench by the keyboard, and that a held key acts once.
import test_tabs { BrowserTab, css, wait }
import ./page/toolbar { face_of_chore }
import ./shop/jobs { Chore }
import ./viewer {
  Look, bands, bench, colors_down, draw_section, gauges, hold, ledger, look_at, open_billet, redraw,
  run, section_bands, shavings, waiting,
}

with test_tabs

test "the keys pick each tool, run each job and undo it" {
  set_time_limit(10m)
  tab = open_billet()
  for k, tool in ["Drill", "Gouge", "Punch", "Star", "Wheel", "Torch", "Section"] {
    tab.press("{k + 1}")
    wait(100ms)
    expect tab.texts(css(".caption strong")) == [tool]
  }

  tab.press("m")
  wait(2s)
  expect tab.is_visible("Hardening") and gauges(tab) == ["56 mm", "56 mm", "7.0 mm", "0%"]

  // Polishing leaves the metal as hard as it was.
  tab.press("p")
  wait(2500ms)
  expect tab.is_visible("Hardening") and shavings(tab)[1] == 0
  for _ in 0..2 { tab.press("control+z") }
  wait(100ms)
  expect tab.is_visible("Soft")

  tab.press("g")
  tab.press("r")
  wait(5s)
  expect gauges(tab) == ["70 mm", "56 mm", "5.5 mm", "0%"]
}

fn tab_to_bench(tab: BrowserTab) {
  for _ in 0..20 {
    if not tab.is_focused(bench) { tab.press("tab") }
  }

  expect tab.is_focused(bench)
}

// The tool starts in the middle of the picture, and each press of an arrow moves it 1.2 mm.
test "someone with only a keyboard can drill a hole where they choose" {
  set_time_limit(10m)
  tab = open_billet()
  tab_to_bench(tab)
  for key in ["right", "up"] {
    for _ in 0..10 { tab.press(key) }
  }

  tab.key_down("space")
  wait(1s)
  tab.key_up("space")
  tab.press("tab")
  wait(2s)
  redraw(tab)
  expect bands(colors_down(tab, 12.0, -17.5, -12.5, 20))[..4] == [:silver, :dark, :copper, :silver]
  expect look_at(tab, 0.0, 0.0) == :silver
}

// All that the panel says, and the layers at one place in the cross-section.
fn outcome(tab: BrowserTab) -> (List<Text>, Text?, List<Look>) {
  wait(1s)
  redraw(tab)
  (ledger(tab), tab.attribute(css(".hardness"), "data-temper"), section_bands(tab, 0.5))
}

// The billet has a hole in its middle, for the section to move away from. The torch comes after
// the star, so that it has something to soften, and the punch then raises the star's notches.
test "every hand tool can be dragged by the keyboard, and is lifted when the focus leaves" {
  set_time_limit(10m)
  tab = open_billet()
  hold(tab, 0.0, 0.0, 1s)
  var before = outcome(tab)
  for key in ["4", "6", "3", "1", "2", "5", "7"] {
    tab.press(key)
    tab.focus(bench)
    for _ in 0..if key == "7" { 12 } else { 1 } { tab.press("down") }
    tab.key_down("space")
    wait(500ms)
    for _ in 0..3 { tab.press("left") }
    tab.focus("New stack")
    after = outcome(tab)
    expect after != before
    wait(300ms)
    expect ledger(tab) == after.0
    tab.focus(bench)
    tab.key_up("space")
    tab.focus("New stack")
    before = after
  }
}

// A keyboard repeats a key for as long as it's down.
fn hold_key(tab: BrowserTab, key: Str, time: Duration) {
  tab.key_down(key)
  for _ in 0..time.ms() / 100 {
    wait(100ms)
    tab.key_repeat(key)
  }

  tab.key_up(key)
}

test "a held R makes one pass" {
  set_time_limit(10m)
  tab = open_billet()
  hold_key(tab, "r", 2s)
  wait(5s)
  expect gauges(tab) == ["70 mm", "56 mm", "5.6 mm", "0%"]
}

test "a held Ctrl+Z takes back one step, which can be redone until there's a new one" {
  set_time_limit(10m)
  tab = open_billet()
  run(tab, ["Roll", "Heat", "Roll"])
  expect gauges(tab)[0] == "87 mm"
  tab.key_down("control")
  hold_key(tab, "z", 2s)
  tab.key_up("control")
  wait(100ms)
  expect gauges(tab)[0] == "70 mm" and tab.is_visible("Soft")

  draw_section(tab, (-10.0, -20.0), (10.0, 20.0))
  tab.click("Drill")
  hold(tab, 55.0, 0.0, 100ms)
  tab.click("Redo")
  wait(100ms)
  expect gauges(tab)[0] == "87 mm" and tab.is_visible("Hardening") and tab.is_disabled("Redo")

  tab.press("control+z")
  wait(100ms)
  expect tab.is_enabled("Redo")
  hold(tab, 0.0, 0.0, 100ms)
  expect tab.is_disabled("Redo")
}

test "a held Ctrl+Shift+Z brings back one step" {
  set_time_limit(10m)
  tab = open_billet()
  run(tab, ["Roll", "Roll"])
  for _ in 0..2 { tab.click("Undo") }
  for key in ["control", "shift"] { tab.key_down(key) }
  hold_key(tab, "z", 500ms)
  expect gauges(tab)[0] == "70 mm" and tab.is_enabled("Redo")
}

test "however long its key or its button is held, each job is ordered once" {
  set_time_limit(10m)
  tab = open_billet()
  is_by_button = each(false, true)
  faces = Chore.all.map(face_of_chore)
  tab.press("r")
  for k, face in faces {
    if is_by_button { tab.focus(face.label) }
    hold_key(tab, if is_by_button { "enter" } else { face.keys }, 300ms)
    expect waiting(tab) == faces[..k + 1].map(it => it.label)
  }

  tab.focus("Undo")
  hold_key(tab, "enter", 300ms)
  expect gauges(tab)[0] == "56 mm" and waiting(tab) == []
}

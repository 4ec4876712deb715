// Tests of what the page does with the jobs that a person orders.
import test_tabs { BrowserTab, css, role, wait }
import ./page/toolbar { face_of_chore }
import ./shop/jobs { Chore }
import ./viewer {
  draw_section, gauges, hold, notice, open_billet, open_undrawn_billet, run, shavings, waiting,
}

with test_tabs

// After five seconds, the first Roll and Heat are done, and the second Roll is under way.
test "ten jobs that are ordered in a hurry are shown while they wait, and are all done" {
  set_time_limit(10m)
  tab = open_billet()
  for key in "rhrrhrrhrr".chars {
    tab.press("{key}")
    wait(500ms)
  }

  expect tab.count(notice) == 0
  expect waiting(tab) == ["Roll", "Heat", "Roll", "Roll", "Heat", "Roll", "Roll"]
  wait(18s)
  expect gauges(tab) == ["268 mm", "56 mm", "1.5 mm", "0%"] and tab.count(css(".waiting")) == 0
}

fn refusals(tab: BrowserTab) -> List<Text> {
  tab.texts(notice).filter_map(text => text.cut_text(" was refused").1.map(_ => text.cut(' ').0))
}

test "a thirteenth job can't wait, and nor can any other until the rest are done" {
  set_time_limit(10m)
  tab = open_billet()
  for chore in ["Roll"] + List.filled(12, "Polish") + ["Heat"] {
    expect refusals(tab) == []
    tab.click(chore)
    wait(100ms)
  }

  expect refusals(tab) == ["Heat"] and waiting(tab) == List.filled(12, "Polish")
  wait(5s)
  tab.click("Roll")
  wait(100ms)
  expect refusals(tab).last() == "Roll"

  wait(22s)
  expect gauges(tab)[0] == "70 mm" and tab.is_visible("Hardening")
  tab.click("Roll")
  wait(3s)
  expect gauges(tab)[0] == "87 mm" and refusals(tab) == []
}

// A keyboard repeats a key for as long as it's down.
fn hold_key(tab: BrowserTab, key: Str, time: Duration) {
  tab.key_down(key)
  for _ in 0..time.ms() / 100 {
    wait(100ms)
    tab.key_repeat(key)
  }

  tab.key_up(key)
}

test "a held R makes one pass" {
  set_time_limit(10m)
  tab = open_billet()
  hold_key(tab, "r", 2s)
  wait(5s)
  expect gauges(tab) == ["70 mm", "56 mm", "5.6 mm", "0%"]
}

test "a held Ctrl+Z takes back one step, which can be redone until there's a new one" {
  set_time_limit(10m)
  tab = open_billet()
  run(tab, ["Roll", "Heat", "Roll"])
  expect gauges(tab)[0] == "87 mm"
  tab.key_down("control")
  hold_key(tab, "z", 2s)
  tab.key_up("control")
  wait(100ms)
  expect gauges(tab)[0] == "70 mm" and tab.is_visible("Soft")

  draw_section(tab, (-10.0, -20.0), (10.0, 20.0))
  tab.click("Drill")
  hold(tab, 55.0, 0.0, 100ms)
  tab.click("Redo")
  wait(100ms)
  expect gauges(tab)[0] == "87 mm" and tab.is_visible("Hardening") and tab.is_disabled("Redo")

  tab.press("control+z")
  wait(100ms)
  expect tab.is_enabled("Redo")
  hold(tab, 0.0, 0.0, 100ms)
  expect tab.is_disabled("Redo")
}

test "a held Ctrl+Shift+Z brings back one step" {
  set_time_limit(10m)
  tab = open_billet()
  run(tab, ["Roll", "Roll"])
  for _ in 0..2 { tab.click("Undo") }
  for key in ["control", "shift"] { tab.key_down(key) }
  hold_key(tab, "z", 500ms)
  expect gauges(tab)[0] == "70 mm" and tab.is_enabled("Redo")
}

// A Grind that's left alone takes 329 cubic millimeters of silver.
test "Redo finishes a job that Undo took back halfway" {
  set_time_limit(10m)
  tab = open_billet()
  expect tab.is_disabled("Redo")
  tab.click("Grind")
  wait(1s)
  expect shavings(tab) != [0, 0, 0]
  tab.click("Undo")
  wait(2s)
  expect gauges(tab)[2] == "7.0 mm" and shavings(tab) == [0, 0, 0]
  tab.click("Redo")
  wait(1200ms)
  expect gauges(tab)[2] == "6.9 mm" and shavings(tab) == [0, 329, 0]
}

test "however long its key or its button is held, each job is ordered once" {
  set_time_limit(10m)
  tab = open_billet()
  is_by_button = each(false, true)
  faces = Chore.all.map(face_of_chore)
  tab.press("r")
  for k, face in faces {
    if is_by_button { tab.focus(face.label) }
    hold_key(tab, if is_by_button { "enter" } else { face.keys }, 300ms)
    expect waiting(tab) == faces[..k + 1].map(it => it.label)
  }

  tab.focus("Undo")
  hold_key(tab, "enter", 300ms)
  expect gauges(tab)[0] == "56 mm" and waiting(tab) == []
}

test "Rolls keep the stop that they were ordered with, which Undo and a new stack leave alone" {
  set_time_limit(10m)
  tab = open_billet()
  expect tab.value("Stop at") == "1.4"
  tab.type("Stop at", "5")
  for key in "rhrr".chars { tab.press("{key}") }
  tab.type("Stop at", "1.4")
  wait(7s)
  expect gauges(tab) == ["78 mm", "56 mm", "5.0 mm", "0%"]
    and waiting(tab) == []
    and tab.is_enabled("Roll")

  tab.click("Undo")
  wait(100ms)
  expect gauges(tab) == ["56 mm", "56 mm", "7.0 mm", "0%"] and tab.value("Stop at") == "1.4"

  tab.type("Stop at", "6")
  tab.click("New stack")
  tab.click("Bond the stack")
  tab.click("Roll")
  wait(3s)
  expect gauges(tab) == ["65 mm", "56 mm", "6.0 mm", "0%"]
    and tab.texts(css(".stop b")) == ["6.0 mm"]
}

test "Roll is disabled at the stop, and says why, until the arrow keys lower it" {
  set_time_limit(10m)
  tab = open_billet()
  tab.type("Stop at", "5.7")
  tab.press("r")
  wait(3s)
  tab.hover("Roll")
  wait(500ms)
  expect tab.is_disabled("Roll")
  expect tab.has_text(role(:tooltip), "No part of the sheet stands over the stop, at 5.7 mm.")

  tab.press_in("Stop at", "left")
  wait(100ms)
  expect tab.is_enabled("Roll") and tab.texts(css(".stop b")) == ["5.6 mm"]
  tab.press("r")
  wait(3s)
  expect gauges(tab)[2] == "5.6 mm" and tab.is_disabled("Roll")
}

test "with the stop just under a bump's tip, a Roll leaves the sheet its size, and is then disabled" {
  set_time_limit(10m)
  tab = open_undrawn_billet(1100, 640)
  for key in "rhrh".chars { tab.press("{key}") }
  wait(9s)
  hold(tab, -12.0, 12.0, 1s)
  tab.click("Punch")
  hold(tab, 12.0, 12.0, 1s)
  tab.type("Stop at", "6")
  size = gauges(tab)
  tab.click("Roll")
  wait(3s)
  expect size[0] == "87 mm" and gauges(tab) == size and tab.is_disabled("Roll")

  // The bump is still there, since it stands over a stop that's far above the rest.
  tab.type("Stop at", "5.9")
  wait(200ms)
  expect tab.is_enabled("Roll")
}

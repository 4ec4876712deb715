// Tests that every press makes its whole mark, even if presses come faster than the frames do. A
// test's page gets frames after each of its steps, so only double clicks can outrun them.
import test_tabs { BrowserTab, wait }
import ./viewer { bench, gauges, open_undrawn_billet, point, shavings }

with test_tabs

// Each frame's cut is rounded down by a hair, which can tip a figure in the ledger.
fn is_within_one(a: [Int], b: [Int]) -> Bool {
  a.size == b.size and List.filled_by(a.size, k => a[k] - b[k]).all(gap => gap.abs() <= 1)
}

// Taps a place twice. With no pause, the second tap comes before any frame has seen the first.
fn tap_twice(tab: BrowserTab, x: F64, y: F64, pause: Duration) {
  point(tab, x, y)
  if pause == 0s { return tab.double_click(bench) }
  for _ in 0..2 {
    tab.pointer_down()
    tab.pointer_up()
    wait(pause)
  }
}

// The places are too far apart for one mark to reach another, and clear of the words about WebGPU.
fn tap_ten(tab: BrowserTab, pause: Duration) {
  for k in 0..10 {
    tap_twice(tab, F64(k % 4) * 13.0 - 19.5, [-20.0, 8.0, 21.0][k / 4], pause)
  }
}

fn bond_again(tab: BrowserTab) {
  for label in ["New stack", "Bond the stack"] { tab.click(label) }
  wait(2s)
}

// A bump only shows in the ledger once it's ground off.
fn ground_off(tab: BrowserTab) -> List<Int> {
  tab.press("g")
  wait(2500ms)
  shavings(tab)
}

test "ten quick punches make ten bumps of their size, whatever is picked straight after them" {
  set_time_limit(10m)
  tab = open_undrawn_billet(1100, 640)
  tab.press("3")
  tap_ten(tab, 0s)
  if each(false, true) { tab.type("Size", "12") } else { tab.press("1") }
  wait(2s)
  expect shavings(tab) == [0, 0, 0]
  hurried = ground_off(tab)

  bond_again(tab)
  tab.press("3")
  tab.type("Size", "6")
  tap_ten(tab, 300ms)
  wait(1s)
  expect hurried == ground_off(tab) and hurried[0] > 0
}

test "Undo takes back ten quick holes, and Redo gives each as deep as slow taps make it" {
  set_time_limit(10m)
  tab = open_undrawn_billet(1100, 640)
  tap_ten(tab, 0s)
  tab.press("control+z")
  wait(2s)
  expect shavings(tab) == [0, 0, 0] and tab.is_enabled("Redo")
  tab.click("Redo")
  wait(1s)
  hurried = shavings(tab)

  bond_again(tab)
  tap_ten(tab, 500ms)
  wait(1s)
  expect is_within_one(hurried, shavings(tab)) and hurried[0] > 0
}

type Next = pick | resize | roll | turn | undo_and_redo | watch_and_undo | bond_and_undo | keep

fn ask_for(tab: BrowserTab, next: Next) {
  match next {
    :pick => tab.press("5")
    :resize => tab.type("Size", "2")
    :roll => tab.press("r")
    :turn => tab.press("t")
    :undo_and_redo => tab.press("control+z")
    :watch_and_undo => tab.click("Watch the jeweler")
    :bond_and_undo => for label in ["New stack", "Bond the stack"] { tab.click(label) }
    :keep => for label in ["New stack", "Keep my pattern"] { tab.click(label) }
  }
}

// The gauges and the shavings once a tap has been followed by something, and any bump has been
// ground off. The tap is on the left, where the rollers come first.
fn outcome(tab: BrowserTab, key: Str, pause: Duration, next: Next) -> (List<Text>, List<Int>) {
  bond_again(tab)
  tab.press(key)
  tab.type("Size", "6")
  tap_twice(tab, -24.0, 10.0, pause)
  ask_for(tab, next)
  wait(if next is :roll | :turn { 2500ms } else { 500ms })
  if next is :undo_and_redo { tab.press("control+shift+z") }
  if next is :watch_and_undo | :bond_and_undo { tab.press("control+z") }
  wait(500ms)
  (gauges(tab), if key == "3" { ground_off(tab) } else { shavings(tab) })
}

test "whatever is asked for straight after a tap, it comes out as if there had been a pause" {
  set_time_limit(10m)
  tab = open_undrawn_billet(1100, 640)
  key = each("1", "3")
  differs = Next.all.filter(next => {
    (hurried, paused) = (outcome(tab, key, 0s, next), outcome(tab, key, 500ms, next))
    hurried.0 != paused.0 or not is_within_one(hurried.1, paused.1)
  })

  expect differs == []
}

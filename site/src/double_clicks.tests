// Tests of double clicks, whose first click can take away what it hit.
import test_tabs { BrowserTab, css, wait }
import ./viewer {
  bench, dialog, has_shavings, is_choosing, ledger, notice, open_undrawn_billet, scroll_to_top,
}

with test_tabs

fn click_again(tab: BrowserTab) {
  tab.pointer_down()
  wait(100ms)
  tab.pointer_up()
}

test "a double click in the dialog drills nothing, and a press a second later does" {
  set_time_limit(10m)
  (width, height) = each((1920, 1200), (2560, 1300))
  tab = open_undrawn_billet(width, height)
  in_classic = ledger(tab)
  for label in ["Cancel", "Keep my pattern", "Bond the stack"] {
    for opener in ["New stack", "Midnight"] { tab.click(opener) }
    tab.double_click(label)
    wait(1s)
    expect not has_shavings(tab) and not is_choosing(tab)
    expect (ledger(tab) == in_classic) == (label == "Cancel")

    click_again(tab)
    wait(1s)
    expect has_shavings(tab)
    for _ in 0..if label == "Cancel" { 1 } else { 2 } { tab.press("control+z") }
    wait(200ms)
    expect ledger(tab) == in_classic
  }
}

// Clicks or taps a place in the window, whatever is there.
fn press_at(tab: BrowserTab, x: F64, y: F64, is_finger: Bool) {
  target = if is_choosing(tab) { dialog } else { css("html") }
  box = tab.bounding_box(target)
  if is_finger {
    tab.finger_down(target, x - box.x, y - box.y)
    tab.finger_up()
  } else {
    tab.point_at(target, x - box.x, y - box.y)
    click_again(tab)
  }
}

fn state(tab: BrowserTab) -> (Text, Text, Text, Bool) {
  wait(2500ms)
  (tab.screen(), tab.value("Size"), tab.value("Stop at"), tab.is_focused("New stack"))
}

// What the page shows after some quick clicks on a target, and then after an Undo. It starts from a
// rolled sheet, and the hand slips a little between the clicks.
fn outcome(
  tab: BrowserTab,
  target: Str,
  clicks: Int,
  is_finger: Bool,
) -> List<(Text, Text, Text, Bool)> {
  for label in ["New stack", "Classic", "Bond the stack"] { tab.click(label) }
  tab.press("r")
  wait(2500ms)
  for label in ["New stack", "Midnight"] { tab.click(label) }
  tab.hover(target)
  box = tab.bounding_box(target)
  for k in 0..clicks {
    slip = F64(k) * if is_finger { 12.0 } else { 3.0 }
    press_at(tab, box.x + box.width / 2.0 + slip, box.y + box.height / 2.0, is_finger)
    wait(400ms)
  }

  after = state(tab)
  tab.press("control+z")
  [after, state(tab)]
}

// Behind the dialog's buttons in these windows are jobs, a tool, the stop's slider and the sheet.
test "whatever is behind the dialog, a double click or tap does just what one does" {
  set_time_limit(10m)
  (width, height, is_finger) =
    each((844, 390, false), (801, 600, true), (1100, 640, false), (1920, 1200, true))
  tab = open_undrawn_billet(width, height, has_touch: is_finger)
  for target in ["Cancel", "Keep my pattern", "Bond the stack"] {
    expect outcome(tab, target, 2, is_finger) == outcome(tab, target, 1, is_finger)
  }
}

test "a double click outside the dialog only closes it" {
  set_time_limit(10m)
  tab = open_undrawn_billet(1920, 1200)
  tab.point_at(bench, 600.0, 500.0)
  tab.press_in("New stack", "enter")
  for _ in 0..2 { click_again(tab) }
  wait(1s)
  expect not is_choosing(tab) and not has_shavings(tab)
  click_again(tab)
  wait(1s)
  expect has_shavings(tab)
}

// Sideways on a phone, the notice's button lies over the end of a long sheet.
test "a double click that dismisses a notice drills nothing" {
  set_time_limit(10m)
  tab = open_undrawn_billet(568, 320)
  tab.type("Size", "12")
  scroll_to_top(tab)
  for _ in 0..8 { tab.press("r") }
  wait(5s)
  tab.hover("Dismiss")
  wait(15s)
  tab.double_click("Dismiss")
  wait(1s)
  expect tab.count(notice) == 0 and not has_shavings(tab)
  click_again(tab)
  wait(1s)
  expect has_shavings(tab)
}

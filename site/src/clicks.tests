// Tests of double clicks, whose first click can take away what it hit.
import test_tabs { BrowserTab, css, wait }
import ./viewer { open_undrawn_billet }

with test_tabs

fn ledger(tab: BrowserTab) -> List<Text> { tab.texts(css(".ledger td")) }

fn has_shavings(tab: BrowserTab) -> Bool { ledger(tab).chunks(4).any(row => row[2] != "0") }

fn click_again(tab: BrowserTab) {
  tab.pointer_down()
  wait(100ms)
  tab.pointer_up()
}

test "a double click in the dialog drills nothing, and a press a second later does" {
  set_time_limit(10m)
  (width, height) = each((1920, 1200), (2560, 1300))
  tab = open_undrawn_billet(width, height)
  in_classic = ledger(tab)
  for label in ["Cancel", "Keep my pattern", "Bond the stack"] {
    for opener in ["New stack", "Midnight"] { tab.click(opener) }
    tab.double_click(label)
    wait(1s)
    expect not has_shavings(tab) and tab.count(css("dialog")) == 0
    expect (ledger(tab) == in_classic) == (label == "Cancel")

    click_again(tab)
    wait(1s)
    expect has_shavings(tab)
    for _ in 0..if label == "Cancel" { 1 } else { 2 } { tab.press("control+z") }
    wait(200ms)
    expect ledger(tab) == in_classic
  }
}

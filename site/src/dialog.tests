// Tests of choosing a stack in the dialog, and of what goes on behind it.
import test_tabs { BrowserTab, css, wait }
import ./viewer {
  caption, dialog, gauges, is_choosing, ledger, look_at, open_billet, open_page,
  open_undrawn_billet, redraw, totals,
}

with test_tabs

test "a person can make up a stack of their own" {
  set_time_limit(10m)
  tab = open_billet()
  tab.click("New stack")
  for metal in ["Silver", "Shakudō", "Copper"] { tab.click("Remove {metal}") }
  expect tab.is_disabled("Bond the stack")
  for metal in ["Copper", "Gold"] { tab.click("Add {metal}") }
  tab.type("Layers", "3")
  tab.click("Bond the stack")
  wait(100ms)
  redraw(tab)
  expect look_at(tab, 0.0, 0.0) == :copper
  expect ledger(tab) == ["Copper", "14,634", "0", "14,634", "Gold", "7,317", "0", "7,317"]
}

fn can_add(tab: BrowserTab) -> List<Bool> {
  ["Copper", "Silver", "Gold", "Brass", "Shakudō", "Shibuichi"].map(
    it => tab.is_enabled("Add {it}")
  )
}

test "eight metals can be listed, and the dialog opens again as it was left" {
  set_time_limit(10m)
  tab = open_undrawn_billet(1100, 640)
  tab.click("New stack")
  for metal in ["Gold", "Brass", "Shibuichi", "Gold", "Gold"] { tab.click("Add {metal}") }
  expect can_add(tab) == List.filled(6, false)
  tab.type("Layers", "32")
  tab.click("Bond the stack")
  wait(1s)
  expect totals(tab) == [
    "Copper 2,743", "Silver 2,743", "Gold 8,231", "Brass 2,743", "Shakudō 2,743", "Shibuichi 2,743",
  ]

  tab.click("New stack")
  expect tab.texts(css("dialog .metal"))
    == ["Silver", "Shakudō", "Copper", "Gold", "Brass", "Shibuichi", "Gold", "Gold"]
  expect tab.value("Layers") == "32" and can_add(tab) == List.filled(6, false)
  tab.click("Remove Brass")
  expect can_add(tab) == List.filled(6, true)
}

test "Keep my pattern is disabled with no metals, and Cancel leaves the piece as it was" {
  set_time_limit(10m)
  tab = open_billet()
  before = ledger(tab)
  tab.click("New stack")
  for metal in ["Silver", "Shakudō", "Copper"] { tab.click("Remove {metal}") }
  expect tab.is_disabled("Keep my pattern")
  tab.click("Cancel")
  for label in ["New stack", "Add Gold", "Cancel"] { tab.click(label) }
  wait(100ms)
  expect ledger(tab) == before
}

// A finished piece stays on the bench for eight seconds.
fn choose_slowly(tab: BrowserTab) {
  tab.set_frame_rate(10)
  for label in ["New stack", "Classic"] { tab.click(label) }
  wait(30s)
  expect tab.has_text(dialog, "Your piece has 32 layers.")
}

test "the burl is still there to keep, however long its metals take to choose" {
  set_time_limit(10m)
  tab = open_page()
  (size, in_cedar) = (gauges(tab), ledger(tab))
  choose_slowly(tab)
  tab.click("Keep my pattern")
  wait(200ms)
  expect gauges(tab) == size and totals(tab) == ["Copper 6,859", "Silver 7,545", "Shakudō 7,545"]
  tab.click("Undo")
  wait(200ms)
  expect gauges(tab) == size and ledger(tab) == in_cedar
}

test "the jeweler carries on once the dialog is canceled" {
  set_time_limit(10m)
  tab = open_page()
  choose_slowly(tab)
  if each(false, true) { tab.press("escape") } else { tab.click("Cancel") }
  wait(1s)
  expect tab.has_text(caption, "Burl Finished.")
  wait(8s)
  expect tab.has_text(caption, "Eyes")
}

test "a person's own jobs go on behind the dialog" {
  set_time_limit(10m)
  tab = open_billet()
  for label in ["Roll", "Roll", "New stack"] { tab.click(label) }
  wait(5s)
  expect gauges(tab)[0] == "87 mm" and is_choosing(tab)
}

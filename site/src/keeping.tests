// Tests of Keep my pattern, as the page shows it.
import test_tabs { BrowserTab, TestColor, wait }
import ./viewer {
  bands, colors_down, dialog, gauges, hold, is_choosing, ledger, look_of, open_billet, open_page,
  redraw, section_column, section_width, sheet_box, totals, waiting,
}

with test_tabs

fn keep_in(tab: BrowserTab, preset: Str) {
  for label in ["New stack", preset, "Keep my pattern"] { tab.click(label) }
  wait(100ms)
}

// These two hold whether it's bare or polished.
fn is_copper(color: TestColor) -> Bool {
  color.r > 80 and 7 * color.g < 5 * color.r and 5 * color.g > 6 * color.b
}

fn is_gold(color: TestColor) -> Bool {
  color.r > 80 and 7 * color.g > 5 * color.r and 3 * color.g > 4 * color.b
}

// The rings, the front edge, the section, and a curl on the mat that starts out copper.
fn picture(tab: BrowserTab) -> List<List<TestColor>> {
  redraw(tab)
  [
    colors_down(tab, 0.0, -7.0, -2.0, 30),
    colors_down(tab, -10.0, 28.0, 31.0, 16),
    section_column(tab, section_width(tab) * 0.2),
    colors_down(tab, 43.3, 1.0, 4.0, 16),
  ]
}

// Where each part of a picture is copper, and where it's gold.
fn copper_and_gold(parts: [List<TestColor>]) -> List<(Bool, Bool)> {
  parts.map(colors => (colors.any(is_copper), colors.any(is_gold)))
}

test "copper turns to gold wherever it shows, and Undo and Redo go between the two" {
  set_time_limit(10m)
  tab = open_billet()
  hold(tab, 0.0, 0.0, 1s)
  tab.click("Polish")
  wait(3s)
  (before, size, in_copper) = (picture(tab), gauges(tab), ledger(tab))
  expect copper_and_gold(before) == List.filled(4, (true, false))

  for label in ["New stack", "Remove Copper", "Add Gold", "Keep my pattern"] { tab.click(label) }
  after = picture(tab)
  expect not is_choosing(tab) and gauges(tab) == size
  expect copper_and_gold(after) == List.filled(4, (false, true))
  expect ledger(tab) == in_copper[4..8] + ["Gold"] + in_copper[1..4] + in_copper[8..]

  // Shakudō is only bluer than it's red while it's polished.
  expect after[0].any(color => color.r < 70 and color.b > color.r)

  tab.click("Undo")
  expect copper_and_gold(picture(tab)) == copper_and_gold(before) and ledger(tab) == in_copper
  tab.click("Redo")
  expect copper_and_gold(picture(tab)) == copper_and_gold(after)
  for label in ["New stack", "Keep my pattern", "Undo"] { tab.click(label) }
  wait(100ms)
  expect ledger(tab) == in_copper
}

test "the Layers slider is ignored, and the dialog says how many the piece has" {
  set_time_limit(10m)
  tab = open_billet()
  for label in ["New stack", "Midnight"] { tab.click(label) }
  expect tab.value("Layers") == "26" and tab.has_text(dialog, "Your piece has 15 layers.")
  tab.click("Keep my pattern")
  redraw(tab)
  expect ledger(tab) == ["Gold", "10,244", "0", "10,244", "Shakudō", "11,707", "0", "11,707"]

  var bands = List<Text>()
  for color in section_column(tab, section_width(tab) * 0.5) {
    band = if is_gold(color) { "gold" } else if look_of(color) == :dark { "dark" } else { continue }
    if bands.last() != band { bands.push(band) }
  }

  expect bands == List<Text>.filled_by(15, k => if k % 2 == 0 { "dark" } else { "gold" })
}

test "a turned sheet lies as it did, and still needs heating" {
  set_time_limit(10m)
  tab = open_billet()
  for label in ["Roll", "Turn"] { tab.click(label) }
  wait(5s)
  keep_in(tab, "Midnight")
  expect gauges(tab) == ["56 mm", "70 mm", "5.6 mm", "0%"] and ledger(tab)[0] == "Gold"
  expect tab.is_visible("Heat it before rolling")
}

test "jobs that are under way or waiting go on" {
  set_time_limit(10m)
  tab = open_billet()
  for label in ["Roll", "Turn", "Heat", "Roll"] { tab.click(label) }
  wait(500ms)
  keep_in(tab, "Midnight")
  expect waiting(tab) == ["Turn", "Heat", "Roll"]
  wait(8s)
  expect gauges(tab) == ["70 mm", "70 mm", "4.5 mm", "0%"]
  expect ledger(tab).chunks(4).map(row => row[0]) == ["Gold", "Shakudō"]
}

test "it takes over the jeweler's burl, which keeps its outline" {
  set_time_limit(10m)
  tab = open_page()
  redraw(tab)
  (size, outline) = (gauges(tab), sheet_box(tab))
  for label in ["New stack", "Classic"] { tab.click(label) }
  expect tab.has_text(dialog, "Your piece has 32 layers.")
  tab.click("Keep my pattern")
  wait(10s)
  redraw(tab)
  expect tab.is_visible("Watch the jeweler") and gauges(tab) == size

  // A pixel on the rim is a blend, which may pass for the mat in one metal and not in another.
  now = sheet_box(tab)
  expect [now.0 - outline.0, now.1 - outline.1, now.2 - outline.2, now.3 - outline.3].all(
    pixels => pixels.abs() <= 1.0
  )
  expect totals(tab) == ["Copper 6,859", "Silver 7,545", "Shakudō 7,545"]
}

test "on a phone it's beside Bond the stack, and the keyboard reaches it" {
  set_time_limit(10m)
  tab = open_billet()
  tab.resize(each(320, 390), 760)
  for label in ["New stack", "Midnight"] { tab.click(label) }
  for _ in 0..30 {
    if not tab.is_focused("Keep my pattern") { tab.press("tab") }
  }

  (keep, bond) = (tab.bounding_box("Keep my pattern"), tab.bounding_box("Bond the stack"))
  expect keep.y == bond.y and keep.y + keep.height <= 760.0
  expect not tab.overflows_horizontally(dialog)
  tab.press("enter")
  wait(100ms)
  expect ledger(tab)[0] == "Gold" and tab.is_focused("New stack")
}

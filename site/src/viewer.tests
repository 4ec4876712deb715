// Helpers for tests that use the page and look at it. Places are in millimeters from the middle of
// a new billet's surface, and are worked out here without the page's own camera.
import test_tabs { BrowserTab, TestColor, css, open_blank_tab, wait }

pub const bench = css(".bench canvas")
pub const section = css(".section canvas")
pub const caption = css(".caption")
pub const notice = css(".toast")
pub const dialog = css("dialog")

// ## Opening it

// The GPU is drawn in software, so it only draws when a test is about to look.
pub fn open_page() -> BrowserTab {
  tab = open_blank_tab()
  tab.add_gpu()
  tab.resize(1100, 640)
  tab.set_frame_rate(20)
  tab.set_gpu_drawing(false)
  tab.visit("/")
  wait(200ms)
  tab
}

// The billet has fifteen layers, which from the top are silver, shakudō and copper in turn.
pub fn open_billet() -> BrowserTab { with_billet(open_page()) }

// With no GPU the bench still works, and a test that only reads the panel is much quicker.
pub fn open_undrawn_billet(width: Int, height: Int, has_touch: Bool = false) -> BrowserTab {
  tab = open_blank_tab()
  if has_touch { tab.add_touch_screen() }
  tab.resize(width, height)
  tab.set_frame_rate(10)
  tab.visit("/")
  wait(200ms)
  with_billet(tab)
}

fn with_billet(tab: BrowserTab) -> BrowserTab {
  tab.click("New stack")
  tab.type("Layers", "15")
  tab.click("Bond the stack")
  move_away(tab)
  wait(2s)
  tab
}

// ## Working it

// Each job is done before the next is ordered.
pub fn run(tab: BrowserTab, chores: [Str]) {
  for chore in chores {
    tab.click(chore)
    wait(2500ms)
  }
}

// This takes the tool out of the picture.
pub fn move_away(tab: BrowserTab) { tab.hover(css("h1")) }

pub fn scroll_to_top(tab: BrowserTab) {
  tab.scroll_by(css("h1"), 0.0, -2000.0)
  expect tab.bounding_box(bench).y == 0.0
}

fn pixel_of(tab: BrowserTab, x: F64, y: F64) -> (F64, F64) {
  box = tab.bounding_box(bench)
  scale = min(box.width / 66.5, box.height / 76.0)
  (box.width / 2.0 + x * scale, box.height / 2.0 + (y - 1.5) * scale)
}

pub fn point(tab: BrowserTab, x: F64, y: F64) {
  (left, top) = pixel_of(tab, x, y)
  tab.point_at(bench, left, top)
}

pub fn hold(tab: BrowserTab, x: F64, y: F64, time: Duration) {
  point(tab, x, y)
  tab.pointer_down()
  wait(time)
  tab.pointer_up()
  move_away(tab)
  wait(2s)
}

pub fn draw_section(tab: BrowserTab, from: (F64, F64), to: (F64, F64)) {
  tab.click("Section")
  point(tab, from.0, from.1)
  tab.pointer_down()
  point(tab, to.0, to.1)
  wait(200ms)
  tab.pointer_up()
  move_away(tab)
  wait(1s)
}

// ## Reading it

// Length, Width, Thickness and Cracked.
pub fn gauges(tab: BrowserTab) -> List<Text> { tab.texts(css(".gauges dd")) }

pub fn cracked(tab: BrowserTab) -> Text { gauges(tab)[3] }

pub fn waiting(tab: BrowserTab) -> List<Text> { tab.texts(css(".waiting li")) }

pub fn is_choosing(tab: BrowserTab) -> Bool { tab.count(dialog) > 0 }

// Each metal has four cells: its name, and how much is in the sheet, in the shavings and in all.
pub fn ledger(tab: BrowserTab) -> List<Text> { tab.texts(css(".ledger td")) }

pub fn totals(tab: BrowserTab) -> List<Text> {
  ledger(tab).chunks(4).map(row => "{row[0]} {row[3]}")
}

pub fn shavings(tab: BrowserTab) -> List<Int> {
  ledger(tab).chunks(4).map(row => row[2].replace(",", "").to_int() else panic("it's a figure"))
}

pub fn has_shavings(tab: BrowserTab) -> Bool { shavings(tab).any(volume => volume != 0) }

// ## Looking at it

pub fn redraw(tab: BrowserTab) {
  tab.set_gpu_drawing(true)
  wait(100ms)
  tab.set_gpu_drawing(false)
}

pub fn color_at(tab: BrowserTab, x: F64, y: F64) -> TestColor {
  (left, top) = pixel_of(tab, x, y)
  tab.color_at(bench, left, top)
}

// The box that the sheet fills, in the bench's pixels, as (left, top, right, bottom). It's found by
// looking, since the view draws back from a wide sheet.
pub fn sheet_box(tab: BrowserTab) -> (F64, F64, F64, F64) {
  box = tab.bounding_box(bench)
  (x, y) = (box.width / 2.0, box.height / 2.0)
  (
    x - reach(tab, x, y + 20.0, -1.0, 0.0),
    y - reach(tab, x + 12.0, y, 0.0, -1.0),
    x + reach(tab, x, y + 20.0, 1.0, 0.0),
    y + reach(tab, x + 12.0, y, 0.0, 1.0),
  )
}

// How many pixels of metal there are from one on it to the mat, which has to be in view.
fn reach(tab: BrowserTab, x: F64, y: F64, right: F64, down: F64) -> F64 {
  var pixels = 0.0
  loop {
    color = tab.color_at(bench, x + right * pixels, y + down * pixels)
    if look_of(color) == :mat or max(color.r, color.g) < 16 { return pixels }
    pixels += 1.0
  }
}

pub type Look = mat | silver | copper | dark | crack | other

// This goes mostly by hue, since the wall of a hole is in shade.
pub fn look_of(color: TestColor) -> Look {
  TestColor { r, g, b, .. } = color
  if r < 60 and g > r + 3 and b > r + 3 { return :mat }
  if r > 170 and r > 2 * g and b > g + 20 { return :crack }
  if min(r, min(g, b)) > 95 and (r - b).abs() < 20 { return :silver }
  if r > 80 and 5 * r > 7 * g and 5 * g > 6 * b and 4 * b > r { return :copper }
  if max(r, max(g, b)) < 110 and r >= g and b >= g { return :dark }
  :other
}

pub fn look_at(tab: BrowserTab, x: F64, y: F64) -> Look { look_of(color_at(tab, x, y)) }

// The bands of color that a line of points crosses, leaving out the blends between them.
pub fn bands(colors: [TestColor]) -> List<Look> {
  var found = List<Look>()
  for look in colors.map(look_of) {
    if look != :other and look != found.last() { found.push(look) }
  }

  found
}

// The colors from one place down the screen to another.
pub fn colors_down(tab: BrowserTab, x: F64, from: F64, to: F64, count: Int) -> List<TestColor> {
  List.filled_by(count, k => color_at(tab, x, from + (to - from) * F64(k) / F64(count - 1)))
}

pub fn section_width(tab: BrowserTab) -> F64 { tab.bounding_box(section).width }

// One column of the cross-section's pixels, from top to bottom.
pub fn section_column(tab: BrowserTab, x: F64) -> List<TestColor> {
  rows = tab.bounding_box(section).height.to_int_clamped(0, 200)
  List.filled_by(rows, row => tab.color_at(section, x, F64(row)))
}

// The bands that the cross-section has from top to bottom, at a share of its width.
pub fn section_bands(tab: BrowserTab, across: F64) -> List<Look> {
  bands(section_column(tab, section_width(tab) * across)).filter(look => look != :mat)
}

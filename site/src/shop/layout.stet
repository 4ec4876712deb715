// Where each cell lies on the bench. Places are in millimeters from the middle of the sheet, with x
// along its length and y down the screen. Rows stay straight, but each one stretches in its own
// way, so a column wanders.
import shading { Vec2, floor, mix, vec2 }
import ../rules/cell { first_width }
import ../rules/sheet { Index, Sheet, cell_count, column_count, index_of, row_count }

pub const row_spacing: F32 = millimeters(first_width)
pub const half_width: F32 = row_y(row_count - 1)

pub fn millimeters(microns: Int) -> F32 { F32(microns) / 1000 }

pub fn row_y(row: Int) -> F32 { (F32(row) - F32(row_count - 1) / 2) * row_spacing }

// `xs` has the middle of each cell, and `left` and `right` are the least and the greatest of them.
pub type Layout { pub readonly xs: List<F32>, pub readonly left: F32, pub readonly right: F32 }

// Each row is centered on its cells' mean place, which keeps neighboring rows closest to in step.
pub fn Layout.of(sheet: Sheet) -> Layout {
  var xs = List<F32>.filled(cell_count, 0), ends = List.filled(row_count, 0)
  var sums = List.filled(row_count, 0)
  for at, cell in sheet.cells {
    row = at % row_count
    middle = ends[row] + cell.length / 2
    xs[at] = millimeters(middle)
    sums[row] += middle
    ends[row] += cell.length
  }

  means = sums.map(sum => millimeters(sum / column_count))
  for at in 0..cell_count { xs[at] -= means[at % row_count] }
  Layout {
    left: xs[..row_count].min() else 0,
    right: xs[cell_count - row_count..].max() else 0,
    xs,
  }
}

pub fn Layout.place_of(self, at: Index) -> Vec2 { vec2(@xs[at], row_y(at % row_count)) }

// A relative place runs from (-1, -1) to (1, 1) over the sheet, however long that has grown.
pub fn Layout.relative(self, place: Vec2) -> Vec2 { (place - @middle()) / @half_size() }

pub fn Layout.absolute(self, relative: Vec2) -> Vec2 { @middle() + relative * @half_size() }

fn Layout.middle(self) -> Vec2 { vec2((@left + @right) / 2, 0) }

fn Layout.half_size(self) -> Vec2 { vec2((@right - @left) / 2, half_width) }

// Roughly where a column is. It may have a fraction, or be past either end of the sheet.
pub fn Layout.x_of_column(self, column: F32) -> F32 {
  before = floor(column).to_int_clamped(0, column_count - 2)
  mix(@mean_x(before), @mean_x(before + 1), column - F32(before))
}

fn Layout.mean_x(self, column: Int) -> F32 {
  @xs[column * row_count..(column + 1) * row_count].sum() / F32(row_count)
}

// The cells in a square around a place.
pub fn Layout.cells_near(self, center: Vec2, reach: F32) -> List<Index> {
  @cells_in(center - reach, center + reach)
}

// The cells in a band across the sheet.
pub fn Layout.cells_between(self, left: F32, right: F32) -> List<Index> {
  @cells_in(vec2(left, -half_width), vec2(right, half_width))
}

fn Layout.cells_in(self, least: Vec2, most: Vec2) -> List<Index> {
  var found = List<Index>()
  for row in 0..row_count {
    if not (least.y <= row_y(row) <= most.y) { continue }
    for column in @columns_before(row, least.x)..@columns_before(row, most.x) {
      found.push(index_of(column, row))
    }
  }

  found
}

// The column and row at a place, with fractions, or none if it's off the sheet.
pub fn Layout.locate(self, place: Vec2) -> Vec2? {
  if place.y.abs() > half_width { return none }
  row = (place.y + half_width) / row_spacing
  above = floor(row).to_int_clamped(0, row_count - 2)
  column = mix(try @column_at(above, place.x), try @column_at(above + 1, place.x), row - F32(above))
  vec2(column, row)
}

fn Layout.column_at(self, row: Int, x: F32) -> F32? {
  next = @columns_before(row, x)
  if next == 0 or next == column_count { return none }
  (from, to) = (@xs[index_of(next - 1, row)], @xs[index_of(next, row)])
  F32(next - 1) + (x - from) / (to - from)
}

// How many of a row's cells are to the left of x.
fn Layout.columns_before(self, row: Int, x: F32) -> Int {
  var low = 0, high = column_count
  while low < high {
    middle = (low + high) / 2
    if @xs[index_of(middle, row)] < x { low = middle + 1 } else { high = middle }
  }

  low
}

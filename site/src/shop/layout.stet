// Where each cell lies on the bench. Places are in millimeters from the middle of the sheet, with x
// to the right and y down the screen.
//
// They're kept as the sheet's own places, which are where they'd be if it had never been turned, so
// that a turn moves nothing. There, x is along the rows and y is along the columns.
import shading { Vec2, floor, mix, vec2 }
import ../rules/lie { Lie, turned }
import ../rules/sheet { Index, Sheet, cell_count, column_count, index_of, row_count }
import ./spread { Spread }

pub fn millimeters(microns: Int) -> F32 { F32(microns) / 1000 }

// Where the sheet's rows point. Rotating by one of these is exact.
pub table heading_of(lie: Lie) -> Vec2 {
  :unturned       => vec2(1, 0)
  :quarter        => vec2(0, 1)
  :half           => vec2(-1, 0)
  :three_quarters => vec2(0, -1)
}

// `xs` and `ys` have the own place of each cell's middle.
pub type Layout { pub readonly lie: Lie, xs: Spread, ys: Spread }

// This is for a new billet. After that, each layout follows from an earlier one.
pub fn Layout.of(sheet: Sheet) -> Layout {
  Layout { lie: sheet.lie, xs: Spread.of(sheet, :rows), ys: Spread.of(sheet, :columns) }
}

// Catches up with the rollers, which move no cell toward the back or the front.
pub fn Layout.draw_out(edit self, sheet: Sheet) {
  match @lie.axis {
    :rows => @xs.draw_out(sheet, @ys)
    :columns => @ys.draw_out(sheet, @xs)
  }
}

pub spec fn Layout.is_turned_from(self, before: Layout) -> Bool {
  identical(self, Layout { ..before, lie: turned(before.lie) })
}

pub fn Layout.turn(edit self) {
  claim @is_turned_from(old self)

  @lie = turned(@lie)
}

pub fn Layout.own_place_of(self, at: Index) -> Vec2 { vec2(@xs.places[at], @ys.places[at]) }

pub fn Layout.place_of(self, at: Index) -> Vec2 { @on_bench(@own_place_of(at)) }

fn Layout.on_bench(self, own: Vec2) -> Vec2 { own.rotate(heading_of(@lie)) }

fn Layout.own(self, place: Vec2) -> Vec2 { place.rotate(heading_of(@lie) * vec2(1, -1)) }

fn Layout.least(self) -> Vec2 { vec2(@xs.least, @ys.least) }

fn Layout.most(self) -> Vec2 { vec2(@xs.most, @ys.most) }

// How far each cell is from a place, in one direction.
pub fn Layout.distances(self, from: Vec2, toward: Vec2) -> List<F32> {
  (start, way) = (@own(from), @own(toward))
  List.filled_by(
    cell_count,
    at => (@xs.places[at] - start.x) * way.x + (@ys.places[at] - start.y) * way.y,
  )
}

// How far the middles of the cells reach on the bench.
pub data Bounds { left: F32, right: F32, back: F32, front: F32 }

pub fn Layout.bounds(self) -> Bounds {
  (a, b) = (@on_bench(@least()), @on_bench(@most()))
  Bounds { left: min(a.x, b.x), right: max(a.x, b.x), back: min(a.y, b.y), front: max(a.y, b.y) }
}

// From left to right, and from back to front. The bounds leave out one cell each way, and a column
// has half as many as a row, so this makes up the difference. Then a square sheet measures square.
pub fn Layout.size(self) -> Vec2 {
  own = @most() - @least()
  @on_bench(vec2(own.x, own.y + own.y / F32(row_count - 1) / 2)).abs()
}

// A relative place runs from (-1, -1) to (1, 1) over the sheet, however that has grown, and turns
// with it.
pub fn Layout.relative(self, place: Vec2) -> Vec2 { (@own(place) - @middle()) / @half_size() }

pub fn Layout.absolute(self, relative: Vec2) -> Vec2 {
  @on_bench(@middle() + relative * @half_size())
}

fn Layout.middle(self) -> Vec2 { (@least() + @most()) / 2 }

fn Layout.half_size(self) -> Vec2 { (@most() - @least()) / 2 }

// Roughly where a rank is. It may have a fraction, or be past either end of the sheet.
pub fn Layout.x_of_rank(self, rank: F32) -> F32 {
  before = floor(rank).to_int_clamped(0, @lie.rank_count() - 2)
  mix(@mean_x(before), @mean_x(before + 1), rank - F32(before))
}

fn Layout.mean_x(self, rank: Int) -> F32 {
  xs = List.filled_by(@lie.lane_count(), lane => @place_of(@lie.cell_at(rank, lane)).x)
  xs.sum() / F32(xs.size)
}

// The cells in a square around a place.
pub fn Layout.cells_near(self, center: Vec2, reach: F32) -> List<Index> {
  @cells_in(center - reach, center + reach)
}

// The cells in a band across the sheet.
pub fn Layout.cells_between(self, left: F32, right: F32) -> List<Index> {
  Bounds { back, front, .. } = @bounds()
  @cells_in(vec2(left, back - 1), vec2(right, front + 1))
}

fn Layout.cells_in(self, back_left: Vec2, front_right: Vec2) -> List<Index> {
  (a, b) = (@own(back_left), @own(front_right))
  (least, most) = (a.min(b), a.max(b))
  var found = List<Index>()
  for row in 0..row_count {
    for column in @columns_before(row, least.x)..@columns_before(row, most.x) {
      at = index_of(column, row)
      if least.y <= @ys.places[at] <= most.y { found.push(at) }
    }
  }

  found
}

// The column and row at a place, with fractions, or none if it's off the sheet.
pub fn Layout.locate(self, place: Vec2) -> Vec2? {
  Vec2 { x, y } = @own(place)

  // Rows never cross, so they can be searched by where each one passes x.
  var above = 0, below = row_count - 1
  while below - above > 1 {
    row = (above + below) / 2
    if @y_of_row(row, x) <= y { above = row } else { below = row }
  }

  (from, to) = (@y_of_row(above, x), @y_of_row(below, x))
  if not (from <= y <= to and from < to) { return none }
  down = (y - from) / (to - from)
  vec2(mix(try @column_at(above, x), try @column_at(below, x), down), F32(above) + down)
}

// Past its ends, a row is taken to run straight on.
fn Layout.y_of_row(self, row: Int, x: F32) -> F32 {
  column = @column_at(row, x) else if x > @xs.places[row] { F32(column_count - 1) } else { 0 }
  before = floor(column).to_int_clamped(0, column_count - 2)
  (from, to) = (@ys.places[index_of(before, row)], @ys.places[index_of(before + 1, row)])
  from + (to - from) * (column - F32(before))
}

fn Layout.column_at(self, row: Int, x: F32) -> F32? {
  next = @columns_before(row, x)
  if next == 0 or next == column_count { return none }
  (from, to) = (@xs.places[index_of(next - 1, row)], @xs.places[index_of(next, row)])
  F32(next - 1) + (x - from) / (to - from)
}

// How many of a row's cells come before an own x.
fn Layout.columns_before(self, row: Int, x: F32) -> Int {
  var low = 0, high = column_count
  while low < high {
    middle = (low + high) / 2
    if @xs.places[index_of(middle, row)] < x { low = middle + 1 } else { high = middle }
  }

  low
}

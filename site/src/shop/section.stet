// What the sheet would look like if it were sawn through.
import shading { Vec2, floor, mix, vec2 }
import ../rules/lie { Lie }
import ../rules/sheet { Index, cell_count, column_count, index_of, row_count }
import ./layout { millimeters }
import ./piece { Piece }

const sample_count = 400

// This many millimeters keep a line from slipping between cells.
const slack: F32 = 0.001

// The way to each of a cell's neighbors, going round it.
const ring = [(1, 0), (1, 1), (0, 1), (-1, 1), (-1, 0), (-1, -1), (0, -1), (1, -1)]

// Its ends are relative to the sheet, as `Layout.relative` gives them, so it stretches and turns
// as that does.
pub data Line { from: Vec2, to: Vec2 }

// The line from the left of the sheet to its right, through a relative place.
pub fn Line.lengthwise(through: Vec2, lie: Lie = :unturned) -> Line {
  (x, y, end) = (through.x, through.y, F32(1.04))
  match lie {
    :unturned => Line { from: vec2(-end, y), to: vec2(end, y) }
    :quarter => Line { from: vec2(x, end), to: vec2(x, -end) }
    :half => Line { from: vec2(end, y), to: vec2(-end, y) }
    :three_quarters => Line { from: vec2(x, -end), to: vec2(x, end) }
  }
}

// Each sample has `stride` of the `heights`, which are its underside and then the top of each of
// the stack's layers, in millimeters. A layer that's gone is 0.0 thick, and so is all that's off
// the sheet. `cracks[k]` is the depth of the deepest crack between sample k and the next.
pub type Section {
  pub readonly heights: List<F32>,
  pub readonly stride: Int,
  pub readonly cracks: List<F32>,
}

fn Section.blank(piece: Piece, count: Int) -> Section {
  stride = piece.sheet.stack.size + 1
  Section { heights: List.filled(count * stride, 0), stride, cracks: List.filled(count - 1, 0) }
}

pub fn Section.along(piece: Piece, line: Line) -> Section {
  var section = Section.blank(piece, sample_count)
  for sample in 0..sample_count {
    place = piece.layout.absolute(line.from.mix(line.to, F32(sample) / F32(sample_count - 1)))
    cell = piece.layout.locate(place) else continue
    column = floor(cell.x).to_int_clamped(0, column_count - 2)
    row = floor(cell.y).to_int_clamped(0, row_count - 2)
    (right, down) = (cell.x - F32(column), cell.y - F32(row))
    section.add(sample, piece, index_of(column, row), (1 - right) * (1 - down))
    section.add(sample, piece, index_of(column + 1, row), right * (1 - down))
    section.add(sample, piece, index_of(column, row + 1), (1 - right) * down)
    section.add(sample, piece, index_of(column + 1, row + 1), right * down)
  }

  section.add_cracks(piece, piece.layout.absolute(line.from), piece.layout.absolute(line.to))
  section
}

// The edge that's at the front when the sheet lies this way. It has a sample for each rank, and no
// cracks, since those show on the surface just above it.
pub fn Section.of_front_edge(piece: Piece, lie: Lie) -> Section {
  var section = Section.blank(piece, lie.rank_count())
  for rank in 0..lie.rank_count() {
    section.add(rank, piece, lie.cell_at(rank, lie.lane_count() - 1), 1)
  }

  section
}

fn Section.add(edit self, sample: Int, piece: Piece, at: Index, weight: F32) {
  cell = piece.sheet.cells[at]
  var height = millimeters(cell.lift)
  for k in 0..@stride {
    @heights[sample * @stride + k] += height * weight
    height += millimeters(cell.amount(k)) / F32(cell.area)
  }
}

// This goes by the cells and not by the samples, which may be too far apart to find a small crack.
fn Section.add_cracks(edit self, piece: Piece, from: Vec2, to: Vec2) {
  if piece.sheet.cells.all(cell => cell.crack == 0) { return }
  (count, length) = (@cracks.size, (to - from).length())
  toward = (to - from).normalize() else vec2(1, 0)
  aheads = piece.layout.distances(from, toward)
  asides = piece.layout.distances(from, toward.perpendicular())
  reach = farthest_step(asides) + slack
  for at, aside in asides {
    if aside.abs() > reach { continue }
    cell = piece.sheet.cells[at]
    if cell.crack == 0 { continue }
    (near, far) = crossing_of(at, aheads, asides) else continue
    (enters, leaves) = shares_between(near - slack, far + slack, length)
    if enters > leaves { continue }
    first = (enters * F32(count)).to_int_clamped(0, count - 1)
    last = (leaves * F32(count)).to_int_clamped(0, count - 1)
    for stretch in first..=last { @add_crack(stretch, millimeters(cell.crack)) }
  }
}

// Metal is only drawn between two samples that are on the sheet, so a crack at its very edge goes
// in the next stretch.
fn Section.add_crack(edit self, stretch: Int, depth: F32) {
  spill = if @heights[stretch * @stride + 1] > 0 and @heights[(stretch + 1) * @stride + 1] > 0 {
    0
  } else {
    1
  }

  for k in max(stretch - spill, 0)..=min(stretch + spill, @cracks.size - 1) {
    @cracks[k] = max(@cracks[k], depth)
  }
}

// The most that these values change from a cell to its neighbor, which its outline never goes
// beyond.
fn farthest_step(values: [F32]) -> F32 {
  var most: F32 = 0
  for at in 1..cell_count {
    if at % row_count > 0 { most = max(most, (values[at] - values[at - 1]).abs()) }
    if at >= row_count {
      most = max(most, (values[at] - values[at - row_count]).abs())
    }
  }

  most
}

// How far along a line it first and last touches a cell, if it does. `aheads` has how far along it
// the middle of each cell is, and `asides` has how far that is to one side.
fn crossing_of(at: Index, aheads: [F32], asides: [F32]) -> (F32, F32)? {
  var found: (F32, F32)? = none, previous = ring[ring.size - 1]
  var previous_aside = on_outline(asides, at, previous)
  for way in ring {
    aside = on_outline(asides, at, way)
    if aside.abs() <= slack or aside * previous_aside < 0 {
      back = if aside.abs() <= slack { 0 } else { aside / (aside - previous_aside) }
      ahead = mix(on_outline(aheads, at, way), on_outline(aheads, at, previous), back)
      (near, far) = found else (ahead, ahead)
      found = (min(near, ahead), max(far, ahead))
    }

    (previous, previous_aside) = (way, aside)
  }

  found
}

// A cell reaches halfway to each of its neighbors, so there are no gaps however they have slid.
fn on_outline(values: [F32], at: Index, way: (Int, Int)) -> F32 {
  along = if 0 <= at + way.0 * row_count < cell_count { way.0 * row_count } else { 0 }
  across = if 0 <= at % row_count + way.1 < row_count { way.1 } else { 0 }
  (values[at] + values[at + along] + values[at + across] + values[at + along + across]) / 4
}

// The first and last shares of a line's length that are between two distances along it. If there
// are none, the first is the greater.
fn shares_between(near: F32, far: F32, length: F32) -> (F32, F32) {
  if length > 0 { return (max(near / length, 0), min(far / length, 1)) }
  if near <= 0 <= far { (0, 1) } else { (1, 0) }
}

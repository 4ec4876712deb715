// What the sheet would look like if it were sawn through.
import shading { Vec2, floor, vec2 }
import ../rules/sheet { Index, column_count, index_of, row_count }
import ./layout { millimeters, row_spacing }
import ./piece { Piece }

const sample_count = 400

// Its ends are relative to the sheet, as `Layout.relative` gives them, so it stretches as that
// does.
pub data Line { from: Vec2, to: Vec2 }

// The line from one end of the sheet to the other, through a relative place.
pub fn Line.lengthwise(through: Vec2) -> Line {
  Line { from: vec2(-1.04, through.y), to: vec2(1.04, through.y) }
}

// Each sample has `stride` of the `heights`, which are its underside and then the top of each of
// the stack's layers, in millimeters. A layer that's gone is 0.0 thick, and so is all that's off
// the sheet. `cracks[k]` is the depth of the deepest crack between sample k and the next.
pub type Section {
  pub readonly heights: List<F32>,
  pub readonly stride: Int,
  pub readonly cracks: List<F32>,
}

fn Section.blank(piece: Piece, count: Int) -> Section {
  stride = piece.sheet.stack.size + 1
  Section { heights: List.filled(count * stride, 0), stride, cracks: List.filled(count - 1, 0) }
}

pub fn Section.along(piece: Piece, line: Line) -> Section {
  var section = Section.blank(piece, sample_count)
  for sample in 0..sample_count {
    place = piece.layout.absolute(line.from.mix(line.to, F32(sample) / F32(sample_count - 1)))
    cell = piece.layout.locate(place) else continue
    column = floor(cell.x).to_int_clamped(0, column_count - 2)
    row = floor(cell.y).to_int_clamped(0, row_count - 2)
    (right, down) = (cell.x - F32(column), cell.y - F32(row))
    section.add(sample, piece, index_of(column, row), (1 - right) * (1 - down))
    section.add(sample, piece, index_of(column + 1, row), right * (1 - down))
    section.add(sample, piece, index_of(column, row + 1), (1 - right) * down)
    section.add(sample, piece, index_of(column + 1, row + 1), right * down)
  }

  section.add_cracks(piece, piece.layout.absolute(line.from), piece.layout.absolute(line.to))
  section
}

// This has a sample for each column, and no cracks, since those show on the surface just above it.
pub fn Section.of_front_edge(piece: Piece) -> Section {
  var section = Section.blank(piece, column_count)
  for column in 0..column_count {
    section.add(column, piece, index_of(column, row_count - 1), 1)
  }

  section
}

fn Section.add(edit self, sample: Int, piece: Piece, at: Index, weight: F32) {
  cell = piece.sheet.cells[at]
  var height = millimeters(cell.lift)
  for k in 0..@stride {
    @heights[sample * @stride + k] += height * weight
    height += millimeters(cell.amount(k)) / F32(cell.area)
  }
}

// This goes by the cells and not by the samples, which may be too far apart to find a small crack.
fn Section.add_cracks(edit self, piece: Piece, from: Vec2, to: Vec2) {
  count = @cracks.size
  for at, cell in piece.sheet.cells {
    if cell.crack == 0 { continue }
    middle = piece.layout.place_of(at)
    along = shares_near(from.x, to.x, middle.x, millimeters(cell.length) / 2)
    across = shares_near(from.y, to.y, middle.y, row_spacing / 2)
    (enters, leaves) = (max(along.0, across.0), min(along.1, across.1))
    if enters > leaves { continue }
    first = (enters * F32(count)).to_int_clamped(0, count - 1)
    last = (leaves * F32(count)).to_int_clamped(0, count - 1)
    for stretch in first..=last { @add_crack(stretch, millimeters(cell.crack)) }
  }
}

// Metal is only drawn between two samples that are on the sheet, so a crack at its very edge goes
// in the next stretch.
fn Section.add_crack(edit self, stretch: Int, depth: F32) {
  spill = if @heights[stretch * @stride + 1] > 0 and @heights[(stretch + 1) * @stride + 1] > 0 {
    0
  } else {
    1
  }

  for k in max(stretch - spill, 0)..=min(stretch + spill, @cracks.size - 1) {
    @cracks[k] = max(@cracks[k], depth)
  }
}

// The first and last shares of the way from `from` to `to` that are within `reach` of `middle`. If
// there are none, the first is the greater. A micron's slack keeps a line from slipping between
// cells.
fn shares_near(from: F32, to: F32, middle: F32, reach: F32) -> (F32, F32) {
  (low, high) = (middle - reach - 0.001 - from, middle + reach + 0.001 - from)
  if from == to {
    return if low <= 0 <= high { (0, 1) } else { (1, 0) }
  }

  (a, b) = (low / (to - from), high / (to - from))
  (max(min(a, b), 0), min(max(a, b), 1))
}

// Which cells have a crack drawn through them. A cell only knows how deep it's cracked, so a wide
// patch is drawn as jagged lines. They run across the way that the sheet was being stretched, so
// those of each axis are found apart, in its own strands. That makes them turn with the metal.
import shading { noise, vec2 }
import ../rules/axis { Axis }
import ../rules/sheet { Sheet, column_count }

// How many columns there are to each line.
const spacing = 11

// The lines cross the rows from the first to the last, and the columns from the last to the first.
// This gives the strand that they cross after so many others, and also does the reverse.
pub fn in_crossing_order(axis: Axis, count: Int) -> Int {
  if axis is :rows { count } else { axis.strand_count - 1 - count }
}

spec fn is_cracked(sheet: Sheet, axis: Axis, position: Int, strand: Int) -> Bool {
  0 <= position < axis.position_count and has_crack(sheet, axis, position, strand)
}

fn has_crack(sheet: Sheet, axis: Axis, position: Int, strand: Int) -> Bool {
  cell = sheet.cells[axis.cell_at(position, strand)]
  cell.crack > 0 and cell.cracked_along == axis
}

// Whether two of a strand's cells are cracked, and so are all between them.
spec fn are_in_one_patch(sheet: Sheet, axis: Axis, strand: Int, a: Int, b: Int) -> Bool {
  every position in min(a, b)..=max(a, b) { is_cracked(sheet, axis, position, strand) }
}

// For each strand, the positions at which a crack is drawn through it.
pub data Fissures { rows: List<List<Int>>, columns: List<List<Int>> }

pub fn fissures_of(sheet: Sheet) -> Fissures {
  // There's one to see just when the panel reports one.
  claim (result.rows.all(positions => positions.is_empty())
      and result.columns.all(positions => positions.is_empty()))
    == sheet.cells.all(cell => cell.crack == 0)

  Fissures { rows: fissures_along(sheet, :rows), columns: fissures_along(sheet, :columns) }
}

fn fissures_along(sheet: Sheet, axis: Axis) -> List<List<Int>> {
  claim result.all(positions => positions.is_empty())
    == sheet.cells.all(cell => cell.crack == 0 or cell.cracked_along != axis)

  if sheet.cells.all(cell => cell.crack == 0 or cell.cracked_along != axis) { return [] }
  strands = List.filled_by(axis.strand_count, strand => fissures_in(sheet, axis, strand))
  prove every at, cell in sheet.cells {
    if cell.crack > 0 and cell.cracked_along == axis {
      is_cracked(sheet, axis, axis.position_of(at), axis.strand_of(at))
        and not strands[axis.strand_of(at)].is_empty()
    }
  }

  strands
}

fn fissures_in(sheet: Sheet, axis: Axis, strand: Int) -> List<Int> {
  require 0 <= strand < axis.strand_count

  // Sound metal gets none, and every cracked patch gets one in each of its strands.
  claim every position in result { is_cracked(sheet, axis, position, strand) }
  claim every position in 0..axis.position_count {
    if is_cracked(sheet, axis, position, strand) {
      any drawn in result { are_in_one_patch(sheet, axis, strand, position, drawn) }
    }
  }

  (lines, positions) = (lines_in(axis, strand), axis.position_count)
  var found = List<Int>(), start = 0
  while start < positions {
    var end = start
    while end < positions and has_crack(sheet, axis, end, strand) { end += 1 }
    if end > start {
      crossing = lines.filter(line => start <= line < end)
      if crossing.is_empty() { found.push((start + end) / 2) } else { found.extend(crossing) }
    }

    start = end + 1
  }

  found
}

// The positions at which the lines would cross this strand, if all of it were cracked. Those that
// come in from one edge don't match those from the other.
fn lines_in(axis: Axis, strand: Int) -> List<Int> {
  crossed = in_crossing_order(axis, strand)
  side: F32 = if crossed < axis.strand_count / 2 { 0 } else { 300 }

  // They're laid out in a new billet's rows and columns, which may be the other way round here.
  (down, scale) = if axis is :rows { (F32(crossed), 1) } else { (F32(crossed) / 2, 2) }
  List.filled_by(column_count / spacing, line => {
    own = F32(line) * 7 + side
    wander = 8 * noise(vec2(own, down * 0.07)) + 2.5 * noise(vec2(own + 3, down * 0.6))
    (line * spacing + wander.to_int_clamped(0, spacing)) / scale
  })
}

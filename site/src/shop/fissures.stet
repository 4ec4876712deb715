// Which cells have a crack drawn through them. A cell only knows how deep it's cracked, so a wide
// patch is drawn as jagged lines. They run across the way that the sheet was being stretched, so
// those of each axis are found apart, in the lanes that it had then.
import shading { noise, vec2 }
import ../rules/cell { Axis }
import ../rules/lie { Lie }
import ../rules/sheet { Sheet, column_count }

// How many columns there are to each line.
const spacing = 11

// One way for the sheet to lie with an axis from left to right. Going by this one, however it does
// lie, is what makes the lines turn with the metal.
pub fn lie_along(axis: Axis) -> Lie {
  if axis is :rows { :unturned } else { :three_quarters }
}

spec fn is_cracked(sheet: Sheet, axis: Axis, rank: Int, lane: Int) -> Bool {
  0 <= rank < lie_along(axis).rank_count() and has_crack(sheet, axis, rank, lane)
}

fn has_crack(sheet: Sheet, axis: Axis, rank: Int, lane: Int) -> Bool {
  cell = sheet.cells[lie_along(axis).cell_at(rank, lane)]
  cell.crack > 0 and cell.cracked_along == axis
}

// Whether two of a lane's cells are cracked, and so are all between them.
spec fn are_in_one_patch(sheet: Sheet, axis: Axis, lane: Int, a: Int, b: Int) -> Bool {
  every rank in min(a, b)..=max(a, b) { is_cracked(sheet, axis, rank, lane) }
}

// For each lane, the ranks at which a crack is drawn through it.
pub data Fissures { rows: List<List<Int>>, columns: List<List<Int>> }

pub fn fissures_of(sheet: Sheet) -> Fissures {
  // There's one to see just when the panel reports one.
  claim (result.rows.all(ranks => ranks.is_empty())
      and result.columns.all(ranks => ranks.is_empty()))
    == sheet.cells.all(cell => cell.crack == 0)

  Fissures { rows: fissures_along(sheet, :rows), columns: fissures_along(sheet, :columns) }
}

fn fissures_along(sheet: Sheet, axis: Axis) -> List<List<Int>> {
  claim result.all(ranks => ranks.is_empty())
    == sheet.cells.all(cell => cell.crack == 0 or cell.cracked_along != axis)

  if sheet.cells.all(cell => cell.crack == 0 or cell.cracked_along != axis) { return [] }
  lie = lie_along(axis)
  lanes = List.filled_by(lie.lane_count(), lane => fissures_in(sheet, axis, lane))
  prove every at, cell in sheet.cells {
    if cell.crack > 0 and cell.cracked_along == axis {
      is_cracked(sheet, axis, lie.rank_of(at), lie.lane_of(at))
        and not lanes[lie.lane_of(at)].is_empty()
    }
  }

  lanes
}

fn fissures_in(sheet: Sheet, axis: Axis, lane: Int) -> List<Int> {
  require 0 <= lane < lie_along(axis).lane_count()

  // Sound metal gets none, and every cracked patch gets one in each of its lanes.
  claim every rank in result { is_cracked(sheet, axis, rank, lane) }
  claim every rank in 0..lie_along(axis).rank_count() {
    if is_cracked(sheet, axis, rank, lane) {
      any drawn in result { are_in_one_patch(sheet, axis, lane, rank, drawn) }
    }
  }

  (lines, ranks) = (lines_in(lie_along(axis), lane), lie_along(axis).rank_count())
  var found = List<Int>(), start = 0
  while start < ranks {
    var end = start
    while end < ranks and has_crack(sheet, axis, end, lane) { end += 1 }
    if end > start {
      crossing = lines.filter(line => start <= line < end)
      if crossing.is_empty() { found.push((start + end) / 2) } else { found.extend(crossing) }
    }

    start = end + 1
  }

  found
}

// The ranks at which the lines would cross this lane, if all of it were cracked. Those that come in
// from the back edge don't match those from the front.
fn lines_in(lie: Lie, lane: Int) -> List<Int> {
  side: F32 = if lane < lie.lane_count() / 2 { 0 } else { 300 }

  // They're laid out in a new billet's rows and columns, which may be the other way round here.
  (down, scale) = if lie.axis is :rows { (F32(lane), 1) } else { (F32(lane) / 2, 2) }
  List.filled_by(column_count / spacing, line => {
    own = F32(line) * 7 + side
    wander = 8 * noise(vec2(own, down * 0.07)) + 2.5 * noise(vec2(own + 3, down * 0.6))
    (line * spacing + wander.to_int_clamped(0, spacing)) / scale
  })
}

// Which cells have a crack drawn through them. A cell only knows how deep it's cracked, so a wide
// patch is drawn as jagged lines. They run across the sheet, since it was stretched along its
// length.
import shading { noise, vec2 }
import ../rules/sheet { Sheet, column_count, index_of, row_count }

// How many columns there are to each line.
const spacing = 11

spec fn is_cracked(sheet: Sheet, column: Int, row: Int) -> Bool {
  0 <= column < column_count and sheet.cells[column * row_count + row].crack > 0
}

// Whether two of a row's cells are cracked, and so are all between them.
spec fn are_in_one_patch(sheet: Sheet, row: Int, a: Int, b: Int) -> Bool {
  every column in min(a, b)..=max(a, b) { is_cracked(sheet, column, row) }
}

// For each row, the columns at which a crack is drawn through it.
pub fn fissures_of(sheet: Sheet) -> List<List<Int>> {
  // There's one to see just when the panel reports one.
  claim result.all(columns => columns.is_empty()) == sheet.cells.all(cell => cell.crack == 0)

  rows = List.filled_by(row_count, row => fissures_in(sheet, row))
  prove every at, cell in sheet.cells {
    if cell.crack > 0 {
      is_cracked(sheet, at / row_count, at % row_count) and not rows[at % row_count].is_empty()
    }
  }

  rows
}

fn fissures_in(sheet: Sheet, row: Int) -> List<Int> {
  require 0 <= row < row_count

  // Sound metal gets none, and every cracked patch gets one in each of its rows.
  claim every column in result { is_cracked(sheet, column, row) }
  claim every column in 0..column_count {
    if is_cracked(sheet, column, row) {
      any drawn in result { are_in_one_patch(sheet, row, column, drawn) }
    }
  }

  lines = lines_in(row)
  var found = List<Int>(), start = 0
  while start < column_count {
    var end = start
    while end < column_count and sheet.cells[index_of(end, row)].crack > 0 { end += 1 }
    if end > start {
      crossing = lines.filter(line => start <= line < end)
      if crossing.is_empty() { found.push((start + end) / 2) } else { found.extend(crossing) }
    }

    start = end + 1
  }

  found
}

// The columns at which the lines would cross this row, if all of it were cracked. Those that come
// in from the back edge don't match those from the front.
fn lines_in(row: Int) -> List<Int> {
  side: F32 = if row < row_count / 2 { 0 } else { 300 }
  List.filled_by(column_count / spacing, line => {
    own = F32(line) * 7 + side
    wander = 8 * noise(vec2(own, F32(row) * 0.07)) + 2.5 * noise(vec2(own + 3, F32(row) * 0.6))
    line * spacing + wander.to_int_clamped(0, spacing)
  })
}

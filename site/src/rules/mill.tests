import ./lie { Lie }
import ./metals { Metal }
import ./sheet { column_count, index_of }

const stack: List<Metal> = [:copper, :silver, :copper, :silver, :copper, :silver, :copper, :gold]

fn roll(edit sheet: Sheet, stop: Stop = 1400) {
  var pass = Pass(sheet, stop)
  while pass.leaving < sheet.lie.rank_count() { pass.step(edit sheet) }
}

fn lying(take sheet: Sheet, lie: Lie) -> Sheet {
  while sheet.lie != lie { sheet.turn() }
  sheet
}

fn length_of_row(sheet: Sheet, row: Int) -> Int {
  var length = 0
  for column in 0..column_count { length += sheet.cells[index_of(column, row)].length }
  length
}

// A billet with a pit that's 4 mm square and 3 mm deep.
fn pitted() -> Sheet {
  var sheet = Sheet(stack)
  for column in 100..116 {
    for row in 50..58 { sheet.cut(index_of(column, row), 3000 * 250) }
  }

  sheet
}

test "a pass makes a flat billet a fifth thinner and a quarter longer" {
  var sheet = Sheet(stack)
  roll(edit sheet)
  expect sheet.cells.all(cell => cell.length == 313 and cell.thickness() == 5591)
}

test "a pass takes most of the depth out of a pit, and leaves the same layers showing" {
  var sheet = pitted()
  showing = sheet.cells.map(cell => cell.layers.size)
  roll(edit sheet)
  expect sheet.cells.all(cell => cell.top() <= 5600)
  expect sheet.cells[index_of(108, 54)].top() > 5600 - 3000 / 4
  expect sheet.cells.map(cell => cell.layers.size) == showing
  expect length_of_row(sheet, 54) < length_of_row(sheet, 0)
}

fn volume_of(sheet: Sheet, column: Int, row: Int) -> Int {
  sheet.cells[index_of(column, row)].volume
}

test "metal flows along the sheet into a groove that's cut right across it" {
  var sheet = Sheet(stack)
  for column in 110..114 {
    for row in 0..row_count { sheet.cut(index_of(column, row), 3000 * 250) }
  }

  roll(edit sheet)
  for row in 0..row_count {
    expect volume_of(sheet, 112, row) > 5000 * 250
    expect volume_of(sheet, 109, row) < 7000 * 250 and volume_of(sheet, 114, row) < 7000 * 250
    expect volume_of(sheet, 10, row) == 7000 * 250
  }
}

// A billet with a groove down the whole of its middle, which is 2 mm wide and 3 mm deep.
fn grooved() -> Sheet {
  var sheet = Sheet(stack)
  for column in 0..column_count {
    for row in 54..58 { sheet.cut(index_of(column, row), 3000 * 250) }
  }

  sheet
}

test "metal flows into a lengthwise groove from both sides alike" {
  var sheet = grooved()
  roll(edit sheet)
  expect volume_of(sheet, 100, 55) > 5000 * 250
  for row in 48..54 {
    (near, far) = (volume_of(sheet, 100, row), volume_of(sheet, 100, row_count - 1 - row))
    expect near < 7000 * 250 and (near - far).abs() < 10 * 250
  }
}

test "a cell that's thinner than the gap is still drawn out with its neighbors" {
  var sheet = Sheet(stack)
  for column in 0..column_count { sheet.cut(index_of(column, 56), 6900 * 250) }
  roll(edit sheet)
  cell = sheet.cells[index_of(100, 56)]
  expect cell.volume < 5600 * 250 and cell.length > 290
}

test "a pass presses a punched bump flat, however the sheet lies" {
  var sheet = lying(Sheet(stack), each(Lie.all))
  for at in [0, 5000, column_count * row_count - 1] { sheet.bend(at, 900) }
  roll(edit sheet)
  expect sheet.cells.all(cell => cell.lift == 0)
}

test "a thin bump that's filled in the bite still comes out no higher than the stop" {
  var sheet = pitted()
  for at, cell in copy sheet.cells {
    if cell.layers.size < stack.size { sheet.bend(at, 2500) }
  }

  roll(edit sheet, 6000)
  expect sheet.cells[index_of(100, 54)].thickness() > 4500 and not can_roll(sheet, 6000)
}

test "copper takes three passes, and cracks on the fourth unless it's heated first" {
  var cold = Sheet(stack)
  for _ in 0..3 { roll(edit cold) }
  expect cold.cells.all(cell => cell.crack == 0)

  var heated = copy cold
  for at in 0..heated.cells.size { heated.anneal(at) }
  roll(edit heated)
  roll(edit cold)
  expect heated.cells.all(cell => cell.crack == 0)
  expect cold.cells.any(cell => cell.crack > 0)
}

test "the sheet stops getting thinner at a stop of 1.4 mm" {
  var sheet = Sheet([:gold, :silver])
  for _ in 0..10 { roll(edit sheet) }
  expect 1395 <= sheet.mean_thickness() <= 1400
}

// Cells stretch in whole steps, and one of those is up to a 290th of the thickness.
test "a sheet ends at its stop, however often bumps are rolled out of it" (stop: Stop, lie: Lie) {
  set_time_limit(2m)
  var sheet = lying(Sheet([:gold, :silver]), lie)
  for at in 0..cell_count { sheet.squeeze(at, stop * 7 / 6) }
  for _ in 0..3 {
    sheet.bend(5000, 900)
    roll(edit sheet, stop)
  }

  expect not can_roll(sheet, stop)
  expect sheet.cells.all(cell => stop - stop / 290 - 5 <= cell.thickness() <= stop)
}

test "a turned billet is drawn out along its columns, and not along its rows" {
  var sheet = lying(Sheet(stack), each(Lie.quarter, :three_quarters))
  roll(edit sheet)
  expect sheet.cells.all(cell => (cell.length, cell.width, cell.thickness()) == (250, 626, 5591))
}

test "a pass takes most of the depth out of a pit, however the sheet lies" {
  var sheet = lying(pitted(), each(Lie.all))
  showing = sheet.cells.map(cell => cell.layers.size)
  roll(edit sheet)
  expect sheet.cells.all(cell => cell.top() <= 5600)
  floor = sheet.cells.filter(cell => cell.layers.size < stack.size)
  expect floor.size == 128 and floor.sum(cell => cell.top()) / 128 > 5600 - 3000 / 4
  expect sheet.cells.map(cell => cell.layers.size) == showing
}

test "the rollers start from the left, however the sheet lies" {
  (lie, first, last) = each(
    (Lie.quarter, index_of(100, 111), index_of(100, 0)),
    (Lie.half, index_of(223, 50), index_of(0, 50)),
    (Lie.three_quarters, index_of(100, 0), index_of(100, 111)),
  )
  var sheet = lying(Sheet(stack), lie)
  var pass = Pass(sheet, 1400)
  while pass.leaving < 50 { pass.step(edit sheet) }
  expect sheet.cells[first].thickness() == 5591 and sheet.cells[last].thickness() == 7000
}

// A pass works a flat sheet by 224,000 or so. It's turned between the two.
test "a pass across hardens the metal twice as much, except just where it has been heated" {
  var sheet = Sheet(stack)
  roll(edit sheet)
  for at in 0..cell_count / 2 { sheet.anneal(at) }
  sheet.turn()
  roll(edit sheet)
  for at, cell in sheet.cells {
    expect cell.work == if at < cell_count / 2 { 224_113 } else { 223_801 + 2 * 224_113 }
  }
}

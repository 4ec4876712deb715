const limits: (Work, Work) = (500_000, 900_000)

// Four layers, each 100 microns thick.
fn fresh() -> Cell { Cell(4, 10_000, 100, limits) }

fn cut_by(volume: Size) -> Cell {
  var cell = fresh(), shavings = List<Size>.filled(4, 0)
  cell.cut(volume, edit shavings)
  cell
}

test "a cut takes layers from the top down, and keeps their shavings apart" {
  var cell = fresh(), shavings = List<Size>.filled(4, 0)
  cell.cut(12_500, edit shavings)
  expect cell.layers == [10_000, 10_000, 7500] and shavings == [0, 0, 2500, 10_000]
  expect cell.thickness() == 275 and cell.skin == whole * 3 / 4
}

test "the skin is the share of the showing layer that's left, however many cuts it took" {
  var cell = cut_by(5000), shavings = List<Size>.filled(4, 0)
  cell.cut(2500, edit shavings)
  expect cell.skin == whole / 4
  cell.cut(5000, edit shavings)
  expect cell.layers.size == 3 and cell.skin == whole * 3 / 4
}

expect cut_by(10_000).layers == [10_000, 10_000, 10_000]
expect cut_by(999_999).layers == [1]

test "a push lifts the floor of a hollow, and doesn't cover it" {
  var high = fresh(), low = cut_by(20_000)
  push(edit high, edit low, 100, :rows)
  expect high.layers == [5000, 5000, 10_000, 10_000] and low.layers == [15_000, 15_000]

  // A third of what each now holds has flowed.
  expect high.work == flow_work / 3 and low.work == flow_work / 3
}

test "a long cell isn't higher just because it holds more" {
  var long = Cell(4, 20_000, 200, limits), short = fresh()
  push(edit long, edit short, 100, :rows)
  expect short == fresh()
}

test "squeezing past the limit cracks a cell, unless it's heated on the way" {
  var cold = fresh(), heated = fresh()
  cold.squeeze_to(280, :rows)
  heated.squeeze_to(280, :rows)
  expect cold.length == 143 and cold.work == 353_909 and cold.crack == 0

  heated.anneal()
  cold.squeeze_to(200, :rows)
  heated.squeeze_to(200, :rows)
  expect cold.crack > 0 and heated.crack == 0
}

test "heating leaves a crack, and cutting below it takes it out" {
  var cell = fresh(), shavings = List<Size>.filled(4, 0)
  cell.squeeze_to(235, :rows)
  cell.anneal()
  expect cell.crack == 60
  cell.cut(40 * cell.length, edit shavings)
  expect cell.crack == 20
  cell.cut(40 * cell.length, edit shavings)
  expect cell.crack == 0
}

test "bending to and fro cracks a cell too" {
  var cell = fresh()
  cell.bend_to(800, :rows)
  expect cell.top() == 1200 and cell.crack == 0
  cell.bend_to(0, :rows)
  expect cell.top() == 400 and cell.crack > 0
}

test "a cell is only drawn out the way that the rollers run, and has that way's limit" {
  var cell = fresh()
  cell.squeeze_to(200, :columns)
  expect (cell.length, cell.width, cell.work, cell.crack) == (100, 1000, 666_666, 0)
  cell.anneal()
  cell.squeeze_to(100, :rows)
  expect (cell.length, cell.width, cell.work) == (200, 1000, 666_666) and cell.crack > 0
}

// Each of these squeezes takes a fifth off.
test "rolling hardens it twice as much at right angles to any rolling since it was heated" {
  var cell = Cell(1, 625_000, 256, limits), added = List<Int>()
  axes = [Axis.rows, :columns, :columns, :rows]
  for k, thickness in [1954, 1563, 1250, 1000] {
    before = cell.work
    cell.squeeze_to(thickness, axes[k])
    added.push(cell.work - before)
  }

  expect added == [222_222, 444_444, 444_444, 444_444]
  cell.anneal()
  cell.squeeze_to(800, :columns)
  expect (cell.work - 222_222).abs() < 1000
}

test "a punch neither resents a rolling nor is resented, but pressing its bump flat is" {
  var cell = fresh()
  cell.bend_to(40, :columns)
  cell.squeeze_to(320, :rows)
  expect cell.work == 15_000 + 222_222
  cell.bend_to(64, :columns)
  expect cell.work == 237_222 + 11_250
  cell.press_to(100, :columns)
  expect cell.work == 248_472 + 2 * 30_000
}

test "a push across the last rolling hardens both cells twice as much" {
  var high = fresh(), low = cut_by(20_000)
  high.squeeze_to(320, :rows)
  low.squeeze_to(160, :rows)
  push(edit high, edit low, 100, :columns)
  expect high.work == 222_222 + flow_work / 3 * 2 and low.work == high.work
}

test "a push takes only what a cell has over the stop" {
  var high = fresh(), low = cut_by(20_000)
  push(edit high, edit low, 400, :rows)
  expect high == fresh() and low == cut_by(20_000)
  push(edit high, edit low, 350, :rows)
  expect (high.thickness(), low.thickness()) == (350, 250)
}

test "pressing a bump to the stop is only as much work as it's bent" {
  var cell = fresh()
  cell.bend_to(400, :rows)
  cell.anneal()
  cell.press_to(800, :rows)
  expect (cell.top(), cell.work) == (800, 0)
  cell.press_to(700, :rows)
  expect (cell.top(), cell.work) == (700, 37_500)
}

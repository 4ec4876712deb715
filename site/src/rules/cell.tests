// Four layers, each 100 microns thick.
fn fresh() -> Cell { Cell(4, 10_000, 100, 500_000) }

fn cut_by(volume: Size) -> Cell {
  var cell = fresh(), shavings = List<Size>.filled(4, 0)
  cell.cut(volume, edit shavings)
  cell
}

test "a cut takes layers from the top down, and keeps their shavings apart" {
  var cell = fresh(), shavings = List<Size>.filled(4, 0)
  cell.cut(12_500, edit shavings)
  expect cell.layers == [10_000, 10_000, 7500] and shavings == [0, 0, 2500, 10_000]
  expect cell.thickness() == 275 and cell.skin == whole * 3 / 4
}

test "the skin is the share of the showing layer that's left, however many cuts it took" {
  var cell = cut_by(5000), shavings = List<Size>.filled(4, 0)
  cell.cut(2500, edit shavings)
  expect cell.skin == whole / 4
  cell.cut(5000, edit shavings)
  expect cell.layers.size == 3 and cell.skin == whole * 3 / 4
}

expect cut_by(10_000).layers == [10_000, 10_000, 10_000]
expect cut_by(999_999).layers == [1]

test "a push lifts the floor of a hollow, and doesn't cover it" {
  var high = fresh(), low = cut_by(20_000)
  push(edit high, edit low)
  expect high.layers == [5000, 5000, 10_000, 10_000] and low.layers == [15_000, 15_000]

  // A third of what each now holds has flowed.
  expect high.work == flow_work / 3 and low.work == flow_work / 3
}

test "a long cell isn't higher just because it holds more" {
  var long = Cell(4, 20_000, 200, 500_000), short = fresh()
  push(edit long, edit short)
  expect short == fresh()
}

test "squeezing past the limit cracks a cell, unless it's heated on the way" {
  var cold = fresh(), heated = fresh()
  cold.squeeze_to(280)
  heated.squeeze_to(280)
  expect cold.length == 143 and cold.work == 353_909 and cold.crack == 0

  heated.anneal()
  cold.squeeze_to(200)
  heated.squeeze_to(200)
  expect cold.crack > 0 and heated.crack == 0
}

test "heating leaves a crack, and cutting below it takes it out" {
  var cell = fresh(), shavings = List<Size>.filled(4, 0)
  cell.squeeze_to(235)
  cell.anneal()
  expect cell.crack == 60
  cell.cut(40 * cell.length, edit shavings)
  expect cell.crack == 20
  cell.cut(40 * cell.length, edit shavings)
  expect cell.crack == 0
}

test "bending to and fro cracks a cell too" {
  var cell = fresh()
  cell.bend_to(800)
  expect cell.top() == 1200 and cell.crack == 0
  cell.bend_to(0)
  expect cell.top() == 400 and cell.crack > 0
}

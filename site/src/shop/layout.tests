import ./spread { cross_grooved }

// The first 50 rows have their left halves stretched to twice the length.
fn uneven() -> Layout {
  var sheet = Sheet([:copper, :silver])
  for column in 0..112 {
    for row in 0..50 { sheet.squeeze(index_of(column, row), 3500) }
  }

  Layout.of(sheet)
}

test "a new billet is centered on the bench" {
  layout = Layout.of(Sheet([:copper, :silver]))
  expect layout.place_of(0) == vec2(-27.875, -27.75)
  expect layout.place_of(cell_count - 1) == vec2(27.875, 27.75)
  expect layout.bounds() == Bounds { left: -27.875, right: 27.875, back: -27.75, front: 27.75 }
  expect layout.size() == vec2(55.75, 55.75)
}

test "a cell is found at its own place, however its row has stretched" {
  (layout, column, row) = (uneven(), each(20, 111, 200), each(0, 20, 80, 111))
  found = layout.locate(layout.place_of(index_of(column, row))) else panic("it's off the sheet")
  expect (found - vec2(F32(column), F32(row))).length() < 0.001
}

test "there's nothing beyond the sheet" {
  layout = uneven()
  expect layout.locate(vec2(-40, -10)) is not none and layout.locate(vec2(-40, 10)) is none
  expect layout.locate(vec2(0, 29)) is none and layout.cells_near(vec2(90, 0), 5).is_empty()
}

test "the cells near a place are those that a search of them all finds" {
  (layout, center) = (uneven(), each(vec2(3.1, -2.9), vec2(-30.1, 26.1)))
  searched = List
    .filled_by(cell_count, at => at)
    .filter(at => (layout.place_of(at) - center).max_abs_component() < 4)
  expect layout.cells_near(center, 4).sorted() == searched
}

fn wavy(turns: Int) -> Layout {
  var layout = cross_grooved().layout
  for _ in 0..turns { layout.turn() }
  layout
}

test "a turn takes every cell a quarter of the way round, clockwise" {
  (before, after) = (wavy(0), wavy(1))
  for at in 0..cell_count {
    expect after.place_of(at) == vec2(-before.place_of(at).y, before.place_of(at).x)
  }

  expect after.size() == vec2(before.size().y, before.size().x)
}

test "on a sheet that's been rolled both ways, cells are found where they are, however it lies" {
  layout = wavy(each(0..4))
  for column in 30..200 by 7 {
    for row in 1..row_count - 1 by 3 {
      found = layout.locate(layout.place_of(index_of(column, row))) else panic("it's off the sheet")
      expect (found - vec2(F32(column), F32(row))).length() < 0.01
    }
  }

  all = List.filled_by(cell_count, at => at)
  for center in [vec2(3.1, -2.9), vec2(-40.1, 41.1)] {
    searched = all.filter(at => (layout.place_of(at) - center).max_abs_component() < 9)
    expect layout.cells_near(center, 9).sorted() == searched and searched.size > 0
  }

  expect (layout.cells_between(-99, 7) + layout.cells_between(7, 99)).sorted() == all
}

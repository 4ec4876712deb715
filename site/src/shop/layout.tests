// The first 50 rows have their left halves stretched to twice the length.
fn uneven() -> Layout {
  var sheet = Sheet([:copper, :silver])
  for column in 0..112 {
    for row in 0..50 { sheet.squeeze(index_of(column, row), 3500) }
  }

  Layout.of(sheet)
}

test "a new billet is centered on the bench" {
  layout = Layout.of(Sheet([:copper, :silver]))
  expect layout.place_of(0) == vec2(-27.875, -27.75)
  expect layout.place_of(cell_count - 1) == vec2(27.875, 27.75)
  expect layout.left == -27.875 and layout.right == 27.875
}

test "a cell is found at its own place, however its row has stretched" {
  (layout, column, row) = (uneven(), each(20, 111, 200), each(0, 20, 80, 111))
  found = layout.locate(layout.place_of(index_of(column, row))) else panic("it's off the sheet")
  expect (found - vec2(F32(column), F32(row))).length() < 0.001
}

test "there's nothing beyond the sheet" {
  layout = uneven()
  expect layout.locate(vec2(-40, -10)) is not none and layout.locate(vec2(-40, 10)) is none
  expect layout.locate(vec2(0, 29)) is none and layout.cells_near(vec2(90, 0), 5).is_empty()
}

test "the cells near a place are those that a search of them all finds" {
  (layout, center) = (uneven(), each(vec2(3.1, -2.9), vec2(-30.1, 26.1)))
  searched = List
    .filled_by(cell_count, at => at)
    .filter(at => (layout.place_of(at) - center).max_abs_component() < 4)
  expect layout.cells_near(center, 4).sorted() == searched
}

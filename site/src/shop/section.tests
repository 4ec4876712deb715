fn sample_at(section: Section, sample: Int) -> List<Text> {
  section.heights[sample * section.stride..][..section.stride].map(
    height => F64(height).to_fixed(2)
  )
}

test "a section shows each layer's height, with cuts and bumps where they are" {
  var piece = Piece([:copper, :silver, :gold, :brass])
  for at in piece.layout.cells_near(vec2(0, -14), 3) { piece.carve(at, 2) }
  for at in piece.layout.cells_near(vec2(0, 14), 3) { piece.raise(at, 1) }
  section = Section.along(piece, Line { from: vec2(0, -1), to: vec2(0, 1) })
  expect sample_at(section, 100) == ["0.00", "1.75", "3.50", "5.00", "5.00"]
  expect sample_at(section, 200) == ["0.00", "1.75", "3.50", "5.25", "7.00"]
  expect sample_at(section, 300) == ["1.00", "2.75", "4.50", "6.25", "8.00"]
}

test "a section is empty where it's off the sheet" {
  section = Section.along(Piece([:copper, :silver]), Line.lengthwise(vec2(0, 0)))
  expect sample_at(section, 0) == ["0.00", "0.00", "0.00"] and sample_at(section, 20)[2] == "7.00"
}

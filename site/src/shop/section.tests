import ../rules/mill { Pass }
import ../rules/sheet { cell_count }

fn sample_at(section: Section, sample: Int) -> List<Text> {
  section.heights[sample * section.stride..][..section.stride].map(
    height => F64(height).to_fixed(2)
  )
}

test "a section shows each layer's height, with cuts and bumps where they are" {
  var piece = Piece([:copper, :silver, :gold, :brass])
  for at in piece.layout.cells_near(vec2(0, -14), 3) { piece.carve(at, 2) }
  for at in piece.layout.cells_near(vec2(0, 14), 3) { piece.raise(at, 1) }
  section = Section.along(piece, Line { from: vec2(0, -1), to: vec2(0, 1) })
  expect sample_at(section, 100) == ["0.00", "1.75", "3.50", "5.00", "5.00"]
  expect sample_at(section, 200) == ["0.00", "1.75", "3.50", "5.25", "7.00"]
  expect sample_at(section, 300) == ["1.00", "2.75", "4.50", "6.25", "8.00"]
}

test "a section is empty where it's off the sheet" {
  section = Section.along(Piece([:copper, :silver]), Line.lengthwise(vec2(0, 0)))
  expect sample_at(section, 0) == ["0.00", "0.00", "0.00"] and sample_at(section, 20)[2] == "7.00"
}

// A ramp rises in both directions at once, so a sample from the wrong place has the wrong height.
fn ramp(x: F32, y: F32) -> F32 { 3 + 0.04 * x + 0.05 * y }

// Its left half has been through the rollers, so its cells differ in length. Then it's bent to lie
// on the ramp.
fn half_rolled() -> Piece {
  var piece = Piece([:copper, :silver, :gold, :brass])
  var pass = Pass(piece.sheet)
  while pass.leaving < column_count / 2 { piece.roll(edit pass) }
  piece.measure()
  for at in 0..cell_count {
    place = piece.layout.place_of(at)
    piece.raise(at, ramp(place.x, place.y))
  }

  piece
}

// The sheet runs from -100 to 100 each way.
type Percent = Int where -120 <= it <= 120

test "a section along any line shows what's under that line" (
  from_x: Percent,
  from_y: Percent,
  to_x: Percent,
  to_y: Percent,
) {
  set_time_limit(2m)
  piece = half_rolled()
  (from, to) = (vec2(F32(from_x), F32(from_y)) / 100, vec2(F32(to_x), F32(to_y)) / 100)
  section = Section.along(piece, Line { from, to })
  for sample, heights in section.heights.chunks(5) {
    relative = from + (to - from) * F32(sample) / 399
    if relative.max_abs_component() > 1.001 { expect heights.all(height => height == 0) }
    if relative.max_abs_component() > 0.999 { continue }
    x = piece.layout.left + (piece.layout.right - piece.layout.left) * (relative.x + 1) / 2
    expect (heights[0] - ramp(x, relative.y * 27.75)).abs() < 0.002

    // The rolled half is five ninths of the length, so the step between them is at about 0.11.
    if 0.09 < relative.x < 0.13 { continue }
    layer: F32 = if relative.x < 0.11 { 1.398 } else { 1.75 }
    for k in 0..4 { expect (heights[k + 1] - heights[k] - layer).abs() < 0.002 }
  }
}

test "the front edge shows the nearest row, column by column" {
  var piece = Piece([:copper, :silver])
  piece.carve(index_of(10, row_count - 1), 5)
  piece.carve(index_of(20, 0), 5)
  edge = Section.of_front_edge(piece)
  expect sample_at(edge, 10) == ["0.00", "2.00", "2.00"]
  expect sample_at(edge, 20) == ["0.00", "3.50", "7.00"]
}

import shading { direction }
import ../rules/mill { Pass }
import ./handiwork { do_job }
import ./session { Session, first_stop }
import ./spread { cross_grooved }
import ./worker { drag, section }

fn sample_at(section: Section, sample: Int) -> List<Text> {
  section.heights[sample * section.stride..][..section.stride].map(
    height => F64(height).to_fixed(2)
  )
}

test "a section shows each layer's height, with cuts and bumps where they are" {
  var piece = Piece([:copper, :silver, :gold, :brass])
  for at in piece.layout.cells_near(vec2(0, -14), 3) { piece.carve(at, 2) }
  for at in piece.layout.cells_near(vec2(0, 14), 3) { piece.raise(at, 1) }
  section = Section.along(piece, Line { from: vec2(0, -1), to: vec2(0, 1) })
  expect sample_at(section, 100) == ["0.00", "1.75", "3.50", "5.00", "5.00"]
  expect sample_at(section, 200) == ["0.00", "1.75", "3.50", "5.25", "7.00"]
  expect sample_at(section, 300) == ["1.00", "2.75", "4.50", "6.25", "8.00"]
}

test "a section is empty where it's off the sheet" {
  section = Section.along(Piece([:copper, :silver]), Line.lengthwise(vec2(0, 0)))
  expect sample_at(section, 0) == ["0.00", "0.00", "0.00"] and sample_at(section, 20)[2] == "7.00"
}

// A ramp rises in both directions at once, so a sample from the wrong place has the wrong height.
fn ramp(x: F32, y: F32) -> F32 { 3 + 0.04 * x + 0.05 * y }

// Its left half has been through the rollers, so its cells differ in length. Then it's bent to lie
// on the ramp.
fn half_rolled() -> Piece {
  var piece = Piece([:copper, :silver, :gold, :brass])
  var pass = Pass(piece.sheet, first_stop)
  while pass.leaving < column_count / 2 { piece.roll(edit pass) }
  piece.measure()
  for at in 0..cell_count {
    place = piece.layout.place_of(at)
    piece.raise(at, ramp(place.x, place.y))
  }

  piece
}

// The sheet runs from -100 to 100 each way.
type Percent = Int where -120 <= it <= 120

test "a section along any line shows what's under that line" (
  from_x: Percent,
  from_y: Percent,
  to_x: Percent,
  to_y: Percent,
) {
  set_time_limit(2m)
  piece = half_rolled()
  (from, to) = (vec2(F32(from_x), F32(from_y)) / 100, vec2(F32(to_x), F32(to_y)) / 100)
  (section, bounds) = (Section.along(piece, Line { from, to }), piece.layout.bounds())
  for sample, heights in section.heights.chunks(5) {
    relative = from + (to - from) * F32(sample) / 399
    if relative.max_abs_component() > 1.001 { expect heights.all(height => height == 0) }
    if relative.max_abs_component() > 0.999 { continue }
    x = bounds.left + (bounds.right - bounds.left) * (relative.x + 1) / 2
    expect (heights[0] - ramp(x, relative.y * 27.75)).abs() < 0.002

    // The rolled half is five ninths of the length, so the step between them is at about 0.11.
    if 0.09 < relative.x < 0.13 { continue }
    layer: F32 = if relative.x < 0.11 { 1.398 } else { 1.75 }
    for k in 0..4 { expect (heights[k + 1] - heights[k] - layer).abs() < 0.002 }
  }
}

test "the front edge shows the nearest row, column by column" {
  var piece = Piece([:copper, :silver])
  piece.carve(index_of(10, row_count - 1), 5)
  piece.carve(index_of(20, 0), 5)
  edge = Section.of_front_edge(piece, :unturned)
  expect sample_at(edge, 10) == ["0.00", "2.00", "2.00"]
  expect sample_at(edge, 20) == ["0.00", "3.50", "7.00"]
}

test "after a turn, the front edge shows what was on the right" {
  var piece = Piece([:copper, :silver])
  piece.carve(index_of(column_count - 1, row_count - 11), 5)
  edge = Section.of_front_edge(piece, :quarter)
  expect edge.heights.size == 3 * 112 and sample_at(edge, 10) == ["0.00", "2.00", "2.00"]
  expect sample_at(edge, 101) == ["0.00", "3.50", "7.00"]
}

// Lone cells are cracked to various depths all over it, some of them on its edges.
fn speckled(is_rolled: Bool) -> Piece {
  var piece = Piece([:copper, :silver])
  if is_rolled { do_job(edit piece, :roll) }
  for at in 0..cell_count by 13 {
    piece.carve(at, 7)
    piece.raise(at, 2.5 + F32(at % 7))
  }

  piece.measure()
  piece
}

// The deepest crack in the cells that a box touches. Its corners are relative places.
fn deepest_in(piece: Piece, a: Vec2, b: Vec2) -> F32 {
  (least, most) =
    ((a.min(b) + 1) * vec2(111.5, 55.5) + 0.5, (a.max(b) + 1) * vec2(111.5, 55.5) + 0.5)
  var deepest = 0
  for column in least.x.to_int_clamped(0, 223)..=most.x.to_int_clamped(0, 223) {
    for row in least.y.to_int_clamped(0, 111)..=most.y.to_int_clamped(0, 111) {
      deepest = max(deepest, piece.sheet.cells[index_of(column, row)].crack)
    }
  }

  millimeters(deepest)
}

// A line that's dragged across the whole mat has its samples several cells apart.
type Reach = Int where 1 <= it <= 6

test "a section along any line has every crack that the line crosses, and no other" (
  from: (Percent, Percent),
  to: (Percent, Percent),
  reach: Reach,
  is_rolled: Bool,
) {
  set_time_limit(4m)
  piece = speckled(is_rolled)
  (start, end) = (vec2(F32(from.0), F32(from.1)) / 100, vec2(F32(to.0), F32(to.1)) / 100)
  line = Line { from: end.mix(start, F32(reach)), to: start.mix(end, F32(reach)) }
  section = Section.along(piece, line)
  has_metal = section.heights.chunks(3).map(heights => heights[2] > 0)
  is_drawn = List.filled_by(399, k => has_metal[k] and has_metal[k + 1])
  for k, depth in section.cracks {
    // Metal is only drawn between two samples that are on the sheet, so a crack at its very edge
    // has to be in the next stretch.
    beside = List.filled_by(3, n => k + n - 1).filter(other => is_drawn.get(other) == true)
    shown = if is_drawn[k] {
      depth
    } else {
      beside.map(other => section.cracks[other]).max() else continue
    }

    for part in 0..=20 {
      place = line.from.mix(line.to, (F32(k) + F32(part) / 20) / 399)
      if place.max_abs_component() < 1 { expect shown >= deepest_in(piece, place, place) }
    }

    spill: F32 = if beside.size == 3 { 0 } else { 1 }
    (a, b) = (
      line.from.mix(line.to, (F32(k) - spill) / 399),
      line.from.mix(line.to, (F32(k + 1) + spill) / 399),
    )
    if is_drawn[k] {
      expect depth <= deepest_in(piece, a.min(b) - 0.0002, a.max(b) + 0.0002)
    }
  }
}

// It's been rolled both ways, and has a few lone cracks.
fn wavy() -> Piece {
  var piece = cross_grooved()
  for at in 0..cell_count { piece.warm(at, 1) }
  for at in 0..cell_count {
    piece.carve(at, millimeters(piece.sheet.cells[at].crack) + 0.01)
  }

  piece
}

fn crack(edit piece: Piece, at: Index) {
  piece.carve(at, 7)
  piece.raise(at, 9)
}

test "on a sheet that's been rolled both ways, a line through a cracked cell shows it at any angle" {
  var piece = wavy()
  at = index_of(each(0, 40, 60, 150), each(0, 30, 75, 111))
  crack(edit piece, at)
  for angle in 0..12 {
    (place, way) = (piece.layout.place_of(at), direction(F32(angle) * 0.27) * 9)
    line = Line { from: piece.layout.relative(place - way), to: piece.layout.relative(place + way) }
    expect Section.along(piece, line).cracks[198..=200].max()
      == millimeters(piece.sheet.cells[at].crack)
  }
}

test "a line through a wholly cracked sheet has no sound gaps, however its strands have slid" {
  var piece = wavy()
  for at in 0..cell_count { crack(edit piece, at) }
  for k in -7..=7 {
    section = Section.along(piece, Line { from: vec2(-1, F32(k) / 7), to: vec2(1, F32(-k) / 7) })
    on_sheet = List.filled_by(399, n => n).filter(n => section.heights[3 * n + 1] > 0)
    expect on_sheet.size > 200 and on_sheet.all(n => section.cracks[n] > 0)
  }
}

test "a turn changes nothing in the section" {
  var piece = wavy()
  for at in 0..cell_count by 13 { crack(edit piece, at) }
  line = Line { from: vec2(-1.1, -0.7), to: vec2(0.9, 0.4) }
  before = Section.along(piece, line)
  expect before.cracks.any(depth => depth > 0) and before.cracks.any(depth => depth == 0)
  for _ in 0..3 {
    piece.turn()
    expect Section.along(piece, line) == before
  }
}

// A billet reaches 27.875 mm to either side, and 27.75 to the front and the back.
test "the section runs the way that it was dragged, and a tap takes it along the whole sheet" {
  var session = Session([:copper, :silver])
  drag(edit session, :section, 4, vec2(27.875, -27.75), vec2(0, 13.875))
  expect session.shop.line == Line { from: vec2(1, -1), to: vec2(0, 0.5) }
  drag(edit session, :section, 4, vec2(5, -13.875), vec2(6, -13))
  expect session.shop.line == Line { from: vec2(-1.04, -0.5), to: vec2(1.04, -0.5) }
}

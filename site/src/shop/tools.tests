import shading { vec2 }
import ../rules/sheet { index_of }
import ./handiwork { do_job }

fn billet() -> Piece {
  Piece(List.filled_by(10, k => if k % 2 == 0 { :copper } else { :silver }))
}

// Presses a tool at `from`, and moves it to `to` in so many sixtieths of a second.
fn press(edit piece: Piece, tool: Tool, from: Vec2, to: Vec2, steps: Int) {
  var stroke = Stroke(tool, 5, from)
  for k in 1..=steps {
    stroke.step(edit piece, from.mix(to, F32(k) / F32(steps)), 1.0 / 60.0)
  }
}

// The cell of a new billet that's at a place.
fn cell_at(x: Int, y: Int) -> Index { index_of(112 + 4 * x, 56 + 2 * y) }

fn layers_at(piece: Piece, x: Int, y: Int) -> Int { piece.sheet.cells[cell_at(x, y)].layers.size }

const middle = vec2(0, 0)

test "a drill bares a ring of each layer, and stops at its depth however long it's held" {
  var piece = billet()
  press(edit piece, :drill, middle, middle, each(40, 120))
  expect [0, 1, 2, 3, 4, 5].map(x => layers_at(piece, x, 0)) == [5, 5, 6, 8, 9, 10]
  expect layers_at(piece, 0, -4) == 9
}

test "dragging a drill makes a row of separate holes" {
  var piece = billet()
  press(edit piece, :drill, vec2(-20, 0), vec2(0, 0), 150)
  expect [-20, -15, -10].map(x => layers_at(piece, x, 0)) == [5, 10, 5]
}

test "a gouge leaves no gaps, however fast it moves" {
  var piece = billet()
  press(edit piece, :gouge, vec2(-20, 0), vec2(20, 0), each(1, 60))
  for x in -10..=20 {
    expect layers_at(piece, x, 0) <= 6 and layers_at(piece, x, 5) == 10
  }
}

test "a punch takes nothing away, and grinding off its bump bares the layers" {
  var piece = billet()
  press(edit piece, :punch, middle, middle, 10)
  expect piece.top_at(cell_at(0, 0)) > 10 and piece.sheet.shavings.sum() == 0
  press(edit piece, :wheel, middle, middle, 20)
  expect layers_at(piece, 0, 0) <= 7 and layers_at(piece, 7, 0) == 10
}

test "a star has a point at the top, and a notch at the bottom" {
  var piece = billet()
  press(edit piece, :star, middle, middle, 10)
  expect piece.top_at(cell_at(0, -4)) > 7.5 and piece.top_at(cell_at(0, 3)) == 7
}

test "a torch only softens the metal that's under it" {
  var piece = billet()
  press(edit piece, :punch, vec2(-15, 0), vec2(-15, 0), 10)
  press(edit piece, :punch, vec2(15, 0), vec2(15, 0), 10)
  press(edit piece, :torch, vec2(15, 0), vec2(15, 0), 30)
  expect piece.sheet.cells[cell_at(15, 0)].work == 0 and piece.sheet.cells[cell_at(-15, 0)].work > 0
}

// It's been rolled down to about half of its thickness.
fn thin_sheet() -> Piece {
  var piece = billet()
  for _ in 0..3 { do_job(edit piece, :roll) }
  piece
}

// How far the surface ends up below and above where it was, as shares of the thickness.
fn relief(take piece: Piece, tool: Tool, radius: F32, to: Vec2) -> (F32, F32) {
  var stroke = Stroke(tool, radius, -to)
  stroke.step(edit piece, to, 1)
  tops = List.filled_by(cell_count, at => piece.top_at(at) / piece.thickness)
  (1 - (tops.min() else 0), (tops.max() else 0) - 1)
}

test "a drill and a punch go the same share of the way through a billet and a thin sheet" {
  (piece, radius) = (each(billet(), thin_sheet()), F32(each(4, 12)))
  expect 0.58 < relief(piece, :drill, radius, middle).0 < 0.601
  expect 0.43 < relief(piece, :punch, radius, middle).1 < 0.451
}

test "a wider gouge goes deeper, but never deeper than a drill" {
  piece = each(billet(), thin_sheet())
  expect 0.27 < relief(piece, :gouge, 2, vec2(25, 0)).0 < 0.371
  expect 0.45 < relief(piece, :gouge, 12, vec2(25, 0)).0 < 0.601
}

test "the wheel sinks slowly into flat metal, and touches nothing beyond its rim" {
  var piece = billet()
  press(edit piece, :wheel, middle, middle, 30)
  expect 5.9 < piece.top_at(cell_at(0, 0)) < 6.2
  press(edit piece, :wheel, middle, middle, 120)
  for at, cell in piece.sheet.cells {
    expect (cell.thickness() < 7000) == (piece.layout.place_of(at).length() < 10)
  }
}

fn hardened_billet() -> Piece {
  var piece = billet()
  for at in 0..cell_count { piece.raise(at, 1) }
  piece
}

// The flame reaches 16 mm, and is red hot for the first 7.6 of them.
test "a torch softens a disc under it, and only warms what's around that" {
  var piece = hardened_billet()
  press(edit piece, :torch, middle, middle, 120)
  for at, cell in piece.sheet.cells {
    (distance, heat) = (piece.layout.place_of(at).length(), piece.finishes[at].heat)
    if distance < 7.4 { expect cell.work == 0 }
    if distance > 7.8 { expect cell.work > 0 }
    if (distance - 16).abs() > 0.1 { expect (heat > 0) == (distance < 16) }
  }
}

test "a torch that's swept quickly over the sheet softens nothing" {
  var piece = hardened_billet()
  press(edit piece, :torch, vec2(-30, 0), vec2(30, 0), 12)
  expect piece.is_warm and piece.sheet.cells.all(cell => cell.work > 0)
}

test "a tool that misses the sheet does nothing" {
  var piece = billet()
  press(edit piece, each(Tool.all), vec2(90, 0), vec2(90, 80), 10)
  expect piece.sheet.cells == billet().sheet.cells
}

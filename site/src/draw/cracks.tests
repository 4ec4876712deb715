import ../rules/sheet { index_of, row_count }
import ../shop/handiwork { do_job }

// A cell that's been cut this thin cracks when it's bent, and its top is then 5.3 mm high.
fn crack(edit piece: Piece, at: Index) {
  piece.carve(at, 7)
  piece.raise(at, 5)
}

test "a crack in any one cell is drawn at that cell, and nowhere else" (at: Index) {
  var piece = Piece([:copper, :silver])
  for nearer in at + 1..at - at % row_count + row_count { piece.carve(nearer, 2) }
  expect segments_of(piece) == []
  crack(edit piece, at)
  [segment] = segments_of(piece) else panic("one cell has one segment")
  seen = vec2(F32(at / 112) * 0.25 - 27.875, F32(at % 112) * 0.5 - 27.75 - 5.3 / 2)
  expect (segment.from - seen).length() < 0.001 and segment.to == segment.from
}

// The bump is in the last row, 27.75 mm from the middle, and its top is 17 mm high.
test "a crack that a bump hides is drawn at the top of the bump" {
  var piece = Piece([:copper, :silver])
  crack(edit piece, index_of(50, 101))
  piece.raise(index_of(50, 111), 10)
  expect segments_of(piece).map(segment => segment.from.y) == [27.75 - 17.0 / 2]
}

test "a crack that's made on a turned sheet is drawn at its cell, and hidden by what's in front now" {
  var piece = Piece([:copper, :silver])
  piece.turn()
  for column in 201..224 { piece.carve(index_of(column, 50), 2) }
  crack(edit piece, index_of(200, 50))
  expect (segments_of(piece)[0].from - vec2(2.75, 22.125 - 5.3 / 2)).length() < 0.001
  piece.raise(index_of(210, 50), 10)
  expect segments_of(piece).map(segment => segment.from) == [vec2(2.75, 24.625 - 15.0 / 2)]
}

test "cracks from rolling across run in from the back and the front, and turn with the metal" {
  var piece = Piece([:shakudo, :silver])
  for _ in 0..2 {
    do_job(edit piece, :roll)
    piece.turn()
  }

  // The sheet is flat, so every crack is drawn the same way up the screen from its cell.
  up = vec2(0, -piece.thickness / 2)
  (before, swung) = (segments_of(piece), segments_of(piece, swing: 1.5707964))
  piece.turn()
  after = segments_of(piece)
  expect after.size == 2 * 20 * 8 and after.all(it => (it.from - up).y.abs() > 31)
  for k, it in before {
    expect ((it.from - up).rotate(vec2(0, 1)) + up - after[k].from).length() < 0.001
    expect (swung[k].from - after[k].from).length() < 0.001 and it.gape == after[k].gape
  }
}

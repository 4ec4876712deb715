import ../rules/sheet { row_count }

// A cell that's been cut this thin cracks when it's bent, and its top is then 5.3 mm high.
fn crack(edit piece: Piece, at: Index) {
  piece.carve(at, 7)
  piece.raise(at, 5)
}

test "a crack in any one cell is drawn at that cell, and nowhere else" (at: Index) {
  var piece = Piece([:copper, :silver])
  for nearer in at + 1..at - at % row_count + row_count { piece.carve(nearer, 2) }
  expect segments_of(piece) == []
  crack(edit piece, at)
  [segment] = segments_of(piece) else panic("one cell has one segment")
  seen = vec2(F32(at / 112) * 0.25 - 27.875, F32(at % 112) * 0.5 - 27.75 - 5.3 / 2)
  expect (segment.from - seen).length() < 0.001 and segment.to == segment.from
}

// The bump is in the last row, 27.75 mm from the middle, and its top is 17 mm high.
test "a crack that a bump hides is drawn at the top of the bump" {
  var piece = Piece([:copper, :silver])
  crack(edit piece, index_of(50, 101))
  piece.raise(index_of(50, 111), 10)
  expect segments_of(piece).map(segment => segment.from.y) == [27.75 - 17.0 / 2]
}

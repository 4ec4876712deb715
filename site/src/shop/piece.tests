import ./handiwork { do_job }

test "carving stops short of making a hole" {
  var piece = Piece([:copper, :silver])
  piece.carve(7, 2)
  expect piece.top_at(7) == 5 and piece.top_at(8) == 7
  piece.carve(7, 100)
  expect piece.sheet.cells[7].thickness() == 300
}

test "a cell is only softened once it's red hot, and is left tarnished when it cools" {
  var piece = Piece([:copper, :silver])
  piece.raise(7, 3)
  piece.warm(7, 0.5)
  piece.warm(7, 0.69)
  expect piece.sheet.cells[7].work > 0
  piece.warm(7, 0.7)
  expect piece.sheet.cells[7].work == 0

  piece.warm(7, 1)
  piece.cool(1)
  expect piece.is_warm
  piece.cool(2)
  expect not piece.is_warm and piece.finishes[7] == Finish { tarnish: 1 }
}

test "a cut bares the metal, and a flame or the rollers spoil a polish" {
  var piece = Piece([:copper, :silver])
  for at in 0..3 { piece.polish(at) }
  piece.warm(1, 1)
  piece.warm(3, 1)
  piece.cool(3)
  for at in [0, 3] { piece.carve(at, 1) }
  expect piece.finishes[..4] == [Finish {}, Finish { tarnish: 1 }, Finish { polish: 1 }, Finish {}]

  do_job(edit piece, :roll)
  expect piece.finishes[1..3] == [Finish { tarnish: 0.4 }, Finish {}]
}

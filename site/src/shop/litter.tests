// Each cell is an eighth of a square millimeter, so this takes 42 cubic millimeters of silver and
// 12 of copper.
fn cut_piece() -> (Piece, Litter) {
  var piece = Piece([:copper, :silver])
  var litter = Litter(piece)
  for at in 0..96 { piece.carve(at, 4.5) }
  litter.throw(piece, Source { place: vec2(0, 0) })
  (piece, litter)
}

test "each layer throws curls for what it has lost, and only once" {
  (piece, first) = cut_piece()
  var litter = copy first
  litter.throw(piece, Source { place: vec2(0, 0) })
  expect [0, 1].map(layer => litter.curls.count(curl => curl.layer == layer)) == [3, 10]
}

test "curls come to rest on the bench, clear of the sheet" {
  (piece, first) = cut_piece()
  var litter = copy first
  seconds: F32 = each(0.01, 0.1)
  for _ in 0..300 { litter.step(piece, seconds) }
  for curl in litter.curls {
    expect curl.height == 0 and curl.velocity.length() < 0.01
    expect curl.place.max_abs_component() > 27.75
  }
}

test "a piece that's put back on the bench throws no curls for its old shavings" {
  (piece, _) = cut_piece()
  var litter = Litter(piece)
  litter.throw(piece, Source { place: vec2(0, 0) })
  expect litter.curls.is_empty()
}

// This takes 4,500 cubic millimeters, which is over a thousand curls.
test "only the last 700 curls stay" {
  var (piece, litter) = cut_piece()
  for at in 96..12_096 { piece.carve(at, 3) }
  litter.throw(piece, Source { place: vec2(50, 0) })
  expect litter.curls.size == 700 and litter.curls.all(curl => curl.place.x == 50)
}

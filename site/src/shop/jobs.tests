import ../rules/sheet { index_of }
import ./handiwork { do_job }
import ./session { Session, first_stop }
import ./worker { run }
import ./workshop { Workshop }

test "rolling makes the whole sheet a fifth thinner and a quarter longer" {
  var piece = Piece([:copper, :silver])
  do_job(edit piece, :roll)
  expect piece.sheet.cells.all(cell => 5590 <= cell.thickness() <= 5600)
  expect 69.5 < piece.layout.size().x < 70
}

test "heating softens every cell, and polishing takes off all the tarnish" {
  var piece = Piece([:copper, :silver])
  for at in 0..cell_count { piece.raise(at, 1) }
  do_job(edit piece, :heat)
  expect piece.sheet.cells.all(cell => cell.work == 0)
  expect piece.finishes.all(finish => finish.tarnish == 1)
  do_job(edit piece, :polish)
  expect piece.finishes.all(finish => finish.tarnish == 0 and finish.polish == 1)
}

test "the flames soften what they've passed, and not what's ahead of them" {
  var piece = Piece([:copper, :silver])
  for at in 0..cell_count { piece.raise(at, 1) }
  var job = Job(:heat, piece, first_stop)
  job.step(edit piece, 0.9)
  expect job.x.abs() < 0.01
  for at, cell in piece.sheet.cells { expect (cell.work == 0) == (piece.layout.place_of(at).x < 3) }
}

test "grinding levels a bump, and leaves a hole" {
  var piece = Piece([:copper, :silver])
  (bump, hole) = (index_of(0, 5), index_of(223, 5))
  piece.raise(bump, 4)
  piece.carve(hole, 3)
  do_job(edit piece, :grind)
  expect (piece.top_at(bump) - piece.top_at(900)).abs() < 0.001 and 6.8 < piece.top_at(bump) < 7
  expect piece.sheet.cells[bump].layers.size == 1 and piece.top_at(hole) == 4
}

test "grinding takes the same small share off a flat sheet, however thin it is" {
  var piece = Piece([:copper, :silver])
  for _ in 0..each(0, 3) { do_job(edit piece, :roll) }
  before = piece.thickness
  do_job(edit piece, :grind)
  expect (piece.thickness / before - 0.985).abs() < 0.001
}

test "grinding reaches into a wide, shallow dent, but doesn't chase a deep one" {
  (depth, level): (F32, F32) = each((0.2, 6.695), (3, 6.615))
  var piece = Piece([:copper, :silver])
  for at in 0..cell_count / 10 { piece.carve(at, depth) }
  do_job(edit piece, :grind)
  expect (piece.top_at(cell_count - 1) - level).abs() < 0.002
}

test "the hammer falls differently for a different seed" {
  var one = Piece([:copper, :silver]), other = Piece([:copper, :silver])
  var first = Job(:hammer, one, first_stop, seed: 1)
  var second = Job(:hammer, other, first_stop, seed: 50)
  first.step(edit one, 2)
  second.step(edit other, 2)
  gaps = List.filled_by(cell_count, at => (one.top_at(at) - other.top_at(at)).abs())
  expect gaps.count(gap => gap > 0.5) > cell_count / 2
}

test "hammering and then grinding brings several layers to the surface" {
  var piece = Piece(List.filled(20, :copper))
  do_job(edit piece, :hammer)
  expect piece.sheet.shavings.sum() == 0
  do_job(edit piece, :grind)
  for layers in 16..=20 {
    expect piece.sheet.cells.count(cell => cell.layers.size == layers) > cell_count / 20
  }
}

test "a heated sheet cools by itself, and then hardens in the rollers as it did before" {
  var shop = Workshop([:copper, :silver])
  shop.begin(:roll, first_stop)
  shop.step(none, 3)
  after_one_pass = shop.piece.sheet.cells[0].work
  for chore in [Chore.heat, :roll] {
    shop.begin(chore, first_stop)
    for _ in 0..5 { shop.step(none, 1) }
    expect not shop.piece.is_warm
  }

  expect after_one_pass > 200_000 and (shop.piece.sheet.cells[0].work - after_one_pass).abs() < 5000
}

test "a second hammering falls differently from the first" {
  var session = Session([:copper, :silver])
  run(edit session, [:hammer])
  first = copy session.shop.piece
  session.obey(:bond([:copper, :silver]))
  run(edit session, [:hammer])
  expect session.shop.piece.sheet != first.sheet
}

import ../rules/sheet { cell_count }
import ./session { Session }
import ./worker { use }

test "every recipe ends polished and uncracked, with most of the sheet patterned" {
  set_time_limit(4m)
  var shop = Workshop([:copper, :silver])
  var jeweler = Jeweler.start(each(Recipe.all), each(1, 2), edit shop)
  while not jeweler.is_done() {
    expect shop.time < 90
    shop.step(jeweler.step(edit shop, 0.05), 0.05)
  }

  (cells, layers) = (shop.piece.sheet.cells, shop.piece.sheet.stack.size)
  expect cells.all(cell => cell.crack == 0)
    and shop.piece.finishes.all(finish => finish.polish == 1)
  expect cells.count(cell => cell.layers.size < layers) > cell_count / 2
}

test "the round eyes are on a nearly square sheet, and have been stretched alike both ways" {
  set_time_limit(2m)
  var shop = Workshop([:copper, :silver]), turns = 0
  var jeweler = Jeweler.start(:round_eyes, each(1, 2, 3), edit shop)
  while not jeweler.is_done() {
    lie = shop.piece.sheet.lie
    shop.step(jeweler.step(edit shop, 0.1), 0.1)
    if shop.piece.sheet.lie != lie { turns += 1 }
  }

  size = shop.piece.layout.size()
  expect turns == 3 and 80 < size.x and 0.9 < size.x / size.y < 1.1

  // A cell is 313 by 500 microns when it's drilled.
  eyes = shop.piece.sheet.cells.filter(cell => cell.layers.size < shop.piece.sheet.stack.size)
  ratios = eyes.map(cell => F32(cell.length * 500) / F32(cell.width * 313))
  expect 0.9 < ratios.sum() / F32(ratios.size) < 1.1
}

test "the jeweler works through all seven patterns, and then starts again" {
  set_time_limit(2m)
  var session = Session.opening(1), titles = List<Text>()
  while titles.size < 8 {
    title = session.jeweler?.recipe.title else panic("nobody has taken over")
    if titles.last() != title { titles.push(title) }
    session.step(none, 0.2)
  }

  expect titles
    == ["Burl", "Eyes", "Ladder", "Flowing grain", "Lattice", "Stars", "Round eyes", "Burl"]
}

test "a press takes over from the jeweler, whose tool doesn't follow it" {
  var session = Session([:copper, :silver])
  for _ in 0..3 { session.obey(:watch) }
  while session.shop.stroke?.tool != :gouge { session.step(none, 0.05) }
  shavings = session.shop.piece.sheet.shavings.sum()
  use(edit session, :punch, 20, 0)
  expect session.jeweler is none and session.shop.piece.sheet.shavings.sum() == shavings
}

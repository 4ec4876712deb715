import ../rules/sheet { cell_count }

test "every recipe ends polished and uncracked, with most of the sheet patterned" {
  set_time_limit(4m)
  var shop = Workshop([:copper, :silver])
  var jeweler = Jeweler.start(each(Recipe.all), each(1, 2), edit shop)
  while not jeweler.is_done() {
    expect shop.time < 90
    shop.step(jeweler.step(edit shop, 0.05), 0.05)
  }

  (cells, layers) = (shop.piece.sheet.cells, shop.piece.sheet.stack.size)
  expect cells.all(cell => cell.crack == 0)
    and shop.piece.finishes.all(finish => finish.polish == 1)
  expect cells.count(cell => cell.layers.size < layers) > cell_count / 2
}

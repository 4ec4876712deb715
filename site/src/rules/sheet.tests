const sandwich: Stack = [:copper, :silver, :copper, :gold]

test "a new billet is 56 mm square and 7 mm thick, and all of it is in the sheet" {
  sheet = Sheet(sandwich)
  expect sheet.mean_thickness() == 7000
  expect sheet.account(:copper).in_sheet == 56 * 56 * 7 / 2 * cubic_millimeter
  expect sheet.account(:brass) == Account { at_start: 0, in_sheet: 0, in_shavings: 0 }
}

test "shavings are counted by their metal" {
  var sheet = Sheet(sandwich)
  sheet.cut(index_of(5, 9), 500_000)
  expect sheet.account(:gold).in_shavings == 437_500
  expect sheet.account(:copper).in_shavings == 62_500
  expect sheet.account(:silver).in_shavings == 0
}

test "leveling works whichever cell is named first" {
  var one_way = Sheet(sandwich)
  one_way.cut(1, 500_000)
  var other_way = copy one_way
  one_way.level(0, 1, 1400)
  other_way.level(1, 0, 1400)
  expect one_way.cells[1].thickness() > 5900 and one_way == other_way
}

test "the edges crack before the middle does" {
  var sheet = Sheet(sandwich)
  for row in 0..row_count { sheet.squeeze(index_of(0, row), 3000) }
  expect sheet.cells[0].crack > 0 and sheet.cells[row_count - 1].crack > 0
  expect sheet.cells[row_count / 2].crack == 0
}

test "once it's turned, it's the other two edges that crack first" {
  var sheet = Sheet(sandwich)
  sheet.turn()
  for column in 0..column_count { sheet.squeeze(index_of(column, 0), 3000) }
  expect sheet.cells[0].crack > 0 and sheet.cells[index_of(column_count - 1, 0)].crack > 0
  expect sheet.cells[index_of(column_count / 2, 0)].crack == 0
}

test "the back left corner goes round clockwise" {
  var sheet = Sheet(sandwich)
  for (rank, lane) in [(111, 0), (223, 111), (0, 223), (0, 0)] {
    sheet.turn()
    expect sheet.lie.cell_at(rank, lane) == 0
  }
}

test "a billet in other metals is just like a new billet of those" (a: Metal, b: Metal) {
  var sheet = Sheet(sandwich)
  sheet.change_metals([a, b, b, a])
  expect sheet == Sheet([a, b, b, a])
}

test "a layer's shavings change their metal along with it" {
  var sheet = Sheet(sandwich)
  sheet.cut(index_of(5, 9), 500_000)
  sheet.change_metals([:gold, :gold, :silver, :brass])
  expect sheet.account(:brass).in_shavings == 437_500
  expect sheet.account(:silver).in_shavings == 62_500
  expect sheet.account(:gold).in_shavings == 0 and sheet.account(:copper).at_start == 0
}

// Stretching it to 3.7 mm is 618,000 of work. Copper takes 720,000, and shibuichi 520,000.
test "metals that are more brittle crack nothing until there's more work" {
  var sheet = Sheet(sandwich)
  sheet.squeeze(0, 3700)
  var unchanged = copy sheet
  sheet.change_metals([:copper, :silver, :shibuichi, :gold])
  expect sheet.cells[0].work == unchanged.cells[0].work and sheet.cells[0].crack == 0

  sheet.squeeze(0, 3600)
  unchanged.squeeze(0, 3600)
  expect sheet.cells[0].crack > 0 and unchanged.cells[0].crack == 0
}

test "metals that are tougher close no crack, and changing back gives the same sheet" {
  var sheet = Sheet(sandwich)
  sheet.squeeze(0, 3000)
  cracked = copy sheet
  sheet.change_metals(List.filled(4, :gold))
  expect sheet.cells[0].crack == cracked.cells[0].crack > 0
  sheet.change_metals(sandwich)
  expect sheet == cracked
}

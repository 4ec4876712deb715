// Pins one piece of each of the jeweler's recipes, cell by cell. A figure here changes if a tool, a
// job or the layout moves any cell by a micron, so only change one on purpose.
import ./jeweler { Jeweler }
import ./piece { Piece }
import ./recipes { Recipe }
import ./workshop { Workshop }

fn fingerprint(piece: Piece) -> Int {
  var hash = 0
  for at, cell in piece.sheet.cells {
    place = (piece.layout.place_of(at) * 1000).map(x => x.round())
    microns = [place.x.to_int_clamped(), place.y.to_int_clamped(), cell.length, cell.crack]
    for figure in microns[..] + [cell.work, cell.layers.size, cell.volume] {
      hash = (hash * 31 + figure).floor_mod(1_000_000_007)
    }
  }

  hash
}

// The jeweler's piece is then hammered and rolled cold, as often as it can be with all of its metal
// still thicker than the stop.
fn worked(recipe: Recipe, passes: Int) -> Int {
  var shop = Workshop([:copper, :silver])
  var jeweler = Jeweler.start(recipe, 1, edit shop)
  while not jeweler.is_admiring() { shop.step(jeweler.step(edit shop, 0.1), 0.1) }
  shop.begin(:hammer, 1400)
  for _ in 0..passes { shop.begin(:roll, 1400) }
  while not shop.is_idle() { shop.step(none, 1) }
  expect shop.piece.sheet.cells.all(cell => 1400 < cell.thickness() < 1400 * 5 / 4)
  expect shop.piece.finishes.all(finish => finish.polish == 0)
  fingerprint(shop.piece)
}

test "the jeweler's patterns, and passes that stay over the stop, match their pinned figures" {
  set_time_limit(2m)
  (recipe, passes, expected) = each(
    (Recipe.burl, 3, 316_562_415),
    (:eyes, 3, 344_194_499),
    (:ladder, 2, 267_762_856),
    (:stream, 2, 25_855_041),
    (:lattice, 3, 595_802_643),
    (:stars, 4, 467_391_598),
    (:round_eyes, 2, 65_597_384),
  )
  expect worked(recipe, passes) == expected
}

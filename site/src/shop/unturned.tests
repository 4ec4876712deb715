// A piece that's never turned, with the stop at 1.4 mm, has to come out as it did before there was
// a Turn or a stop. The figures here were taken from the program as it was then.
import ./jeweler { Jeweler }
import ./piece { Piece }
import ./recipes { Recipe }
import ./workshop { Workshop }

fn fingerprint(piece: Piece) -> Int {
  var hash = 0
  for at, cell in piece.sheet.cells {
    place = (piece.layout.place_of(at) * 1000).map(x => x.round())
    microns = [place.x.to_int_clamped(), place.y.to_int_clamped(), cell.length, cell.crack]
    for figure in microns[..] + [cell.work, cell.layers.size, cell.volume] {
      hash = (hash * 31 + figure).floor_mod(1_000_000_007)
    }
  }

  hash
}

// The jeweler's piece is then hammered and rolled cold, until it's cracked and as thin as it goes.
fn worked(recipe: Recipe) -> Int {
  var shop = Workshop([:copper, :silver])
  var jeweler = Jeweler.start(recipe, 1, edit shop)
  while not jeweler.is_admiring() { shop.step(jeweler.step(edit shop, 0.1), 0.1) }
  shop.begin(:hammer)
  for _ in 0..7 { shop.begin(:roll) }
  while not shop.is_idle() { shop.step(none, 1) }
  fingerprint(shop.piece)
}

test "a piece that's never turned comes out as it always has" {
  set_time_limit(2m)
  (recipe, expected) = each(
    (Recipe.burl, 401_642_933),
    (:eyes, 614_117_029),
    (:stream, 446_717_492),
    (:stars, 974_171_768),
  )
  expect worked(recipe) == expected
}

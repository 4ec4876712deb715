import shading { Vec2, vec2 }
import ../rules/sheet { column_count, index_of, row_count }
import ./handiwork { Mark, make }
import ./jobs { Job }
import ./piece { Piece }
import ./session { first_stop }

// The least area of any corner between neighbors. It's negative if the sheet is folded there.
fn flattest_corner(places: [Vec2]) -> F32 {
  var least: F32 = 1000
  for column in 0..column_count - 1 {
    for row in 0..row_count - 1 {
      quad = [(0, 0), (1, 0), (1, 1), (0, 1)].map(((x, y)) => places[index_of(column + x, row + y)])
      for k in 0..4 {
        least = min(least, (quad[(k + 1) % 4] - quad[k]).cross(quad[(k + 3) % 4] - quad[k]))
      }
    }
  }

  least
}

fn places_of(piece: Piece) -> List<Vec2> {
  List.filled_by(cell_count, at => piece.layout.place_of(at))
}

// Rolls it, and checks that no cell has moved toward the back or the front, or folded over.
fn roll_flat(edit piece: Piece, seconds: F32) {
  before = places_of(piece)
  var job = Job(:roll, piece, first_stop)
  while not job.is_done() {
    job.step(edit piece, seconds)
    places = places_of(piece)
    expect flattest_corner(places) > 0.01
    expect places.map(place => place.y) == before.map(place => place.y)
  }
}

// Its strands slide a long way, along both axes.
pub fn cross_grooved(seconds: F32 = 10) -> Piece {
  var piece = Piece([:gold, :silver])
  for _ in 0..4 {
    for y in [-15, 10] {
      make(edit piece, :gouge, 6, vec2(-80, F32(y)), vec2(80, F32(y)))
    }

    roll_flat(edit piece, seconds)
    piece.turn()
  }

  piece
}

test "strands that would fold the sheet are held back, wherever the frames fall" {
  piece = cross_grooved()
  (xs, ys) = (free_places(piece.sheet, :rows), free_places(piece.sheet, :columns))
  expect flattest_corner(List.filled_by(cell_count, at => vec2(xs[at], ys[at]))) < 0
  expect cross_grooved(seconds: 0.15).layout == piece.layout
}

type Turns = Int where 0 <= it <= 3

// Each mark is made with the gouge, which makes the metal slide furthest.
data Round { grooves: List<Mark>, turns: Turns } where grooves.size <= 6
type Rounds = List<Round> where it.size <= 6

test "however it's carved and turned, the rollers stretch it one way, with no folds" (
  rounds: Rounds,
) {
  set_time_limit(4m)
  var piece = Piece([:gold, :silver])
  for round in rounds {
    for groove in round.grooves {
      (from, to) = groove.ends(50)
      make(edit piece, :gouge, F32(groove.radius), from, to)
    }

    for _ in 0..round.turns { piece.turn() }
    roll_flat(edit piece, 1.2)
  }
}

// Tests of what the rollers do at their stop, through a whole session. Each starts from a billet of
// Classic with 15 layers.
import ../rules/mill { Stop }
import ../rules/sheet { cell_count }
import ./jobs { Chore }
import ./piece { Piece }
import ./session { Session }
import ./worker { classic, gauges, panel, run, use }

fn roll_to(edit session: Session, stop: Stop) {
  session.obey(:set_stop(stop))
  run(edit session, [:roll])
}

// What stood over the stop is just at it, and dull. All else is as it was, and in the same place.
fn expect_only_pressed(after: Piece, before: Piece, stop: Stop) {
  expect after.layout == before.layout
  for at, cell in after.sheet.cells {
    was = before.sheet.cells[at]
    if was.top() > stop {
      expect cell.top() == stop and cell.layers == was.layers and after.finishes[at].polish == 0
    } else {
      expect cell == was and after.finishes[at] == before.finishes[at]
    }
  }
}

fn tops(piece: Piece) -> (Int?, Int?) {
  heights = piece.sheet.cells.map(cell => cell.top())
  (heights.min(), heights.max())
}

test "the tip of a bump is pressed down to the stop, and a hole and the polish are left alone" {
  var session = classic()
  run(edit session, [:roll, :heat, :roll, :heat])
  use(edit session, :drill, -15, 0)
  use(edit session, :punch, 15, 0)
  run(edit session, [:polish])
  before = copy session.shop.piece
  expect tops(before) == (1797, 6452) and before.sheet.cells[0].top() == 4464

  roll_to(edit session, 6000)
  expect tops(session.shop.piece) == (1797, 6000)
  expect_only_pressed(session.shop.piece, before, 6000)
  expect gauges(session) == "87 by 56 by 4.4, 0%" and not panel(session).can_roll

  roll_to(edit session, 1400)
  expect session.shop.piece.sheet.cells.all(cell => cell.lift == 0)
}

test "a hammered sheet loses just the crests that stand over the stop" {
  var session = classic()
  for _ in 0..4 { run(edit session, [:roll, :heat]) }
  run(edit session, [:hammer])
  before = copy session.shop.piece
  expect (tops(before).1 else 0) > 4200

  roll_to(edit session, 4000)
  expect tops(session.shop.piece) == (tops(before).0, 4000)
  expect_only_pressed(session.shop.piece, before, 4000)
}

test "a plain billet takes eight passes to the usual stop, and cracks on the third if it's cold" {
  var heated = classic(), cold = classic()
  for length in [70, 87, 109, 137, 171, 214, 268, 279] {
    run(edit heated, [:heat, :roll])
    expect panel(heated).length.to_fixed(0) == "{length}"
  }

  expect gauges(heated) == "279 by 56 by 1.4, 0%" and not panel(heated).can_roll
  for cracked in [0, 0, 8, 52] {
    run(edit cold, [:roll])
    expect panel(cold).cracked == cracked
  }
}

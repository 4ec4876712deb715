// Tests of the rollers' stop, through a whole session.
import shading { vec2 }
import ../rules/mill { Pass, Stop, can_roll }
import ../rules/sheet { index_of }
import ./handiwork { Mark }
import ./jobs { Chore }
import ./piece { Piece }
import ./session { Order, Session, first_stop }
import ./tools { Tool }
import ./worker { classic, drag, gauges, panel, pressing, run, use, wait, wait_until_idle }
import ./workshop { Hand }

fn roll_to(edit session: Session, stop: Stop) {
  session.obey(:set_stop(stop))
  run(edit session, [:roll])
}

// What stood over the stop is just at it, and dull. All else is as it was, and in the same place.
fn expect_only_pressed(after: Piece, before: Piece, stop: Stop) {
  expect after.layout == before.layout
  for at, cell in after.sheet.cells {
    was = before.sheet.cells[at]
    if was.top() > stop {
      expect cell.top() == stop and cell.layers == was.layers and after.finishes[at].polish == 0
    } else {
      expect cell == was and after.finishes[at] == before.finishes[at]
    }
  }
}

fn tops(piece: Piece) -> (Int?, Int?) {
  heights = piece.sheet.cells.map(cell => cell.top())
  (heights.min(), heights.max())
}

test "the tip of a bump is pressed down to the stop, and a hole and the polish are left alone" {
  var session = classic()
  run(edit session, [:roll, :heat, :roll, :heat])
  use(edit session, :drill, -15, 0)
  use(edit session, :punch, 15, 0)
  run(edit session, [:polish])
  before = copy session.shop.piece
  expect tops(before) == (1797, 6452) and before.sheet.cells[0].top() == 4464

  roll_to(edit session, 6000)
  expect tops(session.shop.piece) == (1797, 6000)
  expect_only_pressed(session.shop.piece, before, 6000)
  expect gauges(session) == "87 by 56 by 4.4, 0%" and not panel(session).can_roll

  roll_to(edit session, 1400)
  expect session.shop.piece.sheet.cells.all(cell => cell.lift == 0)
}

test "a hammered sheet loses just the crests that stand over the stop" {
  var session = classic()
  for _ in 0..4 { run(edit session, [:roll, :heat]) }
  run(edit session, [:hammer])
  before = copy session.shop.piece
  expect (tops(before).1 else 0) > 4200

  roll_to(edit session, 4000)
  expect tops(session.shop.piece) == (tops(before).0, 4000)
  expect_only_pressed(session.shop.piece, before, 4000)
}

test "a plain billet takes eight passes to the slider's first stop, and cracks on the third if it's cold" {
  var heated = classic(), cold = classic()
  for length in [70, 87, 109, 137, 171, 214, 268, 279] {
    run(edit heated, [:heat, :roll])
    expect panel(heated).length.to_fixed(0) == "{length}"
  }

  expect gauges(heated) == "279 by 56 by 1.4, 0%" and not panel(heated).can_roll
  for cracked in [0, 0, 8, 52] {
    run(edit cold, [:roll])
    expect panel(cold).cracked == cracked
  }
}

// Returns how many passes it took.
fn roll_out(edit session: Session, stop: Stop) -> Int {
  session.obey(:set_stop(stop))
  var passes = 0
  while panel(session).can_roll {
    run(edit session, [:heat, :roll])
    passes += 1
  }

  passes
}

test "a plain billet ends a micron under the stops on either side of the first one" {
  (stop, passes, size) = each((1500, 7, "260 by 56 by 1.5, 0%"), (1300, 8, "300 by 56 by 1.3, 0%"))
  var session = classic()
  expect roll_out(edit session, stop) == passes and gauges(session) == size
  expect session.shop.piece.sheet.mean_thickness() == stop - 1
}

test "a wide hole keeps its depth and polish at a high stop, and rolls out whole at the lowest" {
  var session = classic()
  wait(edit session, 1, hand: pressing(:drill, 0, 0, radius: 12))
  run(edit session, [:polish])
  roll_to(edit session, 6000)
  expect gauges(session) == "65 by 56 by 5.9, 0%" and not panel(session).can_roll
  (piece, middle) = (copy session.shop.piece, index_of(112, 56))
  expect F64(piece.top_at(middle)).to_fixed(1) == "2.8"
  expect piece.finishes[middle].polish == 1 and piece.finishes[0].polish == 0
  expect roll_out(edit session, 1000) == 8 and gauges(session) == "390 by 56 by 1.0, 0%"
}

type Passes = Int where 0 <= it <= 7
type Marks = List<Mark> where it.size <= 6

// The stop is set to a percentage of the sheet's thickness, so that it falls among the marks.
type Percent = Int where 60 <= it <= 140

// Cells are drawn out in whole steps, and one of those is at most this many microns.
const rounding = 24

test "whatever's been done to it, only metal that's thicker than the stop changes any under it" (
  passes: Passes,
  marks: Marks,
  chores: (Chore, Chore),
  percent: Percent,
  is_first: Bool,
) {
  set_time_limit(4m)
  var session = classic()
  for _ in 0..passes { run(edit session, [:roll, :heat]) }
  for tool in [Tool.drill, :punch] {
    drag(edit session, tool, 8, vec2(-20, 0), vec2(F32(5 * Int(tool)), 10))
  }

  for mark in marks {
    (from, to) = mark.ends(28)
    drag(edit session, mark.tool, F32(mark.radius), from, to)
  }

  run(edit session, [chores.0, chores.1, :polish])
  before = copy session.shop.piece
  stop = if is_first {
    first_stop
  } else {
    (before.sheet.mean_thickness() * percent / 100).clamp(1000, 6000)
  }

  foreseen = Pass(before.sheet, stop)
  roll_to(edit session, stop)

  (after, lie) = (session.shop.piece, before.sheet.lie)
  has_thick = before.sheet.cells.any(cell => cell.volume > cell.area * stop)
  if not has_thick { expect_only_pressed(after, before, stop) }
  if before.sheet.cells.all(cell => cell.thickness() <= stop * 5 / 4) {
    expect not can_roll(after.sheet, stop)
  }

  // A rank that draws a hollow out has thicker metal in it, which is itself drawn out to the gap.
  var has_pull = List.filled(lie.rank_count(), false)
  for at, cell in after.sheet.cells {
    if cell.area > before.sheet.cells[at].area and cell.thickness() >= stop - rounding {
      has_pull[lie.rank_of(at)] = true
    }
  }

  for at, cell in after.sheet.cells {
    was = before.sheet.cells[at]
    (is_drawn_out, is_filled) = (cell.area > was.area, cell.volume > was.volume)
    expect cell.work - was.work <= was.resentment(lie.axis) * foreseen.likely_work(was)
    expect cell.volume >= min(was.volume, was.area * stop)
    expect if is_drawn_out { has_pull[lie.rank_of(at)] } else { cell.top() >= min(was.top(), stop) }
    if was.top() < stop and not is_drawn_out and not is_filled {
      expect cell == was and after.finishes[at] == before.finishes[at]
    } else if was.top() != stop {
      expect after.finishes[at].polish == 0
    }
  }
}

fn order_rolls_to_five(edit session: Session) {
  session.obey(:set_stop(5000))
  for chore in [Chore.roll, :heat, :roll, :roll] { session.obey(:begin(chore)) }
  session.step(none, 0.5)
  session.obey(:set_stop(1400))
}

// A third pass would have spoiled the polish.
test "a Roll keeps its stop while it waits and through Undo and Redo, or is skipped" {
  var session = Session([:copper, :silver])
  order_rolls_to_five(edit session)
  for order in each<List<Order>>([], [:undo, :redo], [:bond([:gold, :brass]), :undo]) {
    session.obey(order)
    session.step(none, 0.1)
  }

  session.obey(:begin(:polish))
  session.obey(:set_stop(5000))
  session.obey(:begin(:roll))
  session.obey(:set_stop(1400))
  wait_until_idle(edit session)
  expect session.shop.piece.sheet.cells.all(cell => cell.thickness() == 5000)
  expect session.shop.piece.finishes[0].polish == 1

  while session.can_undo() { session.obey(:undo) }
  expect session.shop.piece == Piece([:copper, :silver]) and session.stop == 1400
}

test "the jeweler ignores a person's stop, and isn't sent away by it" {
  var session = Session([:copper, :silver])
  session.obey(:watch)
  session.obey(:set_stop(6000))
  while session.jeweler?.is_admiring() == false { session.step(none, 0.2) }
  expect session.jeweler is not none and session.shop.piece.thickness < 3.7 and session.stop == 6000
}

test "a roll that's ordered when the sheet is as thin as it goes doesn't spoil its polish" {
  var session = Session([:copper, :silver])
  for _ in 0..8 { run(edit session, [:heat, :roll]) }
  run(edit session, [:polish])
  finished = copy session.shop.piece
  run(edit session, [:roll])
  expect session.shop.piece.finishes[0].polish == 1
  expect session.shop.piece == finished
}

// Tests of Keep my pattern, through a whole session. Most start from a billet of Classic with 15
// layers.
import ./design { Design, Pattern, Preset }
import ./jobs { Chore }
import ./piece { Piece }
import ./session { Order, Session }
import ./tools { Tool }
import ./worker { classic, finish_tap, gauges, ledger, panel, pressing, run, section, use, wait }

const gilded = Order.change_metals([:silver, :shakudo, :gold])
const midnight = Order.change_metals(Preset.midnight.design.pattern)

fn is_arranged_as(a: Session, b: Session) -> Bool {
  (one, other) = (a.shop.piece, b.shop.piece)
  one.sheet.cells.map(cell => (cell.layers, cell.skin, cell.area, cell.lift, cell.work))
      == other.sheet.cells.map(cell => (cell.layers, cell.skin, cell.area, cell.lift, cell.work))
    and (one.layout, one.finishes, one.thickness) == (other.layout, other.finishes, other.thickness)
    and (one.sheet.shavings, a.shop.litter) == (other.sheet.shavings, b.shop.litter)
    and section(a).heights == section(b).heights
}

fn drilled_and_polished() -> Session {
  var session = classic()
  use(edit session, :drill, 0, 0)
  run(edit session, [:polish])
  session
}

test "gold takes the place of copper, in the sheet and in the shavings" {
  before = drilled_and_polished()
  var session = copy before
  session.obey(gilded)
  [(:copper, sheet, shavings, total), silver, shakudo] = ledger(before) else panic("it's Classic")
  expect shavings > 0 and ledger(session) == [silver, (:gold, sheet, shavings, total), shakudo]
  expect is_arranged_as(session, before) and session.shop.version > before.shop.version
}

test "it's a step for Undo and Redo, unless every layer already has that metal" {
  var session = drilled_and_polished()
  in_copper = copy session.shop.piece
  session.obey(gilded)
  in_gold = copy session.shop.piece
  session.obey(:undo)
  expect session.shop.piece == in_copper

  // Another list can come to the same stack, and that doesn't end what could be redone.
  session.obey(:change_metals([:silver, :shakudo, :copper, :silver, :shakudo, :copper]))
  session.obey(:redo)
  expect session.shop.piece == in_gold

  session.obey(gilded)
  session.obey(:undo)
  expect session.shop.piece == in_copper
}

test "the metals repeat from the top down, over the layers that the piece began with" {
  var session = classic()
  session.obey(midnight)
  expect ledger(session) == [(:gold, 10_244, 0, 10_244), (:shakudo, 11_707, 0, 11_707)]

  for _ in 0..5 { run(edit session, [:grind]) }
  expect session.shop.piece.sheet.cells.all(cell => cell.layers.size == 14)
  session.obey(:change_metals([:gold, :brass, :brass, :silver]))
  stack = session.shop.piece.sheet.stack
  expect stack.size == 15 and stack[10..] == [:gold, :silver, :brass, :brass, :gold]
}

test "metals that are listed below the last layer are left out" {
  var session = Session([:copper, :silver])
  session.obey(:change_metals([:silver, :copper, :gold]))
  expect not session.can_undo() and not session.has_own_work()
  session.obey(:change_metals([:gold, :brass, :shibuichi]))
  expect session.shop.piece.sheet.stack == [:brass, :gold] and session.has_own_work()
}

test "a sheet that's been rolled and turned lies as it did, and still needs heating" {
  var session = classic()
  run(edit session, [:roll, :turn])
  session.obey(midnight)
  expect gauges(session) == "56 by 70 by 5.6, 0%"
  expect panel(session).temper.advice == "Heat it before rolling"
}

// A pass is about 222,000 of work. Shakudō takes 640,000, gold 950,000 and shibuichi 520,000.
test "from then on it takes as much work as its new metals do" {
  var session = classic()
  run(edit session, [:roll, :roll])
  expect panel(session).temper == :at_risk
  session.obey(:change_metals([:gold]))
  expect panel(session).temper == :hardening
  run(edit session, [:roll])
  expect panel(session).cracked == 0

  session.obey(:change_metals([:gold, :shibuichi]))
  expect panel(session).temper == :overworked and panel(session).cracked == 0
  var heated = copy session
  run(edit heated, [:heat, :roll])
  run(edit session, [:roll])
  expect panel(heated).cracked == 0 and panel(session).cracked > 0
}

test "jobs go on in the new metals, and in the old ones after Undo" {
  var session = classic()
  for chore in [Chore.roll, :turn, :heat, :roll] { session.obey(:begin(chore)) }
  wait(edit session, 1)
  var left_alone = copy session
  session.obey(midnight)
  wait(edit session, 10)
  expect gauges(session) == "70 by 70 by 4.5, 0%" and session.shop.is_idle()
  expect ledger(session).map(row => row.0) == [:gold, :shakudo]
  finished = copy session.shop.piece

  session.obey(:undo)
  expect session.shop.piece == left_alone.shop.piece
  wait(edit session, 10)
  wait(edit left_alone, 10)
  expect session.shop.piece == left_alone.shop.piece

  session.obey(:undo)
  expect session.shop.piece == classic().shop.piece and not session.can_undo()
  for _ in 0..2 { session.obey(:redo) }
  expect session.shop.piece == finished
}

test "the metals that a piece already has don't split a job into two steps" {
  var session = classic()
  session.obey(:begin(:roll))
  wait(edit session, 1)
  session.obey(:change_metals(Preset.classic.design.pattern))
  wait(edit session, 2)
  session.obey(:undo)
  expect session.shop.piece == classic().shop.piece and not session.can_undo()
}

type Frames = Int where 0 <= it <= 12

test "whatever's under way goes on just as it would have, and Undo gives back the piece" (
  chores: (Chore, Chore),
  frames: Frames,
  tapped: Tool,
  pattern: Pattern,
) {
  set_time_limit(4m)
  var session = Session(Design { pattern: [:copper, :silver], layers: 4 }.stack())
  for chore in [chores.0, chores.1] { session.obey(:begin(chore)) }
  for _ in 0..frames { session.step(none, 0.3) }
  session.step(pressing(tapped, 5, -10), 0.05)
  var left_alone = copy session
  finish_tap(edit left_alone)
  session.obey(:change_metals(pattern))
  expect is_arranged_as(session, left_alone)

  var undone = copy session
  if session.shop.piece.sheet.stack != left_alone.shop.piece.sheet.stack { undone.obey(:undo) }
  expect undone.shop.piece == left_alone.shop.piece

  while not left_alone.shop.is_idle() {
    session.step(none, 0.7)
    left_alone.step(none, 0.7)
  }

  expect is_arranged_as(session, left_alone) and session.shop.is_idle()
}

test "a press that's held through it is let go, in either metal" {
  var session = classic()
  for x in [-20, -10] { session.step(pressing(:gouge, F32(x), 0), 0.1) }
  var let_go = copy session
  let_go.step(none, 0.1)
  for k, order in [gilded, :undo, :redo] {
    session.obey(order)
    wait(edit session, 0.2, hand: pressing(:gouge, F32(k) * 10, 0))
    expect session.shop.piece.sheet.shavings == let_go.shop.piece.sheet.shavings
  }
}

test "it takes over the jeweler's finished burl" {
  before = Session.opening(1)
  var session = copy before
  session.obey(:change_metals(Preset.classic.design.pattern))
  expect session.jeweler is none and is_arranged_as(session, before)
  wait(edit session, 10)
  expect gauges(session) == gauges(before) and session.has_own_work()
  expect ledger(session).map(row => (row.0, row.3))
    == [(:copper, 6859), (:silver, 7545), (:shakudo, 7545)]

  session.obey(:undo)
  expect session.shop.piece.sheet == before.shop.piece.sheet and session.jeweler is none
}

test "at any moment of the jeweler's work it takes over, even with the same metals" (
  frames: Frames,
  is_same: Bool,
) {
  set_time_limit(4m)
  var session = Session([:copper, :silver])
  for _ in 0..1 + frames % 2 { session.obey(:watch) }
  for _ in 0..frames { session.step(none, 0.4) }
  own = session.jeweler?.recipe.preset.design.pattern else panic("the jeweler is at work")
  var taken_over = copy session
  taken_over.obey(:take_over)
  session.obey(if is_same { :change_metals(own) } else { midnight })
  for _ in 0..3 {
    session.step(none, 1)
    taken_over.step(none, 1)
  }

  expect session.jeweler is none and is_arranged_as(session, taken_over)
  expect session.has_own_work() == not is_same
}

// Tests of Turn, through a whole session. Each starts from a billet of Classic with 15 layers.
import shading { Vec2, vec2 }
import ../rules/sheet { cell_count, cubic_millimeter }
import ./jobs { Chore }
import ./piece { Piece }
import ./readout { Readout }
import ./session { Order }
import ./tools { Tool }
import ./worker { classic, drag, frame, gauges, panel, pressing, run, section, tap, use, wait }

// The middle and the size of the patch that has lost its top layer.
fn eye(piece: Piece) -> (Vec2, Vec2) {
  var least = vec2(999, 999), most = vec2(-999, -999)
  for at, cell in piece.sheet.cells {
    if cell.layers.size == 15 { continue }
    (least, most) = (least.min(piece.layout.place_of(at)), most.max(piece.layout.place_of(at)))
  }

  ((least + most) / 2, most - least)
}

// All but its count of changes is the same.
fn is_same(a: Piece, b: Piece) -> Bool {
  a.sheet == b.sheet
    and a.layout == b.layout
    and a.finishes == b.finishes
    and a.thickness == b.thickness
}

test "rolling, turning and rolling across makes a square sheet, with all of its metal" {
  var session = classic()
  expect gauges(session) == "56 by 56 by 7.0, 0%"
  for (chore, expected) in [
    (Chore.roll, "70 by 56 by 5.6, 0%"),
    (Chore.turn, "56 by 70 by 5.6, 0%"),
    (Chore.heat, "56 by 70 by 5.6, 0%"),
    (Chore.roll, "70 by 70 by 4.5, 0%"),
  ] {
    run(edit session, [chore])
    expect gauges(session) == expected
    expect panel(session).accounts.map(((_, it)) => it.in_sheet / cubic_millimeter)
      == [7317, 7317, 7317]
  }
}

test "a hole and its section go round with the sheet, and four turns give the same piece" {
  var session = classic()
  use(edit session, :drill, -15, -15)
  drag(edit session, :section, 6, vec2(-25, -20), vec2(5, -5))
  (drilled, layers) = (copy session.shop.piece, section(session))
  expect layers.heights.chunks(16).any(heights => 0 < heights[15] < 3)

  run(edit session, [:turn])
  expect (eye(session.shop.piece).0 - vec2(15, -15)).length() < 0.01
  expect (session.shop.piece.layout.absolute(session.shop.line.from) - vec2(20, -25)).length()
    < 0.01
  expect section(session) == layers
    and panel(session).accounts == Readout.of(drilled, session.stop).accounts
  for order in [Order.undo, :redo] {
    session.obey(order)
    expect section(session) == layers
  }

  run(edit session, [:turn, :turn, :turn])
  expect is_same(session.shop.piece, drilled)
}

test "a tap takes the section from left to right, however the sheet lies" {
  var session = classic()
  run(edit session, List.filled(each(0..4), :turn))
  use(edit session, :section, 5, -12)
  (layout, line) = (session.shop.piece.layout, session.shop.line)
  expect (layout.absolute(line.from) - vec2(-29, -12)).length() < 0.2
  expect (layout.absolute(line.to) - vec2(29, -12)).length() < 0.2
}

// The line has its dot at `from`, and its ring at `to`.
test "a section that's tapped on a turned sheet runs from front to back on a new stack" {
  var session = classic()
  run(edit session, [:turn])
  frame(edit session, tap(:section, 0, 12), 0.1)
  frame(edit session, [:order(:bond(classic().shop.piece.sheet.stack))], 0.1)
  (layout, line) = (session.shop.piece.layout, session.shop.line)
  expect (layout.absolute(line.from) - vec2(12, 29)).length() < 0.2
  expect (layout.absolute(line.to) - vec2(12, -29)).length() < 0.2
}

test "turning between passes keeps an eye round" {
  var crossed = classic()
  use(edit crossed, :drill, 0, 0)
  var straight = copy crossed
  for _ in 0..6 {
    run(edit crossed, [:heat, :roll, :turn])
    run(edit straight, [:heat, :roll])
  }

  expect gauges(crossed) == "110 by 109 by 1.8, 0%"
  round = eye(crossed.shop.piece).1
  expect max(round.x, round.y) < 1.25 * min(round.x, round.y)
  expect (eye(straight.shop.piece).1 - vec2(33, 10)).max_abs_component() < 1
}

test "a sheet is rolled to a width, turned, and rolled to a square" {
  var session = classic()
  session.obey(:set_stop(3100))
  for _ in 0..4 { run(edit session, [:heat, :roll]) }
  expect gauges(session) == "126 by 56 by 3.1, 0%" and not panel(session).can_roll
  run(edit session, [:turn])
  session.obey(:set_stop(1400))
  for _ in 0..4 { run(edit session, [:heat, :roll]) }
  expect gauges(session) == "123 by 126 by 1.4, 0%"
}

// Where the cracked cells are.
fn cracks(piece: Piece) -> List<Vec2> {
  List
    .filled_by(cell_count, at => at)
    .filter(at => piece.sheet.cells[at].crack > 0)
    .map(at => piece.layout.place_of(at))
}

test "rolling across without heating cracks the back and the front, and those turn too" {
  var session = classic()
  run(edit session, [:roll, :turn])
  expect panel(session).temper.advice == "Heat it before rolling"
  run(edit session, [:turn])
  expect panel(session).temper.advice == "Hardening"

  run(edit session, [:turn, :roll])
  (places, cracked) = (cracks(session.shop.piece), panel(session).cracked)
  expect places.all(place => place.y.abs() > 35 - 4)
  expect places.count(place => place.y > 34.8) == 112
    and places.count(place => place.y < -34.8) == 112

  run(edit session, [:turn])
  expect cracks(session.shop.piece).all(place => place.x.abs() > 35 - 4)
  expect panel(session).cracked == cracked and panel(session).temper == :overworked
}

test "a turn is undone and redone halfway round" {
  var session = classic()
  run(edit session, [:roll])
  session.obey(:begin(:turn))
  wait(edit session, 0.8)
  expect 0.7 < session.shop.swing() < 0.9
  session.obey(:undo)
  wait(edit session, 2)
  expect gauges(session) == "70 by 56 by 5.6, 0%" and session.shop.swing() == 0
  session.obey(:redo)
  wait(edit session, 0.9)
  expect gauges(session) == "56 by 70 by 5.6, 0%" and session.shop.is_idle()
}

test "no tool marks a sheet that's turning, even if it's held until afterward" {
  var session = classic()
  session.obey(:begin(:turn))
  var left_alone = copy session
  wait(edit session, each(0, 0.5))
  wait(edit session, each(0.5, 3), hand: pressing(each(Tool.all), 0, 0))
  wait(edit session, 3)
  wait(edit left_alone, 3)
  expect session.shop.piece == left_alone.shop.piece and session.shop.line == left_alone.shop.line
}

test "a stroke that's under way ends when the turn begins, and leaves no arc" {
  var session = classic()
  tool = each(Tool.all)
  wait(edit session, 0.5, hand: pressing(tool, 15, 0))
  (marked, line) = (copy session.shop.piece.sheet, session.shop.line)
  session.obey(:begin(:turn))
  for x in 0..30 { session.step(pressing(tool, F32(15 - x), 5), 0.1) }
  expect session.shop.piece.sheet.cells == marked.cells and session.shop.line == line
  expect session.shop.piece.sheet.lie == :quarter and session.shop.is_idle()
}

test "a tap just before a turn still makes its whole mark" {
  var hurried = classic()
  hurried.step(pressing(each(Tool.all), 15, 0), 0.02)
  hurried.step(none, 0.02)
  var unhurried = copy hurried
  for _ in 0..30 { unhurried.step(none, 0.02) }
  run(edit hurried, [:turn])
  expect hurried.shop.piece.sheet.cells == unhurried.shop.piece.sheet.cells
}

test "a tool still works while a turn is only waiting" {
  var session = classic()
  for chore in [Chore.polish, :turn] { session.obey(:begin(chore)) }
  use(edit session, :drill, 15, 0)
  wait(edit session, 3)
  expect (eye(session.shop.piece).0 - vec2(0, 15)).length() < 0.01
}

test "a new hole is round and under the pointer, however the sheet has been stretched and turned" {
  var session = classic()
  for _ in 0..4 { run(edit session, [:heat, :roll]) }
  run(edit session, List.filled(each(1, 3), :turn))
  expect gauges(session) == "56 by 137 by 2.8, 0%"
  for _ in 0..each(0, 3) { run(edit session, [:heat, :roll]) }
  use(edit session, :drill, 0, 60)
  (middle, size) = eye(session.shop.piece)
  expect (middle - vec2(0, 60)).length() < 0.5
  expect (size.x - size.y).abs() < 1 and 9.5 < size.x < 11
}

test "every job covers the whole of a turned sheet" {
  var session = classic()
  run(edit session, [:roll, :heat, :roll] + List.filled(each(1..4), Chore.turn))
  run(edit session, [:hammer])
  expect session.shop.piece.sheet.cells.count(cell => cell.lift > 0) > cell_count * 9 / 10
  run(edit session, [:heat])
  expect session.shop.piece.sheet.cells.all(cell => cell.work == 0)
  run(edit session, [:grind])
  expect session.shop.piece.sheet.cells.all(cell => cell.top() < 4900)
  run(edit session, [:polish])
  expect session.shop.piece.finishes.all(finish => finish.polish == 1)
  run(edit session, [:roll])
  expect session.shop.piece.finishes.all(finish => finish.polish == 0)
}

test "the torch ends the metal's resentment just where it softens it" {
  var session = classic()
  run(edit session, [:roll, :turn])
  use(edit session, :torch, 5, 20)
  softened = session.shop.piece.sheet.cells.map(cell => cell.work == 0)
  expect 1000 < softened.count(it => it) < 2000
  run(edit session, [:roll])
  for at, cell in session.shop.piece.sheet.cells {
    expect cell.work / 220_000 == if softened[at] { 1 } else { 3 }
  }
}

import ./piece { Piece }
import ./tools { Tool }
import ./worker { classic, pressing, run, wait }

fn tap(tool: Tool, x: F32, y: F32) -> List<Input> { [:hand(pressing(tool, x, y)), :hand(none)] }

fn frame(edit session: Session, inputs: [Input], seconds: F32) {
  expect catch_up(edit session, inputs) == []
  session.step(none, seconds)
}

// The places are too far apart for one mark to reach another.
fn nth_tap(tool: Tool, k: Int) -> List<Input> {
  tap(tool, F32(k % 4) * 13 - 19.5, F32(k / 4) * 15 - 15)
}

// At ten frames a second. It ends 0.3 s after the last.
fn tap_ten(edit session: Session, tool: Tool) {
  for k in 0..10 {
    frame(edit session, nth_tap(tool, k), 0.1)
    wait(edit session, if k < 9 { 0.1 } else { 0.2 })
  }
}

// Each frame's cut is rounded down, by less than a micron in all.
fn is_shaped_as(a: Piece, b: Piece) -> Bool {
  List
    .filled_by(a.sheet.cells.size, at => a.sheet.cells[at].top() - b.sheet.cells[at].top())
    .all(microns => microns.abs() <= 1)
}

test "ten quick taps of the punch raise ten bumps" {
  var session = classic()
  tap_ten(edit session, :punch)
  frame(edit session, [:order(:take_over)], 0.1)
  for k in 0..10 {
    var lone = classic()
    frame(edit lone, nth_tap(:punch, k), 0.2)
    for at, cell in lone.shop.piece.sheet.cells {
      if cell.lift > 0 { expect session.shop.piece.sheet.cells[at].lift == cell.lift }
    }
  }

  expect session.shop.piece.sheet.shavings.sum() == 0
}

test "one Undo takes back ten quick holes, and Redo gives each as deep as a lone tap makes it" {
  var session = classic(), unhurried = classic()
  tap_ten(edit session, :drill)
  frame(edit session, [:order(:undo)], 0.1)
  wait(edit session, 1)
  expect session.shop.piece == classic().shop.piece and not session.can_undo()

  frame(edit session, [:order(:redo)], 0.1)
  wait(edit session, 1)
  for k in 0..10 {
    frame(edit unhurried, nth_tap(:drill, k), 0.033)
    for _ in 0..30 { unhurried.step(none, 0.033) }
  }

  expect is_shaped_as(session.shop.piece, unhurried.shop.piece)
}

type Rate = Int where 10 <= it <= 144

// A tap is two thirds of the way to the drill's full depth, which is three fifths of 7 mm.
test "a tap drills just as deep at any frame rate" (rate: Rate) {
  var session = classic()
  _ = catch_up(edit session, tap(:drill, 0.125, 0.25))
  while not session.shop.is_idle() { session.step(none, 1 / F32(rate)) }
  expect session.shop.piece.sheet.cells.map(cell => cell.top()).min() is some(4199..=4200)
}

test "an Undo in the same frame as a press takes back that press, and nothing else" {
  var session = classic()
  run(edit session, [:roll])
  rolled = copy session.shop.piece
  press = tap(each(Tool.drill, :punch, :star, :wheel, :torch), 0, 0)[..each(1, 2)]
  frame(edit session, press + [Input.order(:undo)], 0.1)
  wait(edit session, 1)
  expect session.shop.piece == rolled and session.can_redo()
}

test "a Roll in the same frame as a punch finds the whole bump" {
  var session = classic()
  run(edit session, [:roll])
  frame(
    edit session,
    tap(:punch, -30, 0) + [Input.order(:set_stop(6000)), :order(:begin(:roll))],
    0.1,
  )
  wait(edit session, 3)
  expect session.shop.piece.sheet.cells.map(cell => cell.top()).max() == 6000
}

test "a refusal is reported in the frame that the job was ordered in, behind any number of taps" {
  var session = classic(), inputs = List<Input>()
  for k in 0..13 {
    inputs.extend(nth_tap(:punch, k) + [Input.order(:begin(:polish))])
  }

  expect catch_up(edit session, inputs + [Input.order(:begin(:heat))]) == [:heat]
}

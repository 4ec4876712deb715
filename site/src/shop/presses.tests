// Tests that every press makes its whole mark, in its turn with whatever else was asked for.
import shading { vec2 }
import ../rules/sheet { index_of }
import ./design { Preset }
import ./inputs { Input, catch_up }
import ./piece { Piece }
import ./session { Session }
import ./tools { Tool }
import ./worker { classic, frame, nth_tap, pressing, run, tap, wait }
import ./workshop { Hand, Workshop }

// At ten frames a second. It ends 0.3 s after the last.
fn tap_ten(edit session: Session, tool: Tool) {
  for k in 0..10 {
    frame(edit session, nth_tap(tool, k), 0.1)
    wait(edit session, if k < 9 { 0.1 } else { 0.2 })
  }
}

// Each frame's cut is rounded down, by less than a micron in all.
fn is_shaped_as(a: Piece, b: Piece) -> Bool {
  List
    .filled_by(a.sheet.cells.size, at => a.sheet.cells[at].top() - b.sheet.cells[at].top())
    .all(microns => microns.abs() <= 1)
}

test "ten quick taps of the punch raise ten bumps" {
  var session = classic()
  tap_ten(edit session, :punch)
  frame(edit session, [:order(:take_over)], 0.1)
  for k in 0..10 {
    var lone = classic()
    frame(edit lone, nth_tap(:punch, k), 0.2)
    for at, cell in lone.shop.piece.sheet.cells {
      if cell.lift > 0 { expect session.shop.piece.sheet.cells[at].lift == cell.lift }
    }
  }

  expect session.shop.piece.sheet.shavings.sum() == 0
}

test "one Undo takes back ten quick holes, and Redo gives each as deep as a lone tap makes it" {
  var session = classic(), unhurried = classic()
  tap_ten(edit session, :drill)
  frame(edit session, [:order(:undo)], 0.1)
  wait(edit session, 1)
  expect session.shop.piece == classic().shop.piece and not session.can_undo()

  frame(edit session, [:order(:redo)], 0.1)
  wait(edit session, 1)
  for k in 0..10 {
    frame(edit unhurried, nth_tap(:drill, k), 0.033)
    for _ in 0..30 { unhurried.step(none, 0.033) }
  }

  expect is_shaped_as(session.shop.piece, unhurried.shop.piece)
}

type Rate = Int where 10 <= it <= 144

// A tap is two thirds of the way to the drill's full depth, which is three fifths of 7 mm.
test "a tap drills just as deep at any frame rate" (rate: Rate) {
  var session = classic()
  _ = catch_up(edit session, tap(:drill, 0.125, 0.25))
  while not session.shop.is_idle() { session.step(none, 1 / F32(rate)) }
  expect session.shop.piece.sheet.cells.map(cell => cell.top()).min() is some(4199..=4200)
}

test "an Undo in the same frame as a press takes back that press, and nothing else" {
  var session = classic()
  run(edit session, [:roll])
  rolled = copy session.shop.piece
  press = tap(each(Tool.drill, :punch, :star, :wheel, :torch), 0, 0)[..each(1, 2)]
  frame(edit session, press + [Input.order(:undo)], 0.1)
  wait(edit session, 1)
  expect session.shop.piece == rolled and session.can_redo()
}

test "Keep my pattern in the same frame as a tap finds the whole hole, and is a step after it" {
  var session = classic()
  run(edit session, [:roll])
  rolled = copy session.shop.piece
  in_midnight = Input.order(:change_metals(Preset.midnight.design.pattern))
  frame(edit session, tap(:drill, 0, 0) + [in_midnight], 0.1)
  wait(edit session, 1)
  tops = session.shop.piece.sheet.cells.map(cell => cell.top())
  expect tops.min() is some(3365..=3374) and session.shop.piece.sheet.stack.has(:gold)

  frame(edit session, [:order(:undo)], 0.1)
  expect session.shop.piece.sheet.cells.map(cell => cell.top()) == tops
  expect session.shop.piece.sheet.stack == rolled.sheet.stack
  frame(edit session, [:order(:undo)], 0.1)
  expect session.shop.piece == rolled and rolled.sheet.shavings.sum() == 0
}

test "a Roll in the same frame as a punch finds the whole bump" {
  var session = classic()
  run(edit session, [:roll])
  frame(
    edit session,
    tap(:punch, -30, 0) + [Input.order(:set_stop(6000)), :order(:begin(:roll))],
    0.1,
  )
  wait(edit session, 3)
  expect session.shop.piece.sheet.cells.map(cell => cell.top()).max() == 6000
}

fn drill_at(x: F32, is_pressed: Bool) -> Hand {
  Hand { tool: :drill, radius: 4, place: vec2(x, 0), is_pressed }
}

test "a tap drills a hole where it fell, even if the hand moves on" {
  var shop = Workshop([:copper, :silver])
  shop.step(drill_at(0, true), 0.02)
  for _ in 0..30 { shop.step(drill_at(20, false), 0.02) }
  expect shop.stroke is none
  expect shop.piece.top_at(index_of(112, 56)) < 4.5 and shop.piece.top_at(index_of(192, 56)) == 7
}

test "a quick second tap isn't lost while the first is still drilling, and nor is the first" {
  var shop = Workshop([:copper, :silver])
  shop.step(drill_at(0, true), 0.02)
  shop.step(none, 0.02)
  shop.step(drill_at(20, true), 0.02)
  for _ in 0..30 { shop.step(none, 0.02) }
  expect shop.piece.top_at(index_of(192, 56)) < 4.5
  expect shop.piece.top_at(index_of(112, 56)) < 4.5
}

type Frames = Int where 1 <= it <= 25

// The taps are too far apart for one to reach the other's mark.
fn after_taps(tool: Tool, frames_between: Int) -> Piece {
  var shop = Workshop([:copper, :silver])
  shop.step(pressing(tool, -15, 0, radius: 4), 0.02)
  for _ in 0..frames_between { shop.step(none, 0.02) }
  shop.step(pressing(:gouge, 15, 0, radius: 4), 0.02)
  while not shop.is_idle() { shop.step(none, 0.02) }
  shop.piece
}

test "a tap does the same to the sheet however soon the next one comes" (
  tool: Tool,
  frames: Frames,
) {
  set_time_limit(2m)
  (hurried, unhurried) = (after_taps(tool, frames).sheet, after_taps(tool, 50).sheet)
  expect hurried.cells.map(cell => cell.top()).sum()
    == unhurried.cells.map(cell => cell.top()).sum()
  expect hurried == unhurried
}

test "a new stack stops the drill that was finishing a hole in the old one" {
  var shop = Workshop([:copper, :silver])
  shop.step(drill_at(0, true), 0.02)
  shop.put_on_bench(Piece([:gold, :brass]))
  shop.step(none, 1)
  expect shop.piece.sheet.shavings == [0, 0]
}

test "the sheet is measured again when a tool is lifted" {
  var shop = Workshop([:copper, :silver])
  shop.step(drill_at(0, true), 1)
  shop.step(none, 0.02)
  expect 6.9 < shop.piece.thickness < 6.99
}

import shading { vec2 }
import ./tools { Tool }

fn press(edit session: Session, tool: Tool, x: F32) {
  for _ in 0..3 {
    session.step(Hand { tool, radius: 4, place: vec2(x, 0), is_pressed: true }, 0.2)
  }

  session.step(none, 0.2)
}

test "undo takes back one stroke at a time, with its shavings" {
  var session = Session([:copper, :silver])
  press(edit session, :drill, -10)
  after_one = copy session.shop.piece.sheet
  press(edit session, :drill, 10)
  press(edit session, :section, 0)
  session.obey(:undo)
  expect session.shop.piece.sheet == after_one and after_one.shavings.sum() > 0
  session.obey(:undo)
  expect session.shop.piece.sheet.shavings.sum() == 0 and not session.can_undo()
}

test "undo never brings back a sheet that's half rolled" {
  var session = Session([:copper, :silver])
  session.obey(:begin(:roll))
  session.step(none, 0.5)
  press(edit session, :drill, 0)
  session.obey(:undo)
  session.step(none, 0.5)
  expect session.shop.piece == Piece([:copper, :silver])
}

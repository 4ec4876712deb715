import random
import shading { vec2 }
import ../rules/sheet { Sheet }
import ./design { Preset }
import ./tools { Tool }

fn press(edit session: Session, tool: Tool, x: F32) {
  for _ in 0..3 {
    session.step(Hand { tool, radius: 4, place: vec2(x, 0), is_pressed: true }, 0.2)
  }

  session.step(none, 0.2)
}

test "undo takes back one stroke at a time, with its shavings" {
  var session = Session([:copper, :silver])
  press(edit session, :drill, -10)
  after_one = copy session.shop.piece.sheet
  press(edit session, :drill, 10)
  press(edit session, :section, 0)
  session.obey(:undo)
  expect session.shop.piece.sheet == after_one and after_one.shavings.sum() > 0
  session.obey(:undo)
  expect session.shop.piece.sheet.shavings.sum() == 0 and not session.can_undo()
}

test "undo never brings back a sheet that's half rolled" {
  var session = Session([:copper, :silver])
  session.obey(:begin(:roll))
  session.step(none, 0.5)
  press(edit session, :drill, 0)
  session.obey(:undo)
  session.step(none, 0.5)
  expect session.shop.piece == Piece([:copper, :silver])
}

test "a press takes over from the jeweler, whose tool doesn't follow it" {
  var session = Session([:copper, :silver])
  for _ in 0..3 { session.obey(:watch) }
  while session.shop.stroke?.tool != :gouge { session.step(none, 0.05) }
  shavings = session.shop.piece.sheet.shavings.sum()
  press(edit session, :punch, 20)
  expect session.jeweler is none and session.shop.piece.sheet.shavings.sum() == shavings
}

test "a person's piece can be had back after watching the jeweler" {
  var session = Session([:copper, :silver])
  press(edit session, :drill, 0)
  own = copy session.shop.piece
  session.obey(:watch)
  for _ in 0..400 { session.step(none, 0.1) }
  expect session.jeweler?.recipe == :eyes
  session.obey(:undo)
  expect session.jeweler is none and session.shop.piece == own
}

fn volumes(sheet: Sheet) -> List<Int> {
  var totals = List.filled_by(sheet.stack.size, layer => Int(sheet.shavings[layer]))
  for cell in sheet.cells {
    for layer, volume in cell.layers { totals[layer] += volume }
  }

  totals
}

fn random_hand(edit rng: random.Rng) -> Hand {
  Hand {
    tool: Tool.all[rng.below(Tool.all.size)],
    radius: F32(2 + rng.below(11)),
    place: vec2(F32(rng.below(120) - 60), F32(rng.below(80) - 40)),
    is_pressed: rng.below(3) > 0,
  }
}

// Tools are used while the machines run, until the sheet is too thin to roll.
test "careless work loses no metal, and uncovers layers only from the top" {
  set_time_limit(10m)
  var session = Session(each(Preset.frost, :midnight).design.stack()), rng = random.new(each(1, 2))
  at_start = volumes(session.shop.piece.sheet)
  for _ in 0..150 {
    layer_counts = session.shop.piece.sheet.cells.map(cell => cell.layers.size)
    session.obey(:begin(Chore.all[rng.below(Chore.all.size)]))
    session.step(random_hand(edit rng), 0.9)
    sheet = session.shop.piece.sheet
    expect volumes(sheet) == at_start
    for at, cell in sheet.cells { expect cell.layers.size <= layer_counts[at] }
  }

  expect session.shop.piece.thickness < 1.5
}
